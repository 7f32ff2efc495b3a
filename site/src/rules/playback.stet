// When the pages turn by themselves. All times are in milliseconds.
import ./book { PageNumber, Span }

pub const page_time = 80
pub const last_page_time = 800
const blink_time = 540
const first_stare = 900

// In guarded playback, the statues move only while the guard's eyes are shut.
pub type Mode = steady | guarded

pub type Playback {
  pub readonly mode: Mode,
  pub readonly page: PageNumber,
  pub readonly is_blinking: Bool = false,
  pub readonly blinks: Int = 0,
  pages: Span,
  time_on_page: Int = 0,
  until_eyes_change: Int = first_stare,
}
  claim @pages.from <= @page <= @pages.to
  // This covers any method that's added later.
  claim every method {
    @mode == old @mode
      and (@mode == :steady or @page == old @page or (old @is_blinking and @is_blinking))
  }

pub fn Playback.new(mode: Mode, pages: Span, page: PageNumber) -> Playback {
  claim result.mode == mode and not result.is_blinking
  claim if pages.from <= page < pages.to { result.page == page }

  Playback { mode, pages, page: if pages.from <= page < pages.to { page } else { pages.from } }
}

// Lets some time go by. If the guard opens his eyes now, they'll stay open for `next_stare`.
pub fn Playback.tick(edit self, elapsed: Int, next_stare: Int) {
  // The guard never sees a statue move, even as his eyes close or open.
  claim if @mode == :guarded and @page != old @page { old @is_blinking and @is_blinking }
  claim @mode == old @mode

  // No page is skipped, however slow the device is, so every key drawing is seen.
  claim @page == old @page
    or @page == if old @page == @pages.to { @pages.from } else { old @page + 1 }

  // A page that has had its time does turn, unless the guard is looking.
  claim if @mode == :steady and old @time_on_page + elapsed >= last_page_time { @page != old @page }
  claim if @mode == :guarded and old @is_blinking and @is_blinking {
    if old @time_on_page + elapsed >= page_time { @page != old @page }
  }

  // His eyes close or open just when that's due, and a stare lasts as long as it was given.
  claim if @mode == :guarded {
    (@is_blinking != old @is_blinking) == (elapsed >= old @until_eyes_change)
  }

  claim if @mode == :guarded and not @is_blinking {
    @until_eyes_change
      == if old @is_blinking { next_stare } else { old @until_eyes_change - elapsed }
  }

  if @mode == :guarded {
    @until_eyes_change -= elapsed
    if @until_eyes_change <= 0 {
      if @is_blinking { @open_eyes(next_stare) } else { @blink() }
      return
    }

    if not @is_blinking { return }
  }

  @time_on_page += elapsed
  due = if @mode == :steady and @page == @pages.to { last_page_time } else { page_time }
  if @time_on_page < due { return }
  @time_on_page = (@time_on_page - due) % page_time
  @page = if @page == @pages.to { @pages.from } else { @page + 1 }

  // He always looks up a moment after the last move, in time to see how it ends.
  if @page == @pages.to { (@time_on_page, @until_eyes_change) = (0, page_time) }
}

pub fn Playback.blink(edit self) {
  claim @is_blinking and @page == old @page

  if not @is_blinking { @time_on_page = 0 }
  @is_blinking = true
  @until_eyes_change = blink_time
}

fn Playback.open_eyes(edit self, stare: Int) {
  @is_blinking = false
  @blinks += 1
  @until_eyes_change = stare
}
