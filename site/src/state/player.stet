// Plays the flipbook.
import ../rules/book { Span }
import ../rules/playback { Mode, Playback }
import ./flipbook
import ./gathering

// The guard stares for between one and two of these, in milliseconds.
const shortest_stare = 1000

var started: Playback? = none
var revision = 0

// Playing stops as soon as anything else turns the page or changes the book.
pub live playback = if @revision == flipbook.revision { @started } else { none }
pub live mode = @playback?.mode
pub live is_playing = @mode is not none
pub live is_blinking = @playback?.is_blinking else false
pub live can_play = flipbook.key_pages.size >= 2

pub fn toggle(choice: Mode) {
  if @mode == choice or not @can_play { return stop() }
  playing =
    Playback(choice, Span { from: flipbook.key_pages[0], to: flipbook.last_key }, flipbook.page)
  @started = playing
  gathering.let_go()
  show(playing)
}

pub fn stop() { @started = none }

pub fn make_guard_blink() {
  if @mode != :guarded { toggle(:guarded) }
  if edit @started is some(playing) { playing.blink() }
}

fn show(playing: Playback) {
  flipbook.open_at(playing.page)
  @revision = flipbook.revision
}

task play {
  run while @is_playing

  var last_frame = await Window.next_frame()
  loop {
    now = await Window.next_frame()
    tick((now.round() - last_frame.round()).to_int_clamped(0, 100))
    last_frame = now
  }
}

fn tick(elapsed: Int) {
  var playing = @playback else return
  playing.tick(elapsed, shortest_stare + Random.below(shortest_stare))
  @started = playing
  if playing.page != flipbook.page { show(playing) }
}
