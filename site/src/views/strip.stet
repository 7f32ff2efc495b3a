// All the pages in a row: a picture for each key drawing, and a page's edge for each one between.
import ../rules/book { PageNumber }
import ../rules/pages { marks_on }
import ../rules/stroke { paper_height, paper_width }
import ../state/flipbook
import ./ink { Ink }

// How many pixels strip.css gives to a key drawing and to another page, with their gaps.
const key_pitch = 116
const leaf_pitch = 11

pub view Strip() {
  // Only the strip scrolls. On a phone, scrolling the window would take the drawing out of sight.
  task keep_open_page_in_sight {
    restart on flipbook.page

    await next_draw()
    keys = flipbook.key_pages.count(key => key < flipbook.page)
    left = keys * key_pitch + (flipbook.page - keys) * leaf_pitch
    Window.scroll("strip", max(left + (key_pitch - Window.size().0) / 2, 0), 0)
  }

  <nav id="strip" class="strip" aria-label="Pages">
    for page in 1..=flipbook.page_count { <Leaf page={page}/> }
  </nav>
}

view Leaf(page: PageNumber) {
  live is_key = flipbook.key_pages.has(page)
  live is_open = flipbook.page == page

  <button
    id="page-{page}"
    class="plain leaf"
    class.key={@is_key}
    class.fresh={not @is_key and page == flipbook.page_count}
    aria-label={if @is_key { "Key drawing on page {page}" } else { "Page {page}" }}
    aria-current={if @is_open { "page" } else { "false" }}
    tabindex={if @is_key { 0 } else { -1 }}
    on.click={flipbook.open_at(page)}
  >
    if @is_key { <Thumbnail page={page}/> }
    <span>"{page}"</span>
  </button>
}

view Thumbnail(page: PageNumber) {
  <svg viewBox="0 0 {paper_width} {paper_height}" aria-hidden="true">
    <Ink marks={marks_on(flipbook.book, page)}/>
  </svg>
}
