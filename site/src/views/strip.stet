// All the pages in a row: a picture for each key drawing, and a page's edge for each one between.
import page { rect }
import ../rules/book { PageNumber }
import ../rules/pages { marks_on }
import ../rules/stroke { paper_height, paper_width }
import ../state/flipbook
import ./ink { Ink }

pub view Strip() {
  // Only the strip scrolls. On a phone, scrolling the window would take the drawing out of sight.
  task keep_open_page_in_sight {
    restart on flipbook.page

    await next_draw()
    strip = rect("#strip") else return
    first = rect("#page-1") else return
    open = rect("#page-{flipbook.page}") else return
    if open.x < strip.x or open.x + open.width > strip.x + strip.width {
      Window.scroll("strip", (open.x - first.x - strip.width / 3.0).to_int_clamped(0), 0)
    }
  }

  <nav id="strip" class="strip" aria-label="Pages">
    for page in 1..=flipbook.page_count { <Leaf page={page}/> }
  </nav>
}

view Leaf(page: PageNumber) {
  live is_key = flipbook.key_pages.has(page)
  live is_open = flipbook.page == page

  <button
    id="page-{page}"
    class="plain leaf"
    class.key={@is_key}
    class.fresh={not @is_key and page == flipbook.page_count}
    aria-label={if @is_key { "Key drawing on page {page}" } else { "Page {page}" }}
    aria-current={if @is_open { "page" } else { "false" }}
    tabindex={if @is_key { 0 } else { -1 }}
    on.click={flipbook.open_at(page)}
  >
    if @is_key { <Thumbnail page={page}/> }
    <span>"{page}"</span>
  </button>
}

view Thumbnail(page: PageNumber) {
  <svg viewBox="0 0 {paper_width} {paper_height}" aria-hidden="true">
    <Ink marks={marks_on(flipbook.book, page)}/>
  </svg>
}
