// All the pages in a row: a picture for each key drawing, and a page's edge for each one between.
import ../rules/book { PageNumber }
import ../rules/pages { marks_on }
import ../rules/stroke { paper_height, paper_width }
import ../state/flipbook
import ./ink { Ink }

pub view Strip() {
  <nav class="strip" aria-label="Pages">
    for page in 1..=max(flipbook.last_key, flipbook.page) { <Leaf page={page}/> }
  </nav>
}

view Leaf(page: PageNumber) {
  live is_key = flipbook.key_pages.has(page)
  live is_open = flipbook.page == page

  <button
    class="plain leaf"
    class.key={@is_key}
    aria-label={if @is_key { "Key drawing on page {page}" } else { "Page {page}" }}
    aria-current={if @is_open { "page" } else { "false" }}
    tabindex={if @is_key { 0 } else { -1 }}
    on.click={flipbook.open_at(page)}
  >
    if @is_key { <Thumbnail page={page}/> }
    <span>"{page}"</span>
  </button>
}

view Thumbnail(page: PageNumber) {
  <svg viewBox="0 0 {paper_width} {paper_height}" aria-hidden="true">
    <Ink marks={marks_on(flipbook.book, page)}/>
  </svg>
}
