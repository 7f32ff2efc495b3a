// A flipbook as one SVG file that plays by itself in a browser.
import ./book { Book, PageNumber }
import ./mark { Mark, path_of }
import ./motion { Motion }
import ./pages { marks_on }
import ./playback { last_page_time, page_time }
import ./stroke { paper_height, paper_width }

// Only numbers go into the markup, so there's nothing to escape.
pub fn film_of(book: Book) -> Text {
  first = book.key_pages().first() else 1
  last = book.key_pages().last() else 1
  length = (last - first) * page_time + last_page_time

  var frames = "", motion: Motion? = none
  for page in first..=last {
    if book.is_key(page) { motion = book.span_at(page).map(span => Motion(book, span)) }
    start = (page - first) * page_time
    end = if page == last { length } else { start + page_time }
    frames.add(frame(marks_on(book, page, motion: motion), start, end, length))
  }

  """
    <svg xmlns="http://www.w3.org/2000/svg" viewBox="0 0 {paper_width} {paper_height}">
    <title>The Statues Moved Again</title>
    <rect width="{paper_width}" height="{paper_height}" fill="#f6eedb"/>
    <g fill="none" stroke-linecap="round" stroke-linejoin="round">
    {frames}</g>
    </svg>
    """
}

// A group that's seen from `start` to `end` milliseconds into each showing.
fn frame(marks: [Mark], start: Int, end: Int, length: Int) -> Text {
  times = [0, start, end].map(time => (F64(time) / F64(length)).to_fixed(5)).join(";")
  timing = "keyTimes='{times}' dur='{length}ms' calcMode='discrete' repeatCount='indefinite'"
  switch = "<animate attributeName='display' values='none;inline;none' {timing}/>"
  "<g display='{if start == 0 { "inline" } else { "none" }}'>{switch}{marks.map(ink).join("")}</g>\n"
}

fn ink(mark: Mark) -> Text {
  path = path_of(mark.line)
  edge = "<path d='{path}' stroke='#{mark.edge.hex(6)}' stroke-width='{mark.width.to_fixed(1)}'/>"
  core = "<path d='{path}' stroke='#{mark.face.hex(6)}' stroke-width='{mark.core.to_fixed(1)}'/>"
  "<g opacity='{mark.opacity.to_fixed(2)}'>{edge}{if mark.core > 0.0 { core } else { "" }}</g>"
}
