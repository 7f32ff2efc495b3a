// A flipbook as one SVG file that plays by itself in a browser.
import ./book { Book, PageNumber }
import ./mark { Mark, path_of }
import ./motion { Motion }
import ./pages { marks_on }
import ./playback { last_page_time, page_time }
import ./stroke { paper_height, paper_width }

// Only numbers go into the markup, so there's nothing to escape.
pub fn film_of(book: Book) -> Text {
  """
    <svg xmlns="http://www.w3.org/2000/svg" viewBox="0 0 {paper_width} {paper_height}">
    <title>The Statues Moved Again</title>
    <rect width="{paper_width}" height="{paper_height}" fill="#f6eedb"/>
    <g fill="none" stroke-linecap="round" stroke-linejoin="round">
    {frames_of(book).join("")}</g>
    </svg>
    """
}

fn frames_of(book: Book) -> List<Text> {
  spec from = book.key_pages().first() else 1
  spec to = book.key_pages().last() else 1

  // No key drawing is left out, and each page has one frame, in order.
  claim every page: PageNumber {
    if book.is_key(page) { from <= page <= to }
  }

  claim result.size == to - from + 1
  claim every page: PageNumber {
    if from <= page <= to and planned_afresh(book, page) returns marks {
      result[page - from] == frame(marks, page, from, to)
    }
  }

  first = book.key_pages().first() else 1
  last = book.key_pages().last() else 1
  var frames = List<Text>(), motion: Motion? = none
  for page in first..last + 1 {
    invariant frames.size == page - first

    // The motion that was planned at the last key serves every page up to the next one.
    invariant page == first
      or page > last
      or (motion is some(kept)
        and identical(kept, Motion(book, kept.span))
        and book.span_at(kept.span.from) == kept.span
        and kept.span.from < page <= kept.span.to)
    invariant every done: PageNumber {
      if first <= done < page and planned_afresh(book, done) returns marks {
        frames[done - first] == frame(marks, done, first, last)
      }
    }

    if book.is_key(page) { motion = book.span_at(page).map(span => Motion(book, span)) }
    prove identical(motion, book.span_at(page).map(span => Motion(book, span)))
    marks = marks_on(book, page, motion: motion)
    prove if planned_afresh(book, page) returns fresh { identical(fresh, marks) }
    frames.push(frame(marks, page, first, last))
  }

  frames
}

// What a page shows if its motion is planned for it alone.
fn planned_afresh(book: Book, page: PageNumber) -> List<Mark> {
  marks_on(book, page, motion: book.span_at(page).map(span => Motion(book, span)))
}

// A group that's seen during its page's turn, in each showing of the pages `first` to `last`.
fn frame(marks: [Mark], page: PageNumber, first: PageNumber, last: PageNumber) -> Text {
  length = (last - first) * page_time + last_page_time
  start = (page - first) * page_time
  end = if page == last { length } else { start + page_time }
  times = [0, start, end].map(time => (F64(time) / F64(length)).to_fixed(5)).join(";")
  timing = "keyTimes='{times}' dur='{length}ms' calcMode='discrete' repeatCount='indefinite'"
  switch = "<animate attributeName='display' values='none;inline;none' {timing}/>"
  "<g display='{if start == 0 { "inline" } else { "none" }}'>{switch}{marks.map(ink).join("")}</g>\n"
}

fn ink(mark: Mark) -> Text {
  path = path_of(mark.line)
  edge = "<path d='{path}' stroke='#{mark.edge.hex(6)}' stroke-width='{mark.width.to_fixed(1)}'/>"
  core = "<path d='{path}' stroke='#{mark.face.hex(6)}' stroke-width='{mark.core.to_fixed(1)}'/>"
  "<g opacity='{mark.opacity.to_fixed(2)}'>{edge}{if mark.core > 0.0 { core } else { "" }}</g>"
}
