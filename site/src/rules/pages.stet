// What each page of a flipbook shows.
import ./book { Book, PageNumber, Span }
import ./drawing { Drawing }
import ./mark { Mark }
import ./motion { Motion }
import ./pairing { Link, Pairing }

// A motion takes a while to plan, so the caller keeps the one for the page's span, if it has one.
pub fn marks_on(book: Book, page: PageNumber, motion: Motion? = none) -> List<Mark> {
  // A key drawing appears exactly as drawn on its own page, whatever the motion is.
  claim if book.drawing_on(page) is some(drawing) {
    result.size == drawing.strokes.size
      and every i, stroke in drawing.strokes.values() { result[i].is_exactly(stroke) }
  }

  claim if not book.is_key(page) and motion is some(planned) {
    identical(result, planned.marks_on(page).map(entry => entry.1))
  }

  if book.drawing_on(page) is some(drawing) { return drawing.strokes.values().map(Mark.new) }
  between = motion else return []
  between.marks_on(page).map(((_, mark)) => mark)
}

// Turns a filled-in page into a key drawing, without the strokes that were fading on it.
pub fn make_key(edit book: Book, page: PageNumber) {
  claim every other: PageNumber {
    if old book.is_key(other) {
      identical(book.drawing_on(other), old book.drawing_on(other))
    }
  }

  if book.is_key(page) { return }
  span = book.span_at(page) else return
  earlier = book.drawing_or_blank(span.from)
  later = book.drawing_or_blank(span.to)
  by_hand = book.by_hand(span.from, span.to)
  middle = caught_on(page, earlier, Motion(book, span))
  book.put_drawing(page, middle)

  // The new drawing has the earlier one's ids, so each pairing made by hand runs on through it.
  var first_half = Pairing()
  for link in by_hand.links {
    if link.from is none or not link.fits(earlier, later) { continue }
    first_half.choose(Link { from: link.from, to: if link.is_pair() { link.from } else { none } })
  }

  book.put_by_hand(Span { from: span.from, to: page }, first_half)
  book.put_by_hand(Span { from: page, to: span.to }, by_hand)
}

fn caught_on(page: PageNumber, earlier: Drawing, motion: Motion) -> Drawing {
  var caught = earlier
  for entry in motion.marks_on(page) {
    (link, mark) = entry
    id = link.from else continue
    if link.is_pair() and earlier.strokes.get(id) is some(stroke) {
      caught.reshape(id, stroke.along(mark.line))
    } else {
      caught.erase(id)
    }
  }

  caught
}
