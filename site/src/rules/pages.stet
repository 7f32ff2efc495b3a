// What each page of a flipbook shows.
import ./book { Book, PageNumber }
import ./mark { Mark }
import ./motion { Motion }

// A motion takes a while to plan, so the caller keeps the one for the page's span, if it has one.
pub fn marks_on(book: Book, page: PageNumber, motion: Motion? = none) -> List<Mark> {
  // A key drawing appears exactly as drawn on its own page, whatever the motion is.
  claim if book.drawing_on(page) is some(drawing) {
    result.size == drawing.strokes.size
      and every i, stroke in drawing.strokes.values() { result[i].is_exactly(stroke) }
  }

  claim if not book.is_key(page) and motion is some(planned) {
    identical(result, planned.marks_on(page).map(entry => entry.1))
  }

  if book.drawing_on(page) is some(drawing) { return drawing.strokes.values().map(Mark.new) }
  between = motion else return []
  between.marks_on(page).map(((_, mark)) => mark)
}
