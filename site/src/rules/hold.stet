// A statue holds a pose when its key drawing is repeated a few pages on.
import ./book { Book, PageNumber, Span, most_pages }

// This is about half a second.
const held_pages = 6

// Repeats a key drawing, and returns the repeat's page. That's none if there's no key drawing to
// repeat, or no room.
pub fn hold_pose(edit book: Book, page: PageNumber) -> PageNumber? {
  drawing = try book.drawing_on(page)
  if book.key_pages().any(key => key + held_pages > most_pages) { return none }
  repeat = page + held_pages
  make_room_after(edit book, page)
  next = book.key_after(page)
  book.put_drawing(repeat, drawing)

  // The next move now starts from the repeat, which has the same ids and so can take up the choices
  // that were made by hand for it.
  if next is some(to) {
    book.put_by_hand(Span { from: repeat, to }, book.by_hand(page, to))
  }

  repeat
}

// The last key goes first, so that none lands on another.
fn make_room_after(edit book: Book, page: PageNumber) {
  for from in reverse page + 1..=most_pages - held_pages {
    _ = book.move_key(from, from + held_pages)
  }
}
