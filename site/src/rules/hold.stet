// A statue holds a pose when its key drawing is repeated a few pages on.
import ./book { Book, PageNumber, Span, most_pages }
import ./drawing { Drawing }
import ./mark { Mark }
import ./motion { Motion, shows_copies_as_drawn }
import ./pairing { Link, Pairing }

// This is about half a second.
const held_pages = 6

// Repeats a key drawing, and returns the repeat's page. That's none if there's no key drawing to
// repeat, or no room.
pub fn hold_pose(edit book: Book, page: PageNumber) -> PageNumber? {
  spec was = old book
  claim (result is not none)
    == (was.is_key(page) and every key: PageNumber { not was.is_key(key) or key + 6 <= 999 })
  claim if result is some(repeat) { repeat == page + 6 } else { identical(book, was) }

  // The later drawings go 6 pages on with their pairings, and the only new one is the repeat.
  claim if result is some(repeat) {
    keeps_keys(was, book, page) and book.is_key(repeat) and every key: PageNumber {
      not book.is_key(key) or key == repeat or is_shifted_key(was, page, key)
    }
  }

  // No key drawing is lost or altered, and none overtakes another.
  claim every one: PageNumber {
    every other: PageNumber {
      if was.is_key(one) and was.is_key(other) and one <= other {
        any first: PageNumber {
          any second: PageNumber {
            identical(book.drawing_on(first), was.drawing_on(one))
              and identical(book.drawing_on(second), was.drawing_on(other))
              and second - first >= other - one
          }
        }
      }
    }
  }

  // The repeat is a tracing of the whole drawing, with nothing to set up.
  claim if result is some(repeat) {
    is_repeat_of(book.drawing_or_blank(repeat), was.drawing_or_blank(page))
      and book.span_at(page) == Span { from: page, to: repeat }
      and book.by_hand(page, repeat).links.is_empty()
  }

  // Every page up to the repeat shows the held drawing, solid and still. A book gives each stroke
  // an origin as it's put in or read.
  spec has_origins = every id, _ in was.drawing_or_blank(page).strokes {
    was.drawing_or_blank(page).origins.has(id)
  }

  claim if result is some(repeat) and has_origins {
    every between: PageNumber {
      if page < between < repeat {
        shows_held_drawing(book, Span { from: page, to: repeat }, between)
      }
    }
  }

  // No choice that was made by hand for the next move is overruled.
  claim if result is some(repeat) and was.span_at(page) is some(move) {
    book.span_at(repeat) is some(next)
      and next.to - next.from == move.to - move.from
      and book.by_hand(next.from, next.to) == was.by_hand(move.from, move.to)
  }

  drawing = try book.drawing_on(page)
  if book.key_pages().any(key => key + held_pages > most_pages) { return none }
  repeat = page + held_pages
  make_room_after(edit book, page)
  spec roomy = book

  // The repeat starts with no choices made by hand, even if a damaged book has some waiting for it.
  book.put_drawing(repeat, drawing)
  prove keeps_pairings(roomy, book)
  book.put_by_hand(Span { from: page, to: repeat }, Pairing())
  prove keeps_pairings(roomy, book)

  // The next move now starts from the repeat, which has the same ids and so can take up the choices
  // that were made by hand for it.
  prove every key: PageNumber { book.is_key(key) == (key == repeat or roomy.is_key(key)) }
  prove if was.span_at(page) is some(move) {
    shifted(move.to, page) is some(to)
      and book.is_key(to)
      and every key: PageNumber { not book.is_key(key) or key <= repeat or key >= to }
  }

  prove if was.span_at(page) is some(move) {
    book.span_at(repeat) is some(next) and next.from == repeat and next.to == move.to + 6
  }

  if book.span_at(repeat) is some(next) { book.put_by_hand(next, book.by_hand(page, next.to)) }
  prove keeps_pairings(roomy, book)
  prove every between: PageNumber {
    if has_origins and page < between < repeat {
      shows_held_drawing(book, Span { from: page, to: repeat }, between)
    }
  } by {
    if has_origins and page < between < repeat {
      repeat_shows_held_drawing(book, Span { from: page, to: repeat }, between)
    }
  }

  repeat
}

// The keys that were already there have the same pairings with each other.
spec fn keeps_pairings(was: Book, now: Book) -> Bool {
  every from: PageNumber {
    every to: PageNumber {
      if was.is_key(from) and was.is_key(to) { now.by_hand(from, to) == was.by_hand(from, to) }
    }
  }
}

// The last key goes first, so that none lands on another.
fn make_room_after(edit book: Book, page: PageNumber) {
  proved require page + 6 <= 999
  proved require every key: PageNumber { not book.is_key(key) or key + 6 <= 999 }
  claim keeps_keys(old book, book, page)
  claim every key: PageNumber { book.is_key(key) == is_shifted_key(old book, page, key) }

  for from in reverse page + 1..=most_pages - held_pages {
    invariant keeps_keys(old book, book, from)
    invariant every key: PageNumber { book.is_key(key) == is_shifted_key(old book, from, key) }

    _ = book.move_key(from, from + held_pages)
  }
}

// Where a key drawing goes when room is made after a page.
spec fn shifted(key: PageNumber, page: Int) -> PageNumber? {
  if key <= page { key } else { PageNumber.of(key + 6) }
}

// One of the book's key drawings lands on `key` when room is made after a page.
spec fn is_shifted_key(was: Book, page: Int, key: PageNumber) -> Bool {
  if key <= page { was.is_key(key) } else { key - 6 > page and key > 6 and was.is_key(key - 6) }
}

// Each key drawing is unchanged on its new page, and so are its pairings with each of the others.
spec fn keeps_keys(was: Book, now: Book, page: Int) -> Bool {
  every one: PageNumber {
    not was.is_key(one)
      or (shifted(one, page) is some(from)
        and identical(now.drawing_on(from), was.drawing_on(one))
        and every other: PageNumber {
          if was.is_key(other) and shifted(other, page) is some(to) {
            now.by_hand(from, to) == was.by_hand(one, other)
          }
        })
  }
}

// It has the very same strokes, in the same order, and each counts as traced from the original's.
spec fn is_repeat_of(repeat: Drawing, original: Drawing) -> Bool {
  identical(repeat.strokes, original.strokes)
    and identical(repeat.bearings, original.bearings)
    and every id, origin in original.origins { repeat.origins.get(id) == origin }
}

// Each page between shows the earlier drawing's strokes exactly as drawn, and nothing else.
spec fn shows_held_drawing(book: Book, span: Span, page: PageNumber) -> Bool {
  if Motion(book, span) returns motion and motion.marks_on(page) returns marks {
    shows_just(marks, book.drawing_or_blank(span.from))
  }
}

proof fn repeat_shows_held_drawing(book: Book, span: Span, page: PageNumber) {
  spec held = book.drawing_or_blank(span.from)
  spec repeat = book.drawing_or_blank(span.to)

  require span.from < page < span.to and every id, _ in held.strokes { held.origins.has(id) }
  require is_repeat_of(repeat, held) and book.by_hand(span.from, span.to).links.is_empty()

  claim shows_held_drawing(book, span, page)

  shows_copies_as_drawn(book, span, page)
  if Motion(book, span) returns motion {
    prove motion.pairing.remembers(held, repeat, book.by_hand(span.from, span.to).links)
    pairs_each_with_itself(motion.pairing, held, repeat, book.by_hand(span.from, span.to).links)
    prove every link in motion.pairing.links { link.is_exact_copy(held, repeat) }
    if motion.marks_on(page) returns marks {
      prove every entry in marks { motion.pairing.links.has(entry.0) }
      prove every link in motion.pairing.links {
        any entry in marks { entry.0 == link }
      }
    }
  }
}

proof fn pairs_each_with_itself(pairing: Pairing, held: Drawing, repeat: Drawing, by_hand: [Link]) {
  require is_repeat_of(repeat, held) and every id, _ in held.strokes { held.origins.has(id) }
  require by_hand.is_empty() and pairing.remembers(held, repeat, by_hand)
  require every link in pairing.links { link.fits(held, repeat) }
  claim every id, _ in held.strokes { pairing.links.has(Link { from: id, to: id }) }
  claim every link in pairing.links { link.is_pair() and link.from == link.to }
}

spec fn shows_just(marks: [(Link, Mark)], held: Drawing) -> Bool {
  (every id, _ in held.strokes {
    any entry in marks { entry.0 == Link { from: id, to: id } }
  })
    and every entry in marks {
      entry.0.from is some(id)
        and entry.0.to == id
        and held.strokes.get(id) is some(stroke)
        and entry.1.is_exactly(stroke)
    }
}
