// Reading a book from the browser's storage or a saved copy, whichever version wrote it.
part of book

// Reads what the browser has kept, or a saved copy, and brings it up to date.
pub fn Book.from_json(text: Str) -> Book? {
  var book = try json.try_decode<Book>(text)
  join_both_orders(edit book)
  give_missing_origins(edit book)
  recover_bearings(edit book)
  book
}

// If the first version saved a pairing for each order of two drawings, each takes up the other's
// choices. They still differ wherever they disagree about a stroke.
fn join_both_orders(edit book: Book) {
  var joined = List<(PageNumber, KeyId, Pairing)>()
  for page, key in book.keys {
    for _, other in book.keys {
      own = key.by_hand.get(other.id) else continue
      opposite = other.by_hand.get(key.id) else continue
      joined.push((page, other.id, own.joined(opposite.reversed())))
    }
  }

  for (page, id, pairing) in joined { book.keys[page].by_hand[id] = pairing }
}

// In a book that was saved before strokes remembered, no two are the same.
fn give_missing_origins(edit book: Book) {
  var taken = book.origins()
  for page in book.keys.keys() { book.keys[page].drawing.give_origins(edit taken) }
}

// One that was saved before they had bearings doesn't say which strokes were turned round. This
// follows each stroke by its origin, so those have to be given first.
fn recover_bearings(edit book: Book) {
  if book.has_bearings { return }
  var sightings = Sightings()
  for page in book.key_pages() {
    sightings.recover_bearings(edit book.keys[page].drawing, page)
  }

  book.has_bearings = true
}

// A file may have been edited, so it's checked for what would only go wrong later.
pub fn Book.from_copy(text: Str) -> Book? {
  book = try Book.from_json(text)
  if book.has_ids_left() and book.pairs_only_issued_ids() { book } else { none }
}

fn Book.has_ids_left(self) -> Bool {
  @next_id <= unreachable_id and @keys.all((_, key) => not key.drawing.has_issued(unreachable_id))
}

fn Book.pairs_only_issued_ids(self) -> Bool {
  for _, key in @keys {
    for id, pairing in key.by_hand {
      if id >= @next_id or not starts_in(pairing, key.drawing) { return false }
      if @keys.any(
        (_, other) => other.id == id and not starts_in(pairing.reversed(), other.drawing)
      ) {
        return false
      }
    }
  }

  true
}

fn starts_in(pairing: Pairing, drawing: Drawing) -> Bool {
  pairing.links.filter_map(link => link.from).all(id => drawing.has_issued(id))
}
