import ./animator { Edit, Slot, two_keys }
import ./sketches { chosen, pair, through }

test "every choice in an old book counts in both orders, unless one for that order conflicts" (
  choices: [List<(SmallId, SmallId?)>; 2],
) {
  saved = choices.map(ends => chosen(ends.map(((from, to)) => Link { from, to })))
  var book = paired_book()
  book.keys[1].by_hand[1] = saved[0]
  book.keys[13].by_hand[0] = saved[1]
  opened = Book.from_json(json.encode(book)) else panic("the book is sound")
  for order, found in [opened.by_hand(1, 13).links, opened.by_hand(13, 1).links] {
    (own, other) = (saved[order].links, saved[1 - order].reversed().links)
    expect own.all(link => found.has(link))
    expect other.all(link => found.has(link) or own.any(rival => rival.shares_stroke(link)))
    expect found.all(link => own.has(link) or other.has(link))
  }
}

test "a saved book is refused if it would use a stroke's or a drawing's id again" {
  saved = json.encode(paired_book())
  (sound, damaged) =
    each((`"next_id":1`, `"next_id":0`), (`"next_id":3`, `"next_id":2`), (`"id":1`, `"id":0`))
  expect json.try_decode<Book>(saved.replace(sound, damaged)) is none
}

test "whichever id is damaged, a copy that opens takes new strokes and drawings, with no pairings" {
  saved = json.encode(paired_book())
  expect Book.from_copy(saved) == paired_book()
  number = each("-1", "1", "3", "9223372036854775807")
  for at, byte in saved.bytes {
    if not byte.is_digit() { continue }
    var book = Book.from_copy("{saved[..at]}{number}{saved[at + 1..]}") else continue
    pages = book.key_pages()
    in_force = links_in_force(book)
    for page in pages + [500] {
      var drawing = book.drawing_or_blank(page)
      drawing.add(through([(9, 9)]))
      book.put_drawing(page, drawing)
    }

    expect links_in_force(book) == in_force
  }
}

fn links_in_force(book: Book) -> List<Link> {
  book.key_pages().flat_map(from => book.key_pages().flat_map(to => standing(book, from, to)))
}

test "a copy opens though strokes and drawings that were paired have since gone" {
  var book = paired_book()
  book.choose(Span { from: 13, to: 25 }, pair(0, 0))
  book.remove_key(25)
  book.keys[each(1, 13)].drawing.erase(0)
  expect Book.from_copy(json.encode(book)) == book
}

test "a book reads back from JSON" {
  expect json.try_decode<Book>(json.encode(paired_book())) == paired_book()
}

test "a copy is refused if it has the same stroke twice, or remembers one that isn't there" {
  saved = json.encode(Book([Drawing([through([(1, 1)]), through([(2, 2)])])]))
  expect Book.from_copy(saved) is not none
  (sound, damaged) = each(
    (`[[0,0],[1,1]]`, `[[0,0],[1,0]]`),
    (`[[0,0],[1,1]]`, `[[0,0],[2,1]]`),
    (`[1,{"points"`, `[0,{"points"`),
  )
  expect Book.from_copy(saved.replace(sound, damaged)) is none
}

// The build before strokes remembered wrote this. The same dot is on pages 1 and 13.
const forgetful_book = `{"keys":[[1,{"id":0,"drawing":{"strokes":[[0,{"points":[{"x":100,"y":50}],"brush":"limb","material":"marble"}]],"next_id":1},"by_hand":[]}],[13,{"id":1,"drawing":{"strokes":[[0,{"points":[{"x":100,"y":50}],"brush":"limb","material":"marble"}]],"next_id":1},"by_hand":[]}]],"next_id":2}`

test "a book that was saved before strokes remembered opens, and no two of its strokes are the same" {
  book = Book.from_copy(forgetful_book) else panic("the book is sound")
  expect book == Book(List.filled(2, Drawing([through([(100, 50)])])))
  expect book.origins().size == 2
}

test "a copy is refused if it reads a loop from a place that isn't on it" {
  saved = json.encode(Book([dot(1)]))
    .replace(`"bearings":[]`, `"bearings":[[0,{"reading":{"shift":15}}]]`)
  expect Book.from_copy(saved) is not none
  expect Book.from_copy(saved.replace("15", each("16", "-1"))) is none
}

test "a copy of any book that can be made opens unchanged" (edits: List<(Slot, Edit)>) {
  var book = two_keys([through([(1, 1)])], [through([(5, 5)])])
  for (slot, change) in edits {
    change.apply(edit book, slot, 1)
    expect Book.from_copy(json.encode(book)) == book
  }
}
