import ./sketches { chosen, pair, through }

type SmallId = Int where 0 <= it <= 3
type Third = Int where 0 <= it <= 2

fn dot(x: Int) -> Drawing { Drawing([through([(x, 0)])]) }

fn paired_book() -> Book {
  var book = Book([dot(1), dot(2), dot(3)])
  book.put_by_hand(Span { from: 1, to: 13 }, chosen([pair(0, 0)]))
  book
}

test "a page is in the span between its nearest keys" {
  book = paired_book()
  expect book.key_pages() == [1, 13, 25]
  expect book.span_at(12) == Span { from: 1, to: 13 }
  expect book.span_at(13) == Span { from: 13, to: 25 }
  expect book.span_at(25) is none
}

test "a pairing waits while another drawing is in between" {
  var book = paired_book()
  expect book.move_key(25, 7)
  expect book.by_hand(1, 7).links == [] and book.by_hand(7, 13).links == []
  book.remove_key(7)
  expect book.by_hand(1, 13).links == [pair(0, 0)]
}

test "pairings are read backward when two drawings trade places, and can be changed there" {
  var book = paired_book()
  book.choose(Span { from: 1, to: 13 }, pair(1, 2))
  book.choose(Span { from: 1, to: 13 }, Link { from: 3 })
  expect book.move_key(1, 20)
  expect book.by_hand(13, 20).links == [pair(0, 0), pair(2, 1), Link { to: 3 }]

  book.release(Span { from: 13, to: 20 }, Link { from: 0 })
  expect book.move_key(20, 1)
  expect book.by_hand(1, 13).links == [pair(1, 2), Link { from: 3 }]
}

test "an old book with a pairing for each order keeps both, until one is changed" {
  var book = paired_book()
  book.keys[13].by_hand[0] = chosen([Link { from: 0 }])
  expect json.try_decode<Book>(json.encode(book)) == book
  expect book.by_hand(1, 13).links == [pair(0, 0)]
  expect book.by_hand(13, 1).links == [Link { from: 0 }]
  book.choose(Span { from: 1, to: 13 }, pair(1, 2))
  expect book.by_hand(13, 1).links == [pair(0, 0), pair(2, 1)]
}

fn standing(book: Book, from: PageNumber, to: PageNumber) -> List<Link> {
  (earlier, later) = (book.drawing_or_blank(from), book.drawing_or_blank(to))
  book.by_hand(from, to).links.filter(link => link.fits(earlier, later))
}

test "a stroke that's drawn afresh is the same as no other, whichever were erased before" (
  edits: List<(Third, SmallId?)>,
) {
  var book = Book([dot(1), dot(1), dot(1)])
  for (key, erased) in edits {
    var drawing = book.drawing_or_blank(1 + key * 12)
    if erased is some(id) { drawing.erase(id) } else { drawing.add(through([(1, 0)])) }
    book.put_drawing(1 + key * 12, drawing)
    expect book.origins().size == book.keys.values().sum(one => one.drawing.strokes.size)
  }
}
