import ./motion { Motion }
import ./sketches { chosen, pair, through }

test "a new drawing doesn't inherit the pairings of one that was torn out" {
  var book = paired_book()
  book.remove_key(13)
  book.put_drawing(13, dot(9))
  expect book.by_hand(1, 13).links == []
}

type Ends = List<(Third?, Third?)>

fn chosen_from(ends: Ends) -> Pairing { chosen(ends.map(((from, to)) => Link { from, to })) }

// There are three dots on each of the pages 1, 13 and 25, and every one has a route through 13.
fn routed_book() -> Book {
  var book = Book(List.filled(3, Drawing(List.filled(3, through([(9, 9)])))))
  book.put_by_hand(Span { from: 1, to: 13 }, chosen([pair(0, 1), pair(1, 2), pair(2, 0)]))
  book.put_by_hand(Span { from: 13, to: 25 }, chosen([pair(0, 1), pair(1, 2), pair(2, 0)]))
  book
}

test "tearing out joins up just the routes whose ends are free, whichever strokes were erased" (
  choices: [(Third, Third?, Third?); 3],
  erased: (Third, Third)?,
  is_turned_round: Bool,
) {
  var book = routed_book()
  spans = [Span { from: 1, to: 13 }, Span { from: 13, to: 25 }, Span { from: 1, to: 25 }]
  for (span, from, to) in choices { book.choose(spans[span], Link { from, to }) }
  if erased is some((key, id)) { book.keys[1 + key * 12].drawing.erase(id) }
  if is_turned_round {
    expect book.move_key(1, 2) and book.move_key(25, 1) and book.move_key(2, 25)
  }

  waiting = standing(book, 1, 25)
  var expected = Set.of(waiting)
  for first in standing(book, 1, 13) {
    for second in standing(book, 13, 25) {
      if not first.is_pair() or not second.is_pair() or first.to != second.from { continue }
      if waiting.any(link => link.from == first.from or link.to == second.to) { continue }
      expected.add(Link { from: first.from, to: second.to })
    }
  }

  book.remove_key(13)
  expect Set.of(standing(book, 1, 25)) == expected
  expect standing(book, 25, 1).map(link => link.reversed()) == standing(book, 1, 25)
}

test "a choice whose partner was erased doesn't stop a route from being joined up" {
  var book = routed_book()
  book.choose(Span { from: 1, to: 25 }, pair(0, 0))
  book.keys[25].drawing.erase(0)
  book.remove_key(13)
  expect standing(book, 1, 25) == [pair(0, 2), pair(2, 1)]
}

test "tearing out a drawing keeps both orders of an old book's pairings" (saved: [Ends; 2]) {
  var unread = routed_book()
  unread.keys[1].by_hand[2] = chosen_from(saved[0])
  unread.keys[25].by_hand[0] = chosen_from(saved[1])
  var book = Book.from_json(json.encode(unread)) else panic("the book is sound")
  (forward, backward) = (standing(book, 1, 25), standing(book, 25, 1))
  book.remove_key(13)
  expect forward.all(link => standing(book, 1, 25).has(link))
  expect backward.all(link => standing(book, 25, 1).has(link))

  // A route that's free in both orders counts in both.
  for route in [pair(0, 2), pair(1, 0), pair(2, 1)] {
    if forward.any(link => link.shares_stroke(route)) { continue }
    expect standing(book, 1, 25).has(route)
    expect standing(book, 25, 1).has(route.reversed())
      == not backward.any(link => link.shares_stroke(route.reversed()))
  }
}

// How a drawing of three dots is made from the one on page 13.
type Making = traced | posed(Third) | short_of(Third) | with_extra | afresh

// The tracing starts from the dot `first`, so the same stroke may have another id in each drawing.
fn made_from(guide: Drawing, making: Making, first: Third) -> Drawing {
  var drawing = Drawing()
  for step in 0..3 { drawing.trace(guide, Set.of([(first + step) % 3])) }
  match making {
    :traced => {}
    :posed(id) => drawing.reshape(id, through([(500, 9)]))
    :short_of(id) => drawing.erase(id)
    :with_extra => drawing.add(through([(9, 9)]))
    :afresh => drawing = Drawing(drawing.strokes.values())
  }

  drawing
}

// Each stroke's id in the twin, going by the pairs that the pages between really have.
fn ids_in_twin(book: Book, twin: PageNumber) -> Map<Int, Int>? {
  (own, other) = (book.drawing_or_blank(13), book.drawing_or_blank(twin))
  var ids = Map<Int, Int>()
  for link in Motion(book, Span { from: min(twin, 13), to: max(twin, 13) }).pairing.links {
    (id, partner) = if twin > 13 {
      (try link.from, try link.to)
    } else {
      (try link.to, try link.from)
    }

    if own.origins[id] != other.origins[partner] or own.strokes[id] != other.strokes[partner] {
      return none
    }

    ids[id] = partner
  }

  ids
}

test "a twin's choices pass on and replace those that waited, and any other drawing's don't" (
  neighbors: [(Making?, Third); 2],
  choices: [(Third, Third?, Third?); 4],
) {
  middle = Drawing([9, 9, 300].map(x => through([(x, 9)])))
  var book = Book([Drawing(), middle, Drawing()])
  for side, (making, first) in neighbors {
    book.put_drawing(
      1 + side * 24,
      made_from(book.drawing_or_blank(13), making else :traced, first),
    )
  }

  spans = [Span { from: 1, to: 13 }, Span { from: 13, to: 25 }, Span { from: 1, to: 25 }]
  for (span, from, to) in choices { book.choose(spans[span], Link { from, to }) }

  // Without a twin, only routes are joined up.
  var expected = book.in_force(1, 25).joined(book.routes(spans[2], 13))
  if ids_in_twin(book, 1) is some(ids) {
    for link in standing(book, 13, 25) {
      expected.choose(Link { ..link, from: link.from.map(id => ids[id]) })
    }
  }

  if ids_in_twin(book, 25) is some(ids) {
    for link in standing(book, 1, 13) {
      expected.choose(Link { ..link, to: link.to.map(id => ids[id]) })
    }
  }

  book.remove_key(13)
  expect Set.of(standing(book, 1, 25)) == Set.of(expected.links)
  expect standing(book, 25, 1).map(link => link.reversed()) == standing(book, 1, 25)
}

test "a twin's choice counts in both orders of an old book's pairings, which keep their others" (
  saved: [Ends; 2],
  choice: (Third?, Third),
) {
  passed = Link { from: choice.0, to: choice.1 }
  var unread = routed_book()
  unread.put_drawing(13, unread.drawing_or_blank(1))
  unread.put_by_hand(Span { from: 1, to: 13 }, Pairing())
  unread.put_by_hand(Span { from: 13, to: 25 }, chosen([passed]))
  unread.keys[1].by_hand[2] = chosen_from(saved[0])
  unread.keys[25].by_hand[0] = chosen_from(saved[1])
  var book = Book.from_json(json.encode(unread)) else panic("the book is sound")
  forward = chosen(standing(book, 1, 25) + [passed])
  backward = chosen(standing(book, 25, 1) + [passed.reversed()])
  book.remove_key(13)
  expect Set.of(standing(book, 1, 25)) == Set.of(forward.links)
  expect Set.of(standing(book, 25, 1)) == Set.of(backward.links)
}
