import ./animator { Choices, SmallId, first_span, reshape, shown, two_keys }
import ./sketches { at, chosen, pair, posts, ring, through }
import ./stroke { Stroke }

test "pairings made by hand run on through a page that's made a key" {
  dots = [through([(100, 50)]), through([(420, 50)]), through([(900, 50)])]
  var book = two_keys(dots, dots)
  book.put_by_hand(first_span, chosen([pair(0, 1), Link { from: 2 }, Link { to: 2 }]))
  make_key(edit book, 4)
  expect shown(book, 4).map(mark => mark.line[0].x) == [150.0, 370.0, 900.0]
  expect book.by_hand(1, 4).links == [pair(0, 0), pair(1, 1)]
  expect Motion(book, Span { from: 4, to: 13 }).pairing.links
    == [pair(0, 1), Link { from: 2 }, Link { to: 2 }, pair(1, 0)]
}

type Between = Int where 2 <= it <= 12

fn with_choices(earlier: [Stroke], later: [Stroke], choices: Choices) -> Book {
  var book = two_keys(earlier, later)
  for choice in choices {
    book.choose(first_span, Link { from: choice.0, to: choice.1 })
  }

  book
}

test "a page that's made a key has the marks that it showed, in the nearer drawing's ink" (
  earlier: List<Stroke>,
  later: List<Stroke>,
  choices: Choices,
  page: Between,
) {
  var book = with_choices(earlier, later, choices)
  book.choose(first_span, pair(0, 0))
  expected = Motion(book, first_span).marks_on(page).filter_map(((link, mark)) => {
    nearer = if page < 7 { earlier[try link.from] } else { later[try link.to] }
    if link.is_pair() { Stroke { ..nearer, points: mark.line.map(Point.nearest) } } else { nearer }
  })

  make_key(edit book, page)
  expect book.drawing_or_blank(page).strokes.values() == expected
}

test "a fading stroke that a new key keeps stands still on the way to its own drawing" (
  earlier: List<SmallId>,
  later: List<SmallId>,
  choices: Choices,
  page: Between,
) {
  var book = with_choices(posts(earlier), posts(later), choices)
  kept = Motion(book, first_span).pairing.links.filter_map(link => {
    if link.is_pair() { none } else if page < 7 { link.from } else { link.to }
  })

  make_key(edit book, page)
  (own, half) = if page < 7 {
    (1, Span { from: 1, to: page })
  } else {
    (13, Span { from: page, to: 13 })
  }

  for between in half.from..=half.to {
    marks = shown(book, between)
    for id in kept {
      expect marks.get(id) == Mark(book.drawing_or_blank(own).strokes[id])
    }
  }
}

test "a kept stroke and a paired one don't trade partners that are exact copies" {
  var book = with_choices(posts([0, 1]), posts([0, 0]), [(0, none)])
  make_key(edit book, 7)
  expect Motion(book, Span { from: 7, to: 13 }).pairing.links == [pair(0, 0), pair(1, 1)]
}

test "every pair and chosen fade runs on through a new key by hand, and nothing else does" (
  earlier: List<SmallId>,
  later: List<SmallId>,
  choices: Choices,
  page: Between,
) {
  var book = with_choices(posts(earlier), posts(later), choices)
  links = Motion(book, first_span).pairing.links
  pairs = links.filter(link => link.is_pair())
  fades = links.filter(link => not link.is_pair() and book.by_hand(1, 13).links.has(link))
  make_key(edit book, page)

  halves = [Span { from: 1, to: page }, Span { from: page, to: 13 }].map(half => {
    Motion(book, half).pairing.links
      .filter(link => book.by_hand(half.from, half.to).links.has(link))
  })

  routes = halves[0].filter(link => link.is_pair()).map(first => {
    Link { from: first.from, to: halves[1].first_where(second => second.from == first.to)?.to }
  })

  expect Set.of(routes) == Set.of(pairs)
  (near, far) = if page < 7 { (halves[0], halves[1]) } else { (halves[1], halves[0]) }
  expect near.size == pairs.size and far.size == pairs.size + fades.size
  expect fades.all(link => far.has(link))
}

test "a made key's strokes count as traced from the nearer drawing's" (page: Between) {
  var book = two_keys(posts([0, 1]), posts([1, 0, 3]))
  make_key(edit book, page)
  expect book.drawing_or_blank(page).origins
    == book.drawing_or_blank(if page < 7 { 1 } else { 13 }).origins
}

test "a fading stroke that a new key keeps is still paired with itself once it's posed" {
  var book = two_keys(posts([0]), [])
  make_key(edit book, 2)
  reshape(edit book, 2, 0, ring(at(900, 500), 90.0))
  expect Motion(book, Span { from: 1, to: 2 }).pairing.links == [pair(0, 0)]
  expect book.by_hand(1, 2).links == []
}
