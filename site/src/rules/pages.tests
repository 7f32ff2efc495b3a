import ./animator { Choices, SmallId, first_span, reshape, shown, two_keys }
import ./drawing { Drawing }
import ./mark { path_of }
import ./pairing { Link }
import ./sketches { at, chosen, pair, posts, ring, through }
import ./stroke { Stroke }

test "a ball eases from one key to the next, and the pages after that are blank" {
  book = two_keys([through([(100, 50)])], [through([(420, 50)])])
  expect [1, 4, 7, 10, 13].map(page => shown(book, page)[0].line[0].x)
    == [100.0, 150.0, 260.0, 370.0, 420.0]
  expect path_of(shown(book, 13)[0].line) == "M420,50L420,50"
  expect shown(book, 14) == []
}

test "strokes with no partner fade where they stand" {
  (post, hoop) = (through([(100, 100), (100, 300)]), ring(at(900, 500), 90.0))
  expect shown(two_keys([post], [hoop]), 4)
    == [Mark { ..Mark(post), opacity: 0.84375 }, Mark { ..Mark(hoop), opacity: 0.15625 }]
}

test "strokes that are nothing alike move if they're paired by hand" {
  var book = two_keys([through([(100, 100), (100, 300)])], [ring(at(900, 500), 90.0)])
  book.put_by_hand(first_span, chosen([pair(0, 0)]))
  expect shown(book, 4).map(mark => mark.opacity) == [1.0]
}

test "a traced leg stands still while the other swings past it" {
  torso = through([(500, 250), (500, 400)], brush: :body)
  standing = through([(500, 420), (500, 650)])
  book = two_keys(
    [standing, through([(500, 420), (284, 499)]), torso],
    [standing, through([(500, 420), (716, 499)]), torso],
  )
  expect shown(book, 7)[0].line.last() == at(500, 650)
}

test "an arm that swings a long way round keeps its shoulder still" {
  book = two_keys([through([(500, 400), (600, 400)])], [through([(500, 400), (440, 320)])])
  expect shown(book, 7)[0].line[0].distance(at(500, 400)) < 0.01
}

test "width and color change on the way" {
  gold = Stroke { ..through([(9, 9)], brush: :body), material: :gold }
  mark = shown(two_keys([through([(9, 9)])], [gold]), 7)[0]
  expect (mark.width, mark.core, mark.face) == (74.0, 64.0, 0xf9e1a7)
}

test "strokes are piled up as in the nearer key drawing" {
  (head, eye) = (through([(9, 9)], brush: :body), through([(9, 9)], brush: :line))
  book = two_keys([head, eye], [eye, head])
  expect shown(book, 2).map(mark => mark.width) == [104.0, 6.0]
  expect shown(book, 12).map(mark => mark.width) == [6.0, 104.0]
}

test "a wall that fades stays behind the statue" {
  (wall, head) = (through([(100, 300), (900, 300)], brush: :body), through([(500, 300)]))
  book = each(two_keys([wall, head], [head]), two_keys([head], [wall, head]))
  for page in 1..=13 { expect shown(book, page).last()?.width == 44.0 }
}

test "a trail follows the hand and not the shoulder" {
  book = two_keys([through([(300, 300), (500, 300)])], [through([(300, 300), (300, 100)])])
  trails = Motion(book, first_span).trails()
  expect trails.size == 1
    and trails[0].all(point => point.distance(at(300, 300)).is_near(200.0, 0.01))
}

test "any two drawings have pages between them" (earlier: List<Stroke>, later: List<Stroke>) {
  marks = shown(two_keys(earlier, later), 7)
  expect marks.all(mark => mark.line.all(point => point.length().is_finite()))

  // Halfway there, a pair is one solid mark and a stroke by itself is half of one.
  expect marks.sum(mark => mark.opacity) * 2.0 == F64(earlier.size + later.size)
}

// A loop may be read from any point, and is then closed.
fn lies_along(mark: Mark, stroke: Stroke) -> Bool {
  closed = stroke.line() + [stroke.points[0].vector()]
  (mark.width, mark.core) == (stroke.brush.width, stroke.brush.core)
    and (mark.face, mark.edge) == (stroke.material.face, stroke.material.edge)
    and mark.line.all(point => point.distance_to_line(closed) < 0.01)
}

test "each mark goes from its own stroke to its partner, or else fades where it stands" (
  earlier: List<Stroke>,
  later: List<Stroke>,
  choices: List<(SmallId, SmallId)>,
) {
  var book = two_keys(earlier, later)
  for choice in choices { book.choose(first_span, pair(choice.0, choice.1)) }
  motion = Motion(book, first_span)
  for (link, mark) in motion.marks_on(1) {
    expect match (link.from, link.to) {
      (some(id), _) => lies_along(mark, earlier[id]) and mark.opacity == 1.0
      (none, some(id)) => mark == Mark { ..Mark(later[id]), opacity: 0.0 }
      else => false
    }
  }

  for (link, mark) in motion.marks_on(13) {
    expect match (link.from, link.to) {
      (_, some(id)) => lies_along(mark, later[id]) and mark.opacity == 1.0
      (some(id), none) => mark == Mark { ..Mark(earlier[id]), opacity: 0.0 }
      else => false
    }
  }
}

test "a traced stroke is exactly the same on every page" (
  traced: Stroke,
  earlier: Stroke,
  later: Stroke,
) {
  book = two_keys([earlier, traced], [traced, later])
  for page in [2, 7, 12] { expect shown(book, page).has(Mark(traced)) }
}

// Page 13 has page 1's strokes, traced in the order given.
fn traced_book(strokes: [Stroke], order: [Int]) -> Book {
  var book = Book([Drawing(strokes)]), traced = Drawing()
  for id in order { traced.trace(book.drawing_or_blank(1), Set.of([id])) }
  book.put_drawing(13, traced)
  book
}

test "a traced stroke is paired with itself however either is posed, unless the hand says not" (
  order: List<SmallId>,
  poses: List<(Bool, SmallId, SmallId)>,
  choices: Choices,
) {
  // A pose often makes a stroke an exact copy of another, or takes it too far for a close match.
  var book = traced_book(posts([0, 1, 1, 3]), order)
  for (is_later, id, place) in poses {
    reshape(edit book, if is_later { 13 } else { 1 }, id, posts([place])[0])
  }

  for (from, to) in choices { book.choose(first_span, Link { from, to }) }
  by_hand = book.by_hand(1, 13).fitting(book.drawing_or_blank(1), book.drawing_or_blank(13)).links
  links = Motion(book, first_span).pairing.links
  for to, from in Set.of(order).keys() {
    expect links.has(pair(from, to)) or by_hand.any(link => link.from == from or link.to == to)
  }

  expect by_hand.all(link => links.has(link))
}
