import ./grip { Grip }
import ./sketches { at, shifted, statue, through }
import ./stroke { Brush }

// The strokes after a drag with Pose.
fn posed(strokes: [Stroke], gathered: [Int], from: Vector, to: Vector) -> List<Stroke> {
  var drawing = Drawing(strokes)
  if Grip.at(drawing, from, gathered: Set.of(gathered)) is some(grip) {
    grip.pull(edit drawing, to)
  }

  drawing.strokes.values()
}

test "a piece can be dragged by a detail that wasn't gathered itself" {
  expect posed(statue, [1, 3], at(315, 190), at(415, 190))
    == statue[..1] + shifted(statue[1..4], 100, 0) + statue[4..]
}

test "a stroke outside the piece takes its own details, and nothing else of the piece" {
  expect posed(statue, [2, 3], at(270, 195), at(370, 195))
    == statue[..1] + shifted(statue[1..3], 100, 0) + statue[3..]
}

test "a piece that's dragged into a corner slides back both ways" {
  dots = [(500, 400), (600, 400), (500, 300)].map(spot => through([spot]))
  expect posed(dots, [0, 1, 2], at(500, 400), at(1200, 0)) == shifted(dots, 619, -319)
}

test "a stroke that was already off the paper doesn't hold a piece back" {
  dots = [through([(500, 400)]), through([(1500, 400)])]
  expect posed(dots, [0, 1], at(500, 400), at(900, 400)) == shifted(dots, 400, 0)
}

test "a piece that's too wide to stand on end swings only as far as it fits" {
  strokes = [through([(500, 400), (600, 400)]), through([(0, 400)]), through([(1200, 400)])]
  after = posed(strokes, [0, 1, 2], at(600, 400), at(500, 700))
  expect after[0].points[0] == Point { x: 500, y: 400 } and 818 <= after[2].points[0].y <= 820
}

test "a piece isn't squashed against the end of the grid" {
  strokes = [through([(500, 400)]), through([(0, 700), (9900, 700)])]
  expect posed(strokes, [0, 1], at(500, 400), at(900, 400)) == shifted(strokes, 100, 0)
}

type Across = Int where -100 <= it <= 1300
type Down = Int where -100 <= it <= 900
type Sketch = (Brush, (Across, Down), (Across, Down)?)

fn sketched(sketches: [Sketch]) -> List<Stroke> {
  sketches.map(((brush, from, to)) => {
    (x, y) = to else from
    through([(from.0, from.1), (x, y)], brush: brush)
  })
}

// A plain way to tell, which shares nothing with the code's.
fn shows_ink(stroke: Stroke) -> Bool {
  line = stroke.line()
  List.filled_by(501, step => line[0].toward(line[1], F64(step) / 500.0)).any(point => {
    x = max(0.0, max(-point.x, point.x - 1200.0))
    y = max(0.0, max(-point.y, point.y - 800.0))
    x * x + y * y < stroke.brush.width * stroke.brush.width / 4.0
  })
    or [at(0, 0), at(1200, 0), at(0, 800), at(1200, 800)].any(corner => stroke.gap_to(corner) < 0.0)
}

fn expect_moved_as_one(before: [Stroke], after: [Stroke], ids: [Int], slack: F64) {
  for id, stroke in before {
    expect ids.has(id) or after[id] == stroke
    expect shows_ink(after[id]) or not shows_ink(stroke)
  }

  (was, now) = (ids.flat_map(id => before[id].line()), ids.flat_map(id => after[id].line()))
  for i in 0..was.size {
    for j in 0..i {
      expect (was[i].distance(was[j]) - now[i].distance(now[j])).abs() <= slack
    }
  }
}

test "no drag bends a piece, takes one of its strokes off the paper, or moves any other" (
  gripped: Sketch,
  others: List<(Bool, Sketch)>,
  is_at_tip: Bool,
  target: (Across, Down),
) {
  strokes = sketched(others.map(other => other.1) + [gripped])
  gathered = List.filled_by(strokes.size, id => id).filter(id => others.get(id)?.0 else true)
  line = strokes[others.size].line()
  from = if is_at_tip { line[0] } else { line[0].toward(line[1], 0.5) }
  after = posed(strokes, gathered, from, at(target.0, target.1))

  // Rounding two points to the grid can change their distance by the diagonal of a step.
  ids = piece_of(Drawing(strokes), Set.of(gathered))
  expect_moved_as_one(strokes, after, ids, if is_at_tip { 1.42 } else { 0.0 })
}

type Near = Int where 300 <= it <= 500

test "away from the edge, the gripped stroke lands just where it would have alone" (
  ends: [(Near, Near); 2],
  is_at_tip: Bool,
  target: (Near, Near),
) {
  strokes = [through([(400, 400)]), through(ends.map(((x, y)) => (x, y)))]
  line = strokes[1].line()
  from = if is_at_tip { line[0] } else { line[0].toward(line[1], 0.5) }
  to = at(target.0, target.1).plus(Vector { x: 0.25, y: 0.25 })
  expect posed(strokes, [0, 1], from, to)[1] == posed(strokes, [], from, to)[1]
}

test "a piece that's turned round slides back if it would leave a stroke off the paper" {
  strokes = [through([(900, 100), (1500, 100)]), through([(1050, 400)])]
  expect turned_round(Drawing(strokes), [0, 1]).strokes.values()
    == [through([(1370, 100), (770, 100)]), through([(1220, 400)])]
}

test "turning round mirrors a piece exactly, and takes none of its strokes off the paper" (
  sketches: List<(Bool, Sketch)>,
) {
  strokes = sketched(sketches.map(sketch => sketch.1))
  ids = List.filled_by(strokes.size, id => id).filter(id => sketches[id].0)
  after = turned_round(Drawing(strokes), ids).strokes.values()
  expect_moved_as_one(strokes, after, ids, 0.0)

  (was, now) = (ids.flat_map(id => strokes[id].points), ids.flat_map(id => after[id].points))
  for at, point in was {
    expect now[at].y == point.y and now[at].x + point.x == now[0].x + was[0].x
  }
}

test "a stroke that only grazes the paper's corner isn't dragged off it" {
  strokes = [through([(-99, 8), (9, 899)], brush: :line), through([(1, 0)], brush: :body)]
  after = posed(strokes, [0, 1], at(1, 0), at(0, 0))
  expect shows_ink(strokes[0]) and shows_ink(after[0])
}

test "a piece turns round though one of its strokes only grazes the paper's corner" {
  strokes = [through([(0, 893), (-87, 3)], brush: :slim), through([(1287, 0)], brush: :line)]
  expect turned_round(Drawing(strokes), [0, 1]).strokes.values()
    == [through([(1200, 893), (1287, 3)], brush: :slim), through([(-87, 0)], brush: :line)]
}
