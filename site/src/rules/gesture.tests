import ./sketches { at, through }
import ./stroke { Brush }

// What one quick swipe traces of a wide stroke and a thin line that lies across it.
fn traced(line_at: Int, from: Int, to: Int) -> Drawing {
  guide = Drawing([
    through([(0, 300), (1200, 300)], brush: :body),
    through([(line_at, 280), (line_at, 320)], brush: :line),
  ])
  var gesture = Gesture(Drawing(), :trace(guide, Set()), at(from, 300))
  gesture.move_to(at(to, 300))
  gesture.outcome()
}

expect traced(310, 200, 400).strokes.size == 2

type Across = Int where 0 <= it <= 1200

test "a swipe takes every line that it crosses" (spots: [Across; 3]) {
  places = spots.sorted()
  expect traced(places[1], places[0], places[2]).strokes.any((_, one) => one.brush == :line)
  expect traced(places[1], places[2], places[0]).strokes.any((_, one) => one.brush == :line)
}

// The dots and the presses are close together, so that a wobble often crosses from one to another.
type Near = Int where -40 <= it <= 40
type Wobble = Int where 5 <= it <= 40

test "a tap takes what it would with no wobble, and a drag what its whole path does" (
  dots: [(Near, Near, Brush); 4],
  start: (Near, Near),
  strays: List<(Near, Near)>,
  wobble: Wobble,
  is_tracing: Bool,
) {
  drawing = Drawing(dots.map(((x, y, brush)) => through([(x, y)], brush: brush)))
  (before, effect): (Drawing, Effect) = if is_tracing {
    (Drawing(), :trace(drawing, Set()))
  } else {
    (drawing, :erase(Set()))
  }

  spot = at(start.0, start.1)
  still = Gesture(before, effect, spot)
  var shaky = Gesture(before, effect, spot, wobble: F64(wobble)), drag = copy still, is_tap = true
  for (x, y) in strays {
    shaky.move_to(spot.plus(at(x, y)))
    drag.move_to(spot.plus(at(x, y)))
    if x * x + y * y > wobble * wobble { is_tap = false }
    expect shaky.outcome() == if is_tap { still.outcome() } else { drag.outcome() }
  }
}
