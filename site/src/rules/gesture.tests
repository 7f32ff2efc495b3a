import ./sketches { at, through }

// What one quick swipe traces of a wide stroke and a thin line that lies across it.
fn traced(line_at: Int, from: Int, to: Int) -> Drawing {
  guide = Drawing([
    through([(0, 300), (1200, 300)], brush: :body),
    through([(line_at, 280), (line_at, 320)], brush: :line),
  ])
  var gesture = Gesture(Drawing(), :trace(guide, Set()), at(from, 300))
  gesture.move_to(at(to, 300))
  gesture.outcome()
}

expect traced(310, 200, 400).strokes.size == 2

type Across = Int where 0 <= it <= 1200

test "a swipe takes every line that it crosses" (spots: [Across; 3]) {
  places = spots.sorted()
  expect traced(places[1], places[0], places[2]).strokes.any((_, one) => one.brush == :line)
  expect traced(places[1], places[2], places[0]).strokes.any((_, one) => one.brush == :line)
}
