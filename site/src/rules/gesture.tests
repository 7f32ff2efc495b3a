import ./sketches { at, through }

// What one quick swipe traces of a wide stroke and a thin line that lies across it.
fn traced(line_at: Int, from: Int, to: Int) -> Drawing {
  guide = Drawing([
    through([(0, 300), (1200, 300)], brush: :body),
    through([(line_at, 280), (line_at, 320)], brush: :line),
  ])
  var gesture = Gesture(Drawing(), :trace(guide, Set()), at(from, 300))
  gesture.move_to(at(to, 300))
  gesture.outcome()
}

expect traced(310, 200, 400).strokes.size == 2
