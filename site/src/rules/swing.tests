import ./sketches { at, backward, ring, through }
import ./stroke { Point }

test "a hand goes round the shoulder in an arc, and the arm keeps its length" {
  raised = backward(through([(300, 300), (300, 100)]))
  line = Swing(through([(300, 300), (500, 300)]), raised, reading: Reading { is_reversed: true })
    .line_at(0.5)
  expect line[0].distance(at(300, 300)) < 0.01
  expect line[line.size - 1].distance(Vector { x: 441.42, y: 158.58 }) < 0.01
}

test "an arm that points left takes the short way past the horizontal" {
  line = Swing(through([(300, 300), (220, 240)]), through([(300, 300), (220, 360)])).line_at(0.5)
  expect line[line.size - 1].distance(at(200, 300)) < 0.01
}

test "a loop stays closed while it changes shape" {
  triangle = through([(400, 300), (200, 400), (250, 150), (400, 300)])
  line = Swing(ring(at(300, 300), 100.0), triangle).line_at(0.5)
  expect line[0].distance(line[line.size - 1]) < 0.01
}

test "any swing starts at one stroke and ends at the other" (earlier: Stroke, later: Stroke) {
  swing = Swing(earlier, later)
  expect swing.line_at(0.0).all(point => point.distance_to_line(earlier.line()) < 0.01)
  expect swing.line_at(1.0).all(point => point.distance_to_line(later.line()) < 0.01)
  expect swing.line_at(0.5).all(point => point.length().is_finite())
  expect swing.line_at(1.0).last().map(Point.nearest) == later.points.last()
}
