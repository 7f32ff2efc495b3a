import ./sketches { at, through }
import ./stroke { Brush }
import ./vector { length_of, resample }

test "only thinner strokes that lie wholly on top of the gripped one go with it" {
  drawing = Drawing([
    through([(300, 280)], brush: :line),  // It's hidden under the head.
    through([(300, 300)], brush: :body),
    through([(280, 290)], brush: :line),
    through([(300, 260), (300, 100)], brush: :line),  // It sticks out.
    through([(260, 280)], brush: :body),              // It's as thick as the head.
  ])
  expect Grip.at(drawing, at(330, 330))?.ids == [1, 2]
  expect Grip.at(drawing, at(900, 700)) is none
}

test "a stroke can't be slid off the paper" {
  var drawing = Drawing([through([(300, 300)])])
  grip = Grip.at(drawing, at(300, 300)) else panic("the dot is there")
  (spot, corner) = each((at(-500, 2000), (0, 800)), (at(2000, -500), (1200, 0)))
  grip.pull(edit drawing, spot)
  expect drawing.strokes.values() == [through([corner])]
}

// The drawing after a drag with the Pose tool.
fn posed(take drawing: Drawing, from: Vector, to: Vector) -> Drawing {
  if Grip.at(drawing, from) is some(grip) { grip.pull(edit drawing, to) }
  drawing
}

fn is_in_sight(stroke: Stroke) -> Bool {
  resample(stroke.line(), 2000).any(point => {
    edge = Vector { x: point.x.clamp(0.0, 1200.0), y: point.y.clamp(0.0, 800.0) }
    point.distance(edge) < stroke.brush.width / 2.0
  })
}

test "a stroke stays in sight if its hinge is off the paper, or it's gripped by a near miss" {
  drawing = each(
    posed(Drawing([through([(50, 400), (-150, 400)])]), at(45, 400), at(0, 0)),
    posed(Drawing([through([(300, 400)], brush: :line)]), at(320, 400), at(-50, 400)),
  )
  expect drawing.strokes.values().all(is_in_sight)
}

type Across = Int where 0 <= it <= 1200
type Down = Int where 0 <= it <= 800
type Anywhere = Int where -500 <= it <= 1700
type Miss = Int where -20 <= it <= 20

test "no drag takes a stroke out of sight, or changes its length" (
  start: (Across, Down),
  end: (Anywhere, Anywhere),
  brush: Brush,
  miss: (Miss, Miss),
  target: (Anywhere, Anywhere),
) {
  stroke = through([(start.0, start.1), (end.0, end.1)], brush: brush)
  gripped = at(start.0 + miss.0, start.1 + miss.1)
  moved = posed(Drawing([stroke]), gripped, at(target.0, target.1)).strokes.values()[0]
  expect is_in_sight(moved)
  expect (length_of(moved.line()) - length_of(stroke.line())).abs() < 1.5
}
