import ./sketches { at, through }

test "only thinner strokes that lie wholly on top of the held one go with it" {
  drawing = Drawing([
    through([(300, 280)], brush: :line),  // It's hidden under the head.
    through([(300, 300)], brush: :body),
    through([(280, 290)], brush: :line),
    through([(300, 260), (300, 100)], brush: :line),  // It sticks out.
    through([(260, 280)], brush: :body),              // It's as thick as the head.
  ])
  expect Grip.at(drawing, at(330, 330))?.ids == [1, 2]
  expect Grip.at(drawing, at(900, 700)) is none
}

test "a stroke can't be slid off the paper" {
  var drawing = Drawing([through([(300, 300)])])
  grip = Grip.at(drawing, at(300, 300)) else panic("the dot is there")
  (spot, corner) = each((at(-500, 2000), (0, 800)), (at(2000, -500), (1200, 0)))
  grip.pull(edit drawing, spot)
  expect drawing.strokes.values() == [through([corner])]
}
