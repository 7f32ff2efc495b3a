import ./sketches { at, through }

fn cross() -> Drawing {
  Drawing([through([(0, 100), (200, 100)]), through([(100, 0), (100, 200)])])
}

test "the top stroke under the pointer is picked, or one that's just missed" {
  expect cross().stroke_at(at(100, 100)) == 1
  expect cross().stroke_at(at(70, 100)) == 0
  expect cross().stroke_at(at(20, 135)) == 0
  expect cross().stroke_at(at(20, 140)) is none
}

test "erasing keeps the others in order, and the id isn't used again" {
  var drawing = cross()
  drawing.add(through([(5, 5)]))
  drawing.add(through([(6, 6)]))
  drawing.erase(0)
  drawing.erase(3)
  drawing.add(through([(7, 7)]))
  expect drawing.strokes.keys() == [1, 2, 4]
}

test "an erased stroke can't be reshaped back into the drawing" {
  var drawing = cross()
  drawing.erase(0)
  drawing.reshape(0, through([(5, 5)]))
  expect drawing.strokes.keys() == [1]
}

test "a stroke that's in the guide twice is traced twice, so that it still ends up on top" {
  (eye, head) = (through([(5, 5)], brush: :line), through([(6, 6)], brush: :body))
  var drawing = Drawing()
  for _ in 0..2 { drawing.trace(Drawing([eye, head, eye]), Set.of([0, 1, 2])) }
  expect drawing.strokes.values() == [eye, head, eye]
}

// Two strokes that are exact copies, as a book would keep them.
fn two_copies() -> Drawing {
  var drawing = Drawing(List.filled(2, through([(5, 5)]))), taken = Set<Origin>()
  drawing.give_origins(edit taken)
  drawing
}

test "a stroke that was posed isn't traced again until it's erased, even if a copy of it is here" {
  var drawing = Drawing()
  drawing.trace(two_copies(), Set.of([0, 1]))
  drawing.reshape(1, through([(9, 9)]))
  drawing.trace(two_copies(), Set.of([0, 1]))
  expect drawing.strokes.keys() == [0, 1]
  drawing.erase(1)
  drawing.trace(two_copies(), Set.of([0, 1]))
  expect drawing.strokes.keys() == [0, 2] and drawing.origins[2] == two_copies().origins[1]
}

test "an exact copy that remembers nothing isn't traced again, and still remembers nothing" {
  var drawing = Drawing([through([(5, 5)])])
  drawing.trace(two_copies(), Set.of([0]))
  expect drawing == Drawing([through([(5, 5)])])
}
