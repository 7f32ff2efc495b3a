import ./drawing { Drawing }
import ./profile { profiles_of }
import ./sketches { at, backward, ring, through }
import ./stroke { Stroke }

fn compare(earlier: Stroke, later: Stroke) -> Likeness {
  likeness(Profile(0, earlier), Profile(0, later))
}

fn arm() -> Stroke { through([(300, 300), (500, 300)]) }

test "a stroke is just like itself, drawn in either direction" {
  expect compare(arm(), arm()) == Likeness { cost: 0, reading: Reading {} }
  expect compare(arm(), backward(arm()))
    == Likeness { cost: 0, reading: Reading { is_reversed: true } }
}

test "an arm that swings right over is still read from the shoulder" {
  found = compare(arm(), through([(300, 300), (110, 240)]))
  expect found.cost < close_cost and not found.reading.is_reversed
}

test "an arm that bends is a close match" {
  expect compare(arm(), through([(300, 300), (400, 300), (380, 200)])).cost < close_cost
}

test "another shape, another size or a far place is no match" {
  other = each(ring(at(400, 300), 60.0), through([(400, 300)]), through([(900, 700), (1100, 700)]))
  expect compare(arm(), other).cost >= close_cost
}

test "a loop is read from the same side, wherever it was begun" {
  later = backward(ring(at(300, 300), 100.0, degrees: 90))
  reading = compare(ring(at(300, 300), 100.0), later).reading
  points = reading.follow(later.line(), 16)
  expect points[0].distance(at(400, 300)) < 2.0 and points[4].distance(at(300, 400)) < 2.0
}

test "a shaky tap is a dot, and not a loop" {
  shaky = through([(300, 300), (302, 300), (302, 302), (300, 300)])
  expect compare(through([(300, 300)]), shaky).cost < 100
}

test "a forearm is read from the elbow, though the hand ends up nearer to where the elbow was" {
  earlier =
    profiles_of(Drawing([through([(0, 300), (100, 300)]), through([(100, 300), (200, 300)])]))
  later = profiles_of(Drawing([through([(0, 300), (70, 230)]), through([(70, 230), (90, 380)])]))
  expect not likeness(earlier[1], later[1]).reading.is_reversed
}
