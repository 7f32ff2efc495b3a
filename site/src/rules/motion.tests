import ./sketches { at, backward, through }
import ./stroke { Stroke }
import ./vector { Vector }

const first_span = Span { from: 1, to: 13 }

type Length = Int where 50 <= it <= 400
type Bend = Int where -30 <= it <= 30
type Degrees = Int where -170 <= it <= 170
type Shift = Int where -300 <= it <= 300

// A limb from (500, 400), whose elbow is out of line by `bend` hundredths of its length.
data Limb { length: Length, bend: Bend, heading: Degrees }

fn Limb.line(self, turn: F64 = 0.0, shift: Vector = Vector {}) -> Line {
  [at(0, 0), at(@length / 2, @length * @bend / 100), at(@length, 0)].map(point => {
    at(500, 400).plus(shift).plus(point.turned((F64(@heading) + turn).to_radians()))
  })
}

fn drawn(line: Line, is_backward: Bool) -> Stroke {
  stroke = through([(0, 0)]).along(line)
  if is_backward { backward(stroke) } else { stroke }
}

// Whether the bottom stroke is solid halfway through a span, and has its ends at the line's.
fn passes_through(earlier: [Stroke], later: [Stroke], line: Line) -> Bool {
  mark = Motion(Book([Drawing(earlier), Drawing(later)]), first_span).marks_on(7)[0].1
  ends = [mark.line[0], mark.line[mark.line.size - 1]]

  // Points are rounded, and a small swing goes along its chord.
  mark.opacity == 1.0
    and [line[0], line[line.size - 1]].all(
      due => ends.any(end => end.distance(due) < 2.0 + length_of(line) / 50.0)
    )
}

test "any limb swings through an arc about its hinge, whichever way it was drawn" (
  limb: Limb,
  turn: Degrees,
  is_backward: (Bool, Bool),
  has_torso: Bool,
) {
  rest: List<Stroke> = if has_torso {
    [through([(500, 400), (500, 600)], brush: :body)]
  } else {
    []
  }

  expect passes_through(
    [drawn(limb.line(), is_backward.0)] + rest,
    [drawn(limb.line(turn: F64(turn)), is_backward.1)] + rest,
    limb.line(turn: F64(turn) / 2.0),
  )
}

test "any limb that was only slid doesn't turn on the way" (
  limb: Limb,
  x: Shift,
  y: Shift,
  is_backward: (Bool, Bool),
) {
  expect passes_through(
    [drawn(limb.line(), is_backward.0)],
    [drawn(limb.line(shift: at(x, y)), is_backward.1)],
    limb.line(shift: at(x, y).times(0.5)),
  )
}

test "a stick that's slid by just its own length doesn't flip over" {
  (earlier, later) = (through([(500, 400), (594, 402)]), through([(688, 404), (594, 402)]))
  expect passes_through([earlier], [later], [at(547, 401), at(641, 403)])
}
