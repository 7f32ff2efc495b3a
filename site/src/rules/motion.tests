import ./sketches { at, backward, pair, through }
import ./stroke { Stroke }
import ./vector { Vector }

const first_span = Span { from: 1, to: 13 }

type Length = Int where 50 <= it <= 400
type Bend = Int where -30 <= it <= 30
type Degrees = Int where -170 <= it <= 170
type Shift = Int where -300 <= it <= 300

// A limb from (500, 400), whose elbow is out of line by `bend` hundredths of its length.
data Limb { length: Length, bend: Bend, heading: Degrees }

fn Limb.line(self, turn: F64 = 0.0, shift: Vector = Vector {}) -> Line {
  [at(0, 0), at(@length / 2, @length * @bend / 100), at(@length, 0)].map(point => {
    at(500, 400).plus(shift).plus(point.turned((F64(@heading) + turn).to_radians()))
  })
}

fn drawn(line: Line, is_backward: Bool) -> Stroke {
  stroke = through([(0, 0)]).along(line)
  if is_backward { backward(stroke) } else { stroke }
}

// Whether the bottom stroke is solid halfway through a span, and has its ends at the line's.
fn passes_through(earlier: [Stroke], later: [Stroke], line: Line) -> Bool {
  mark = Motion(Book([Drawing(earlier), Drawing(later)]), first_span).marks_on(7)[0].1
  ends = [mark.line[0], mark.line[mark.line.size - 1]]

  // Points are rounded, and a small swing goes along its chord.
  mark.opacity == 1.0
    and [line[0], line[line.size - 1]].all(
      due => ends.any(end => end.distance(due) < 2.0 + length_of(line) / 50.0)
    )
}

test "any limb swings through an arc about its hinge, whichever way it was drawn" (
  limb: Limb,
  turn: Degrees,
  is_backward: (Bool, Bool),
  has_torso: Bool,
) {
  rest: List<Stroke> = if has_torso {
    [through([(500, 400), (500, 600)], brush: :body)]
  } else {
    []
  }

  expect passes_through(
    [drawn(limb.line(), is_backward.0)] + rest,
    [drawn(limb.line(turn: F64(turn)), is_backward.1)] + rest,
    limb.line(turn: F64(turn) / 2.0),
  )
}

test "any limb that was only slid doesn't turn on the way" (
  limb: Limb,
  x: Shift,
  y: Shift,
  is_backward: (Bool, Bool),
) {
  expect passes_through(
    [drawn(limb.line(), is_backward.0)],
    [drawn(limb.line(shift: at(x, y)), is_backward.1)],
    limb.line(shift: at(x, y).times(0.5)),
  )
}

test "a stick that's slid by just its own length doesn't flip over" {
  (earlier, later) = (through([(500, 400), (594, 402)]), through([(688, 404), (594, 402)]))
  expect passes_through([earlier], [later], [at(547, 401), at(641, 403)])
}

type SmallId = Int where 0 <= it <= 4

test "a fading stroke keeps its place in the pile" (choices: List<(SmallId, SmallId)>) {
  dots = Drawing(List.filled(5, through([(9, 9)])))
  var book = Book([dots, dots])
  for id in 0..5 { book.choose(first_span, Link { from: id }) }
  for choice in choices { book.choose(first_span, pair(choice.0, choice.1)) }
  motion = Motion(book, first_span)
  for page in 2..13 {
    pile = motion.marks_on(page).map(entry => entry.0)
    pairs = pile.filter(link => link.is_pair())
    pairs_cross =
      pairs.sorted_by(link => link.from else 0) != pairs.sorted_by(link => link.to else 0)
    for height, lower in pile {
      for upper in pile[height + 1..] {
        // If pairs trade places, they may have to pass over a fading stroke as well.
        if is_above(lower.from, upper.from) or is_above(lower.to, upper.to) {
          expect pairs_cross and upper.is_pair()
        }
      }
    }
  }
}

fn is_above(one: Int?, other: Int?) -> Bool {
  one is some(id) and other is some(rival) and id > rival
}
