// Statues of many builds make moves of each kind, and the pages between are compared with where
// plain geometry puts each stroke.
import random
import ./book { Book, Span }
import ./drawing { Drawing }
import ./motion { Motion }
import ./sketches { at, backward, through }
import ./stroke { Brush, Stroke }
import ./vector { Line, Vector, resample }

// A swing about a hinge, and then a slide.
data Move { hinge: Vector = Vector {}, degrees: Int = 0, slide: Vector = Vector {} }

fn Move.carry(self, spot: Vector, share: F64) -> Vector {
  swung = spot.minus(@hinge).turned(F64(@degrees).to_radians() * share)
  @hinge.plus(swung).plus(@slide.times(share))
}

// A stroke, and the moves that take it to its next pose: its own, and then those that carry it.
data Part { stroke: Stroke, moves: List<Move> }

fn Part.new(stroke: Stroke, moves: [Move] = []) -> Part { Part { stroke, moves } }

fn Part.line_at(self, share: F64) -> Line {
  var line = @stroke.line()
  for move in @moves { line = line.map(spot => move.carry(spot, share)) }
  line
}

fn stick(from: Vector, length: Int, heading: Int, brush: Brush = :limb) -> Stroke {
  to = from.plus(Vector.polar(F64(length), F64(heading).to_radians()))
  through([(0, 0)], brush: brush).along([from, to])
}

fn tip_of(stroke: Stroke) -> Vector { stroke.points[stroke.points.size - 1].vector() }

// The seed chooses the order that the strokes were drawn in, and which way each runs.
fn shuffled(take parts: List<Part>, seed: u64) -> List<Part> {
  var rng = random.new(seed)
  rng.shuffle(edit parts)
  for edit part in parts {
    if rng.below(2) == 0 { part.stroke = backward(part.stroke) }
  }

  parts
}

// Page 13 is traced from page 1, and posed.
fn motion_of(parts: [Part]) -> Motion {
  var book = Book([Drawing(parts.map(part => part.stroke))])
  var posed = book.drawing_or_blank(1)
  for id, part in parts { posed.reshape(id, part.stroke.along(part.line_at(1.0))) }
  book.put_drawing(13, posed)
  Motion(book, Span { from: 1, to: 13 })
}

// How far the worst end or middle of any stroke is from its place, on three of the pages between.
fn worst_miss(parts: [Part]) -> F64 {
  motion = motion_of(parts)
  var worst = 0.0
  for (page, share) in [(4, 0.15625), (7, 0.5), (10, 0.84375)] {
    for id, entry in motion.marks_on(page) {
      due = resample(parts[id].line_at(share), 2)
      for step, spot in resample(entry.1.line, 2) { worst = max(worst, spot.distance(due[step])) }
    }
  }

  worst
}

type Heading = Int where -180 <= it <= 180
type Turn = Int where -170 <= it <= 170
type Bend = Int where -80 <= it <= 80
type Percent = Int where 0 <= it <= 100
type Across = Int where 0 <= it <= 55
type Nudge = Int where -30 <= it <= 30
type Tremor = Int where -3 <= it <= 3

// A forearm starts out bent, and makes some or all of the upper arm's turn.
data Arm { across: Across, heading: Heading, turn: Turn, forearm: (Bend, Percent)? }

// `side` is -1 for the left arm, and 1 for the right.
fn Arm.parts(self, side: Int) -> List<Part> {
  shoulder = at(600 + side * @across, 295)
  raising = Move { hinge: shoulder, degrees: @turn }
  (bend, lag) = @forearm else return [Part(stick(shoulder, 160, @heading), moves: [raising])]
  upper = stick(shoulder, 100, @heading)
  flexing = Move { hinge: tip_of(upper), degrees: -@turn * lag / 100 }
  forearm = stick(tip_of(upper), 100, @heading + bend)
  [Part(upper, moves: [raising]), Part(forearm, moves: [flexing, raising])]
}

// A torso that's drawn again by hand is never quite where it was, which is its `tremor`.
test "on a still torso, each arm and the head move as they would alone" (
  arms: [Arm; 2],
  nod: (Nudge, Nudge),
  brush: Brush,
  tremor: (Tremor, Tremor),
  order: u64,
) {
  (nodding, trembling) =
    (Move { slide: at(nod.0, nod.1 / 2) }, Move { slide: at(tremor.0, tremor.1) })
  bust = [
    Part(through([(600, 290), (600, 430)], brush: brush), moves: [trembling]),
    Part(through([(600, 185)], brush: :body), moves: [nodding]),
    Part(through([(585, 200), (615, 200)], brush: :line), moves: [nodding]),
  ]

  expect worst_miss(shuffled(bust + arms[0].parts(-1) + arms[1].parts(1), order)) <= 5.0
}

type Near = Int where -150 <= it <= 150

// Any stroke near the shoulder, swung about its tip and slid.
data Clutter { ends: [(Near, Near); 2], brush: Brush, turn: Heading, slide: (Nudge, Nudge) }

fn Clutter.part(self) -> Part {
  stroke = through(@ends.map(((x, y)) => (600 + x, 295 + y)), brush: @brush)
  Part(stroke, moves: [
    Move { hinge: tip_of(stroke), degrees: @turn, slide: at(@slide.0, @slide.1) },
  ])
}

test "a limb on a still torso keeps the end that it's swung about still, whatever else moves" (
  arm: (Across, Heading, Heading),
  brushes: (Brush, Brush),
  is_backward: Bool,
  others: [List<Clutter>; 2],
) {
  shoulder = at(600 + arm.0, 295)
  limb = stick(shoulder, 160, arm.1, brush: brushes.0)
  own = [
    Part(if is_backward { backward(limb) } else { limb }, moves: [
      Move { hinge: shoulder, degrees: arm.2 },
    ]),
    Part(through([(600, 290), (600, 430)], brush: brushes.1)),
  ]

  (under, over) = (others[0].map(other => other.part()), others[1].map(other => other.part()))
  motion = motion_of(under + own + over)
  for page in 2..13 {
    line = motion.marks_on(page)[under.size].1.line
    expect line[if is_backward { line.size - 1 } else { 0 }].distance(shoulder) < 0.5
  }
}

const torso = through([(600, 290), (600, 430)], brush: :body)

test "arms whose hands meet in both drawings still swing their own ways" {
  arms = [(560, -150), (640, 150)].map(((x, degrees)) => {
    Part(through([(x, 295), (600, 445)]), moves: [Move { hinge: at(x, 295), degrees }])
  })

  expect worst_miss([Part(torso)] + arms) <= 1.0
}

test "a head that's lifted clear of its torso doesn't hang from an arm" {
  head = Part(through([(600, 185)], brush: :body), moves: [Move { slide: at(-20, -50) }])
  arm = Part(stick(at(560, 295), 160, -150), moves: [Move { hinge: at(560, 295), degrees: 100 }])
  expect worst_miss([Part(torso), head, arm]) <= 1.0
}

test "a head goes round with its neck, though it touches a still torso" {
  nodding = [Move { hinge: at(600, 290), degrees: 80 }]
  neck = Part(through([(600, 290), (600, 230)], brush: :slim), moves: nodding)
  expect worst_miss([Part(torso), neck, Part(through([(600, 185)], brush: :body), moves: nodding)])
    <= 1.0
}

test "a head goes with its torso as it bows in front of a still wall" {
  bowing = [Move { hinge: at(600, 430), degrees: 50 }]
  wall = Part(through([(400, 230), (1000, 230)], brush: :body))
  expect worst_miss([
    wall,
    Part(torso, moves: bowing),
    Part(through([(600, 185)], brush: :body), moves: bowing),
  ]) <= 1.0
}

test "an elbow stays joined as it swings across, with the hand on the hip" {
  upper =
    Part(through([(640, 295), (710, 365)]), moves: [Move { hinge: at(640, 295), degrees: 90 }])
  lower =
    Part(through([(640, 435), (710, 365)]), moves: [Move { hinge: at(640, 435), degrees: -90 }])
  lines = motion_of([Part(torso), upper, lower]).marks_on(7).map(entry => entry.1.line)
  expect lines[1][0].distance(at(640, 295)) < 0.01 and lines[2][0].distance(at(640, 435)) < 0.01
  expect lines[1][lines[1].size - 1].distance(lines[2][lines[2].size - 1]) < 0.01
}

type Stride = Int where -300 <= it <= 300
type Bow = Int where -120 <= it <= 120
type Rise = Int where -20 <= it <= 25
type Arms = missing | carried | dangling

// The legs start `hips` across and down from the end of the torso.
data Build { hips: (Across, Rise), arms: Arms, is_slight: Bool, has_floor: Bool }

// `upper` moves all but the legs.
fn Build.parts(self, upper: [Move], lower: [Move]) -> List<Part> {
  (brush, head) = if @is_slight { (Brush.limb, 225) } else { (Brush.body, 195) }
  var parts: List<Part> = [
    Part(through([(600, 300), (600, 470)], brush: brush), moves: upper),
    Part(through([(600, head)], brush: :body), moves: upper),
  ]

  for side in [-1, 1] {
    hip = (600 + side * @hips.0, 470 + @hips.1)
    parts.push(Part(through([hip, (hip.0 + side * 60, 680)]), moves: lower))
    arm = through([(600 + side * 35, 305), (600 + side * 110, 420)])
    dangling = Move { hinge: arm.points[0].vector(), degrees: -upper[0].degrees }
    match @arms {
      :missing => {}
      :carried => parts.push(Part(arm, moves: upper))
      :dangling => parts.push(Part(arm, moves: [dangling] + upper))
    }
  }

  if @has_floor {
    parts.push(Part(through([(50, 715), (1150, 715)], brush: :slim)))
  }

  parts
}

// README.md's limit: the step has brought a stroke above the hip, or one end of it, back to where
// it was, and so that counts as still.
fn is_back_in_place(part: Part) -> Bool {
  (before, after) = (part.line_at(0.0), part.line_at(1.0))
  shifts = [0, before.size - 1]
    .filter(end => before[end].y < 450.0)
    .map(end => before[end].distance(after[end]))
  shifts.any(shift => shift < 7.0) or shifts.count(shift => shift < 21.0) == 2
}

test "legs slide straight along while the torso bows about the hip, and takes the rest with it" (
  build: Build,
  stride: Stride,
  bow: Bow,
  order: u64,
) {
  step = Move { slide: at(stride, 0) }
  parts = build.parts([Move { hinge: at(600, 470), degrees: bow }, step], [step])
  if stride != 0 and parts.any(is_back_in_place) { return }
  expect worst_miss(shuffled(parts, order)) <= 5.0
}

test "a statue that steps, bows and swings both legs goes by its hip, and not by its head" {
  step = Move { slide: at(80, 0) }
  (bowing, striding) =
    (Move { hinge: at(600, 470), degrees: 70 }, Move { hinge: at(600, 470), degrees: -25 })
  build = Build { hips: (0, 0), arms: :missing, is_slight: false, has_floor: false }
  expect worst_miss(build.parts([bowing, step], [striding, step])) <= 1.0
}

test "a forearm that's kept level isn't taken for a leg, on a torso that steps or on none" {
  step = Move { slide: at(each(0, 80), 0) }
  arm = Arm { across: 40, heading: 90, turn: -60, forearm: (0, 100) }.parts(1)
  parts = if step.slide.x == 0.0 { arm } else { [Part(torso)] + arm }
  expect worst_miss(parts.map(part => Part(part.stroke, moves: part.moves + [step]))) <= 1.0
}

type Radius = Int where 60 <= it <= 150
type Sides = Int where 4 <= it <= 12
type Opening = Int where 0 <= it <= 60
type Inset = Int where -45 <= it <= 45

// An outline is begun at `start` degrees, and stops `opening` degrees short. Each dot is some
// hundredths of the radius from the middle.
data Head {
  radius: Radius,
  sides: Sides,
  start: Heading,
  opening: Opening,
  dots: [(Inset, Inset, Brush); 2],
}

fn Head.strokes(self) -> List<Stroke> {
  y = 400 - @radius
  corners = List.filled_by(@sides + 1, corner => {
    degrees = @start + min(corner * 360 / @sides, 360 - @opening)
    at(600, y).plus(Vector.polar(F64(@radius), F64(degrees).to_radians()))
  })

  mouth = through([(580, y + 20), (620, y + 20)], brush: :line)
  [through([(0, 0)], brush: :line).along(corners), mouth] + @dots.map(((across, down, brush)) => {
    through([(600 + across * @radius / 100, y + down * @radius / 100)], brush: brush)
  })
}

test "what's inside an outline keeps its place in it, however they're swung and slid together" (
  head: Head,
  tip: Turn,
  stride: Stride,
  has_body: Bool,
  order: u64,
) {
  var strokes = head.strokes()
  chin = strokes[0].points.max_by(point => point.y) else panic("an outline has corners")
  if has_body { strokes.push(through([(600, 700), (chin.x, chin.y)])) }

  tipping = Move { hinge: at(600, 700), degrees: tip, slide: at(stride, 0) }
  parts = shuffled(strokes.map(stroke => Part(stroke, moves: [tipping])), order)

  // The whole piece may take another way there, so long as every end takes the same one.
  var detours = List<Vector>()
  for id, entry in motion_of(parts).marks_on(7) {
    due = resample(parts[id].line_at(0.5), 1)
    for end, spot in resample(entry.1.line, 1) { detours.push(spot.minus(due[end])) }
  }

  expect detours.all(detour => detour.distance(detours[0]) <= 5.0)
}

test "a ball that's moved by itself inside a turning outline goes straight" {
  corners = [(400, 200), (800, 200), (800, 600), (400, 600), (400, 200)]
  box = Part(through(corners, brush: :line), moves: [Move { hinge: at(600, 400), degrees: 60 }])
  ball = Part(through([(520, 350)]), moves: [Move { slide: at(0, 120) }])
  expect motion_of([box, ball]).marks_on(7)[1].1.line[0].distance(at(520, 410)) < 0.01
}

test "a mouth goes with its outline, and not with a solid dot that's nearer to the neck" {
  head = Head {
    radius: 143,
    sides: 4,
    start: 104,
    opening: 28,
    dots: [(0, 0, :body), (0, 19, :body)],
  }

  tipping = Move { hinge: at(600, 700), degrees: 150 }
  strokes = head.strokes() + [through([(600, 700), (600, 365)])]
  expect worst_miss(strokes.map(stroke => Part(stroke, moves: [tipping]))) <= 2.0
}

test "a fork keeps its tips apart as it's swung" {
  fork = through([(555, 40), (555, 300), (645, 300), (645, 40)], brush: :slim)
  swinging = Move { hinge: at(600, 400), degrees: 150 }
  expect worst_miss([through([(600, 400), (600, 300)]), fork].map(stroke => Part(stroke, moves: [
    swinging,
  ]))) <= 2.0
}
