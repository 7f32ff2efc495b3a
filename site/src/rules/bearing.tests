// Whatever is done to a traced stroke, the pages between follow it from end to end.
import json
import ./book { Book, PageNumber, Span }
import ./drawing { Drawing }
import ./grip { Grip }
import ./motion { Motion }
import ./new_key { make_key }
import ./piece { dragged, turned_round }
import ./sketches { at, backward, hatted_statue, pair, through }
import ./stroke { Stroke }
import ./vector { Line, Vector, length_of, resample, unwind }

type Length = Int where 80 <= it <= 200
type Bend = Int where -30 <= it <= 30
type Degrees = Int where -180 <= it <= 180
type Shift = Int where -200 <= it <= 200
type Corner = Int where 0 <= it <= 3

// A limb whose elbow is out of line by `bend` hundredths of its length, or a closed square that's
// begun at one of its corners.
type Form = limb(bend: Bend) | square(first: Corner)
data Shape { form: Form, length: Length, heading: Degrees, is_backward: Bool }

fn Shape.stroke(self) -> Stroke {
  square = [at(0, 0), at(@length, 0), at(@length, @length), at(0, @length)]
  corners: Line = match @form {
    :limb(bend) => [at(0, 0), at(@length / 2, @length * bend / 100), at(@length, 0)]
    :square(first) => List.filled_by(5, step => square[(first + step) % 4])
  }

  line = corners.map(corner => at(600, 400).plus(corner.turned(F64(@heading).to_radians())))
  stroke = through([(0, 0)], brush: :slim).along(line)
  if @is_backward { backward(stroke) } else { stroke }
}

type Pose = slide(Shift, Shift) | swing(hinge: (Shift, Shift), angle: Degrees) | pull(Shift, Shift)

fn pose(edit book: Book, page: PageNumber, how: Pose) {
  var drawing = book.drawing_or_blank(page)
  match how {
    :slide(x, y) => drawing = dragged(drawing, [0], :straight, at(x, y))
    :swing((x, y), angle) => drawing =
      dragged(drawing, [0], :swing(at(600 + x, 400 + y), F64(angle).to_radians()), Vector {})
    :pull(x, y) => {
      grip = Grip.at(drawing, drawing.strokes[0].points[0].vector()) else panic("the end is there")
      grip.pull(edit drawing, at(600 + x, 400 + y))
    }
  }

  book.put_drawing(page, drawing)
}

fn trace(edit book: Book, from: PageNumber, onto: PageNumber) {
  var drawing = Drawing()
  drawing.trace(book.drawing_or_blank(from), Set.of([0]))
  book.put_drawing(onto, drawing)
}

fn opened(text: Str) -> Book { Book.from_copy(text) else panic("the book is sound") }
fn line_on(book: Book, page: PageNumber) -> Line { book.drawing_or_blank(page).strokes[0].line() }
fn line_shown(motion: Motion, page: PageNumber) -> Line { motion.marks_on(page)[0].1.line }

// From a line's start to its middle.
fn heading_of(line: Line) -> Vector { resample(line, 2)[1].minus(line[0]) }

fn turn_between(from: Line, to: Line) -> F64 {
  unwind(heading_of(to).angle() - heading_of(from).angle(), 0.0).to_degrees()
}

// Their ends, and the spots at each quarter of the way along, are in the same places and order.
fn runs_along(line: Line, due: Line) -> Bool {
  (spots, due_spots) = (resample(line, 4), resample(due, 4))
  [0, 1, 2, 3, 4].all(step => spots[step].distance(due_spots[step]) < 2.0 + length_of(due) / 50.0)
}

fn expect_own_ends(book: Book, span: Span) {
  motion = Motion(book, span)
  (from, to) = (line_on(book, span.from), line_on(book, span.to))
  expect runs_along(line_shown(motion, span.from), from)
    and runs_along(line_shown(motion, span.to), to)

  // At about a half turn, either way round will do.
  whole = turn_between(from, to)
  half = turn_between(from, line_shown(motion, (span.from + span.to) / 2))
  expect half.is_near(whole / 2.0, 5.0) or (whole.abs() > 170.0 and half.abs().is_near(90.0, 10.0))
}

// It moves exactly as it would if each drawing's stroke had been drawn afresh.
fn expect_guessed_ends(book: Book, span: Span) {
  var afresh = Book()
  for page in [span.from, span.to] {
    afresh.put_drawing(page, Drawing(book.drawing_or_blank(page).strokes.values()))
  }

  afresh.choose(span, pair(0, 0))
  page = (span.from + span.to) / 2
  expect Motion(book, span).marks_on(page) == Motion(afresh, span).marks_on(page)
}

type Slot = Int where 0 <= it <= 3

type Edit =
  | pose(Pose)
  | turn_round
  | trace
  | make_key
  | tear_out
  | move(Slot)
  | pair_by_hand
  | reload

test "a traced stroke keeps its ends and turns the shorter way, unless it faces the other way" (
  shape: Shape,
  first: Pose,
  edits: List<(Slot, Edit)>,
) {
  set_time_limit(120s)
  var book = Book([Drawing([shape.stroke()])])
  trace(edit book, 1, 37)
  pose(edit book, 37, first)
  expect_own_ends(book, Span { from: 1, to: 37 })

  var is_turned = Map.of([1, 37], page => (page, false))
  for (slot, change) in edits {
    page = 1 + slot * 12
    match (change, book.is_key(page), book.span_at(page)) {
      (:pose(how), true, _) => pose(edit book, page, how)
      (:turn_round, true, _) => {
        book.put_drawing(page, turned_round(book.drawing_or_blank(page), [0]))
        is_turned[page] = not is_turned[page]
      }
      (:trace, false, _) => {
        guide = book.key_before(page) else continue
        trace(edit book, guide, page)
        is_turned[page] = is_turned[guide]
      }
      (:make_key, false, some(span)) if is_turned[span.from] == is_turned[span.to] => {
        make_key(edit book, page)
        is_turned[page] = is_turned[span.from]
      }
      (:tear_out, true, _) => book.remove_key(page)
      (:move(to), true, _) => if book.move_key(page, 1 + to * 12) {
        is_turned[1 + to * 12] = is_turned[page]
      }
      (:pair_by_hand, _, some(span)) => book.choose(span, pair(0, 0))
      (:reload, _, _) => book = opened(json.encode(book))
      else => continue
    }

    for span in book.key_pages().filter_map(key => book.span_at(key)) {
      if is_turned[span.from] == is_turned[span.to] {
        expect_own_ends(book, span)
      } else {
        expect_guessed_ends(book, span)
      }
    }
  }
}

type Tip = Int where -175 <= it <= 175

test "a statue's limbs stay on it however far it's tipped, whichever way each was drawn" (
  is_backward: [Bool; 8],
  tip: Tip,
) {
  var strokes = hatted_statue
  for id, edit stroke in strokes {
    if is_backward[id] { stroke = backward(stroke) }
  }

  var book = Book([Drawing(strokes)]), traced = Drawing()
  (ids, hip) = (book.drawing_or_blank(1).strokes.keys(), at(600, 430))
  traced.trace(book.drawing_or_blank(1), Set.of(ids))
  book.put_drawing(13, dragged(traced, ids, :swing(hip, F64(tip).to_radians()), Vector {}))
  for id, entry in Motion(book, Span { from: 1, to: 13 }).marks_on(7) {
    due = strokes[id].line()
      .map(spot => hip.plus(spot.minus(hip).turned(F64(tip).to_radians() / 2.0)))

    // The brim leans with the rest, but takes a short cut round the head, which is only a dot.
    cut = if id == 2 { entry.1.line[0].minus(due[0]) } else { Vector {} }
    expect runs_along(entry.1.line, due.map(spot => spot.plus(cut)))
  }
}

// Where a spot goes when its stroke is slid or swung from one line to another.
fn carried(spot: Vector, from: Line, to: Line) -> Vector {
  to[0].plus(spot.minus(from[0]).turned(turn_between(from, to).to_radians()))
}

type Between = Int where 2 <= it <= 12

test "a made key goes on to the nearer drawing as it was going, however that's posed afterward" (
  earlier: Shape,
  later: Shape?,
  page: Between,
  how: Pose,
) {
  // The later stroke is another one, or else the same one turned round.
  var book = Book([Drawing([earlier.stroke()])])
  if later is some(shape) {
    book.put_drawing(13, Drawing([shape.stroke()]))
  } else {
    trace(edit book, 1, 13)
    book.put_drawing(13, turned_round(book.drawing_or_blank(13), [0]))
  }

  book.choose(Span { from: 1, to: 13 }, pair(0, 0))
  motion = Motion(book, Span { from: 1, to: 13 })
  make_key(edit book, page)
  (nearer, near_half, far_half) = if page < 7 {
    (1, Span { from: 1, to: page }, Span { from: page, to: 13 })
  } else {
    (13, Span { from: page, to: 13 }, Span { from: 1, to: page })
  }

  was = line_on(book, nearer)
  pose(edit book, nearer, how)
  due = line_shown(motion, nearer).map(spot => carried(spot, was, line_on(book, nearer)))
  expect runs_along(line_shown(Motion(book, near_half), nearer), due)
  expect_guessed_ends(book, far_half)
}

// The build before strokes had bearings wrote this. A level brim and a bent arm are traced and
// turned round on page 13, traced and tipped on page 25, and only traced on page 37.
const old_book = `{"keys":[[1,{"id":0,"drawing":{"strokes":[[0,{"points":[{"x":530,"y":135},{"x":670,"y":135}],"brush":"slim","material":"marble"}],[1,{"points":[{"x":635,"y":295},{"x":690,"y":365},{"x":680,"y":435}],"brush":"limb","material":"marble"}]],"next_id":2,"origins":[[0,0],[1,1]]},"by_hand":[]}],[13,{"id":1,"drawing":{"strokes":[[0,{"points":[{"x":690,"y":135},{"x":550,"y":135}],"brush":"slim","material":"marble"}],[1,{"points":[{"x":585,"y":295},{"x":530,"y":365},{"x":540,"y":435}],"brush":"limb","material":"marble"}]],"next_id":2,"origins":[[0,0],[1,1]]},"by_hand":[]}],[25,{"id":2,"drawing":{"strokes":[[0,{"points":[{"x":895,"y":520},{"x":895,"y":380}],"brush":"slim","material":"marble"}],[1,{"points":[{"x":735,"y":415},{"x":665,"y":360},{"x":595,"y":370}],"brush":"limb","material":"marble"}]],"next_id":2,"origins":[[0,0],[1,1]]},"by_hand":[]}],[37,{"id":3,"drawing":{"strokes":[[0,{"points":[{"x":895,"y":520},{"x":895,"y":380}],"brush":"slim","material":"marble"}],[1,{"points":[{"x":735,"y":415},{"x":665,"y":360},{"x":595,"y":370}],"brush":"limb","material":"marble"}]],"next_id":2,"origins":[[0,0],[1,1]]},"by_hand":[]}]],"next_id":4}`

test "an old book's brim doesn't start to spin, and what's traced from it now keeps its ends" {
  var book = opened(old_book)
  expect runs_along(line_shown(Motion(book, Span { from: 1, to: 13 }), 7), [
    at(540, 135), at(680, 135),
  ])
  trace(edit book, 37, 49)
  pose(edit book, 49, :swing((0, 0), 150))
  expect_own_ends(book, Span { from: 37, to: 49 })
  expect opened(json.encode(book)) == book
}

test "in an old book, a bent arm that was tipped is mended, and a brim that was only traced can be" {
  var book = opened(old_book)
  arm = Motion(book, Span { from: 13, to: 25 }).marks_on(25)[1].1.line
  expect runs_along(arm, book.drawing_or_blank(25).strokes[1].line())
  pose(edit book, 37, :swing((0, 0), 150))
  expect_own_ends(book, Span { from: 25, to: 37 })
}

fn reopened_as_old(book: Book) -> Book {
  opened(json.encode(book).replace(`"bearings"`, `"unread"`).replace(`"has_bearings"`, `"unread"`))
}

test "an old book's stroke keeps its ends where its points show them, and else moves as it did" (
  shape: Shape,
  poses: List<Pose>,
  is_turned: Bool,
) {
  var book = Book([Drawing([shape.stroke()])])
  trace(edit book, 1, 13)
  if is_turned {
    book.put_drawing(13, turned_round(book.drawing_or_blank(13), [0]))
  }

  for how in poses[..min(poses.size, 3)] { pose(edit book, 13, how) }

  (span, from, to) = (Span { from: 1, to: 13 }, line_on(book, 1), line_on(book, 13))
  is_slid = from.map(spot => spot.minus(from[0]).plus(to[0])) == to
  match shape.form {
    _ if is_slid => expect_own_ends(reopened_as_old(book), span)
    _ if is_turned => expect_guessed_ends(reopened_as_old(book), span)
    :limb(0) => expect_guessed_ends(reopened_as_old(book), span)
    :limb(bend) if bend.abs() < 10 => {}  // So slight a bend may or may not show.
    else => expect_own_ends(reopened_as_old(book), span)
  }
}

test "an old book's made key between limbs that were drawn opposite ways sets neither spinning" {
  limbs = [through([(300, 400), (500, 400)]), through([(300, 200), (300, 400)])]
  var book = Book(limbs.map(limb => Drawing([limb])))
  make_key(edit book, 10)
  motion = Motion(reopened_as_old(book), Span { from: 10, to: 13 })
  for page in [11, 12] {
    expect line_shown(motion, page)[0].distance(at(300, 400)) < 1.0
  }
}
