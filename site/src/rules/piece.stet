// A piece is the gathered strokes and the details drawn on them. It moves as one.
import ./drawing { Drawing, StrokeId }
import ./sight { has_ink_on_paper, stays_in_sight, way_into_sight }
import ./stroke { Coordinate, Point, Stroke, paper_width }
import ./vector { Vector, blend }

// Sliding one stroke back onto the paper may push another off, and then it can go on for ever.
const most_slides_back = 6

// This many halvings find where a piece has to stop, to well under a step of the grid.
const halvings = 16

pub fn piece_of(drawing: Drawing, gathered: Set<StrokeId>) -> List<StrokeId> {
  claim every id: StrokeId {
    result.has(id)
      == (drawing.strokes.has(id)
        and (gathered.has(id) or any host in gathered { is_detail(drawing, id, host) }))
  }

  drawing.strokes.keys().filter(id => {
    gathered.has(id) or gathered.any(host => is_detail(drawing, id, host))
  })
}

// Whether a stroke is thinner than its host, and lies wholly on top of it, like a face on a head.
pub fn is_detail(drawing: Drawing, id: StrokeId, host: StrokeId) -> Bool {
  detail = drawing.strokes.get(id) else return false
  under = drawing.strokes.get(host) else return false
  id > host
    and detail.brush.width < under.brush.width
    and detail.points.all(point => under.gap_to(point.vector()) <= 0.0)
}

pub type Turn = straight | swing(hinge: Vector, angle: F64) | mirror

pub fn Turn.carry(self, point: Vector) -> Vector {
  match self {
    :straight => point
    :swing(hinge, angle) => hinge.plus(point.minus(hinge).turned(angle))
    :mirror => Vector { ..point, x: -point.x }
  }
}

// This is far more than the grid is wide, so a move that's cut down to it still isn't allowed.
const most_steps = 1_000_000
type Steps = Int where -most_steps <= it <= most_steps

// A turn, and then a slide by whole steps of the grid.
data Move { turn: Turn, x: Steps, y: Steps }

fn Move.new(turn: Turn, slide: Vector) -> Move {
  Move { turn, x: whole(slide.x), y: whole(slide.y) }
}

fn whole(number: F64) -> Steps { number.round().to_int_clamped(-most_steps, most_steps) }

// It's none if the point would leave the grid, where holding it back would squash the piece.
fn Move.carry(self, point: Point) -> Point? {
  // Only a swing needs rounding. Whole numbers are quicker for the others, and plainly exact.
  (x, y): (Int, Int) = match @turn {
    :straight => (point.x, point.y)
    :mirror => (-point.x, point.y)
    :swing(_, _) => {
      swung = @turn.carry(point.vector())
      (whole(swung.x), whole(swung.y))
    }
  }

  Point { x: try Coordinate.of(x + @x), y: try Coordinate.of(y + @y) }
}

fn Move.carry_stroke(self, stroke: Stroke) -> Stroke? {
  claim if result is some(now) { @carries(stroke, now) }

  var now = stroke
  for at, point in stroke.points { now.points[at] = try @carry(point) }
  now
}

spec fn Move.carries(self, was: Stroke, now: Stroke) -> Bool {
  (now.brush, now.material, now.points.size) == (was.brush, was.material, was.points.size)
    and every at, point in was.points { @carry(point) == now.points[at] }
}

// Only these strokes' points differ. Every stroke has its id, its origin, its place in the pile and
// its ink.
pub spec fn is_posed(was: Drawing, now: Drawing, ids: [StrokeId]) -> Bool {
  now.strokes.keys() == was.strokes.keys()
    and identical(now.origins, was.origins)
    and every id, before in was.strokes {
      now.strokes.get(id) is some(after)
        and (after.brush, after.material) == (before.brush, before.material)
        and (ids.has(id) or after == before)
    }
}

// These strokes face the other way than they did, and no other's bearing has changed.
spec fn is_mirrored(was: Drawing, now: Drawing, ids: [StrokeId]) -> Bool {
  every id, _ in was.strokes {
    now.bearing(id) == if ids.has(id) { was.bearing(id).mirrored() } else { was.bearing(id) }
  }
}

// Each stroke that had ink on the paper still has some.
pub spec fn loses_none(was: Drawing, now: Drawing) -> Bool {
  every id, before in was.strokes {
    not has_ink_on_paper(before) or (now.strokes.get(id) is some(after) and has_ink_on_paper(after))
  }
}

// One move took every point of every stroke of the piece to where it is now.
spec fn is_carried(was: Drawing, now: Drawing, ids: [StrokeId], move: Move) -> Bool {
  every id, before in was.strokes {
    not ids.has(id) or (now.strokes.get(id) is some(after) and move.carries(before, after))
  }
}

pub spec fn moves_as_one(was: Drawing, now: Drawing, ids: [StrokeId]) -> Bool {
  any move: Move { is_carried(was, now, ids, move) }
}

// Any two points of the piece are exactly as far apart as they were.
pub spec fn keeps_distances(was: Drawing, now: Drawing, ids: [StrokeId]) -> Bool {
  every one, first in was.strokes {
    every other, second in was.strokes {
      if ids.has(one) and ids.has(other) {
        every i, from in first.points {
          every j, to in second.points {
            point_of(now, one, i) is some(start)
              and point_of(now, other, j) is some(end)
              and (start.x - end.x).abs() == (from.x - to.x).abs()
              and start.y - end.y == from.y - to.y
          }
        }
      }
    }
  }
}

spec fn point_of(drawing: Drawing, id: StrokeId, at: Int) -> Point? {
  (try drawing.strokes.get(id)).points.get(at)
}

// The drawing after a move, or none if that would squash the piece or lose one of its strokes.
fn moved(drawing: Drawing, ids: [StrokeId], move: Move) -> Drawing? {
  claim if result is some(now) { is_posed(drawing, now, ids) and loses_none(drawing, now) }
  claim if result is some(now) { is_carried(drawing, now, ids, move) }
  claim if result is some(now) and move.turn is not :swing(_, _) {
    keeps_distances(drawing, now, ids)
  }

  claim if result is some(now) {
    if move.turn is :mirror {
      is_mirrored(drawing, now, ids)
    } else {
      identical(now.bearings, drawing.bearings)
    }
  }

  var now = copy drawing
  for id in ids {
    was = drawing.strokes.get(id) else continue
    stroke = try move.carry_stroke(was)
    if not stays_in_sight(was, stroke) { return none }
    now.reshape(id, stroke)
    if move.turn is :mirror { now.put_bearing(id, drawing.bearing(id).mirrored()) }
  }

  now
}

// Turns and slides a piece. If that would lose a stroke, it slides back, or else stops short.
pub fn dragged(drawing: Drawing, ids: [StrokeId], turn: Turn, slide: Vector) -> Drawing {
  claim is_posed(drawing, result, ids) and loses_none(drawing, result)
  claim moves_as_one(drawing, result, ids)
  claim if turn is :straight { keeps_distances(drawing, result, ids) }
  claim turn is :mirror or identical(result.bearings, drawing.bearings)

  var move = Move(turn, slide)
  for _ in 0..=most_slides_back {
    if moved(drawing, ids, move) is some(now) { return now }
    back = way_back(drawing, ids, move) else break
    move = Move(turn, back.plus(Vector { x: F64(move.x), y: F64(move.y) }))
  }

  farthest_allowed(drawing, ids, share => Move(turn.times(share), slide.times(share)))
}

// Mirrors a piece about the line halfway between its leftmost and rightmost points.
pub fn turned_round(drawing: Drawing, ids: [StrokeId]) -> Drawing {
  claim is_posed(drawing, result, ids) and loses_none(drawing, result)
  claim keeps_distances(drawing, result, ids)
  claim is_mirrored(drawing, result, ids) or identical(result, drawing)

  points = ids.filter_map(id => drawing.strokes.get(id)).flat_map(stroke => stroke.points)
  left = points.min_by(point => point.x) else return drawing
  right = points.max_by(point => point.x) else return drawing
  both_sides = left.x + right.x
  if moved(drawing, ids, Move { turn: :mirror, x: both_sides, y: 0 }) is some(now) { return now }

  // Mirroring about the paper's own middle would lose no ink, so the piece slides that way.
  farthest_allowed(drawing, ids, share => {
    Move(:mirror, Vector { x: blend(F64(paper_width), F64(both_sides), share) })
  })
}

fn Turn.times(self, share: F64) -> Turn {
  if self is :swing(hinge, angle) { :swing(hinge, angle * share) } else { self }
}

// The slide that would bring back the stroke that a move takes farthest out of sight.
fn way_back(drawing: Drawing, ids: [StrokeId], move: Move) -> Vector? {
  ways = ids.filter_map(id => {
    was = try drawing.strokes.get(id)
    now = try move.carry_stroke(was)
    if stays_in_sight(was, now) { none } else { way_into_sight(now.line(), now.brush) }
  })

  ways.max_by(way => way.length())
}

// Looks between the shares 0 and 1 for the last move that's allowed. Failing that, nothing moves.
fn farthest_allowed(drawing: Drawing, ids: [StrokeId], move_at: fn(F64) -> Move) -> Drawing {
  claim moves_as_one(drawing, result, ids)

  var best = copy drawing, low = 0.0, high = 1.0

  // Staying put is a move too.
  prove is_carried(drawing, drawing, ids, Move { turn: :straight, x: 0, y: 0 })
  for _ in 0..halvings {
    // Each try starts from the drawing as it was, so rounding never adds up.
    invariant moves_as_one(drawing, best, ids)

    share = (low + high) / 2.0
    if moved(drawing, ids, move_at(share)) is some(now) {
      (best, low) = (now, share)
    } else {
      high = share
    }
  }

  best
}
