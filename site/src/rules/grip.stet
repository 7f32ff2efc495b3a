// A stroke that's being posed. Gripped near an end, it swings about the other end. Gripped anywhere
// else, it slides.
import ./drawing { Drawing, StrokeId }
import ./piece { Turn, dragged, is_posed, keeps_distances, loses_none, moves_as_one, piece_of }
import ./sight { on_paper, way_into_sight }
import ./stroke { Stroke }
import ./vector { Vector, unwind }

// `ids` are all that goes with the gripped stroke: the piece if it's part of that, or else itself
// and the details that are drawn on it.
pub type Grip {
  pub readonly id: StrokeId,
  pub readonly ids: List<StrokeId>,
  is_piece: Bool,
  gripped: Stroke,
  start: Vector,
  hinge: Vector?,
}

pub fn Grip.at(drawing: Drawing, spot: Vector, gathered: Set<StrokeId> = Set()) -> Grip? {
  // Gripping any stroke of the piece grips all of it, and nothing else.
  claim if result is some(grip) and piece_of(drawing, gathered).has(grip.id) {
    grip.is_piece and grip.ids == piece_of(drawing, gathered)
  }

  id = try drawing.stroke_at(spot)
  gripped = try drawing.strokes.get(id)
  piece = piece_of(drawing, gathered)
  is_piece = piece.has(id)
  ids = if is_piece { piece } else { piece_of(drawing, Set.of([id])) }
  Grip { id, ids, is_piece, gripped, start: spot, hinge: hinge_of(gripped, spot) }
}

fn hinge_of(stroke: Stroke, spot: Vector) -> Vector? {
  line = stroke.line()
  ends = [line[0], line[line.size - 1]].sorted_by(end => end.distance(spot))
  reach = ends[0].distance(ends[1])
  is_at_tip = ends[0].distance(spot) * 2.0 < ends[1].distance(spot)
  if reach > stroke.brush.width / 2.0 + 20.0 and is_at_tip { ends[1] } else { none }
}

// A piece and a lone stroke are given the same turn and the same slide. They differ at the paper's
// edge:
// - A piece slides back or stops short until each of its strokes is in sight. So a gathered head
//   goes only as far as its eye can.
// - A lone stroke slides back until it's in sight itself. Its details may be left off the paper.
// A piece also slides by whole steps of the grid, and stops at the grid's end, to keep its shape.
// Each of a lone stroke's points just goes to the nearest one on the grid.
pub fn Grip.pull(self, edit drawing: Drawing, spot: Vector) {
  claim is_posed(old drawing, drawing, @ids) and identical(drawing.bearings, old drawing.bearings)

  // A piece moves as one, and only a swing can change its shape, by rounding to the grid.
  claim if @is_piece {
    moves_as_one(old drawing, drawing, @ids)
      and loses_none(old drawing, drawing)
      and (@hinge is not none or keeps_distances(old drawing, drawing, @ids))
  }

  (turn, slide) = @drag_to(on_paper(spot))
  if @is_piece {
    drawing = dragged(drawing, @ids, turn, slide)
  } else {
    @drag_alone(edit drawing, turn, slide)
  }
}

// The turn and the slide that take the grip to a target.
fn Grip.drag_to(self, target: Vector) -> (Turn, Vector) {
  hinge = @hinge else return (:straight, target.minus(@start))
  (:swing(hinge, @angle_to(target, hinge)), Vector {})
}

fn Grip.drag_alone(self, edit drawing: Drawing, turn: Turn, slide: Vector) {
  line = @gripped.line().map(point => turn.carry(point).plus(slide))
  back = way_into_sight(line, @gripped.brush)
  for id in @ids {
    stroke = drawing.strokes.get(id) else continue
    posed = stroke.along(stroke.line().map(point => turn.carry(point).plus(slide).plus(back)))
    drawing.reshape(id, posed)
  }
}

// This goes the shorter way round, which matters to a piece that has to stop short.
fn Grip.angle_to(self, target: Vector, hinge: Vector) -> F64 {
  unwind(target.minus(hinge).angle() - @start.minus(hinge).angle(), 0.0)
}
