// A stroke that's being posed. Held near an end, it swings about the other end. Held anywhere
// else, it slides.
import ./drawing { Drawing, StrokeId }
import ./stroke { Brush, Stroke, paper_height, paper_width }
import ./vector { Line, Vector, length_of, resample }

// This much of a held stroke's ink stays on the paper, so that it can't be lost off the edge.
const least_in_sight = 3.0

// `ids` are the held stroke and those that are drawn on it, such as the face on a head.
pub type Grip { pub readonly ids: List<StrokeId>, held: Stroke, start: Vector, hinge: Vector? }

// The stroke that's under the pointer.
pub fn Grip.id(self) -> StrokeId { @ids[0] }

pub fn Grip.at(drawing: Drawing, spot: Vector) -> Grip? {
  id = try drawing.stroke_at(spot)
  held = try drawing.strokes.get(id)
  var ids: List<StrokeId> = [id]
  for other, stroke in drawing.strokes {
    if other > id and lies_on(stroke, held) { ids.push(other) }
  }

  Grip { ids, held, start: spot, hinge: hinge_of(held, spot) }
}

fn lies_on(detail: Stroke, held: Stroke) -> Bool {
  detail.brush.width < held.brush.width and detail.line().all(point => held.gap_to(point) <= 0.0)
}

fn hinge_of(stroke: Stroke, spot: Vector) -> Vector? {
  line = stroke.line()
  ends = [line[0], line[line.size - 1]].sorted_by(end => end.distance(spot))
  reach = ends[0].distance(ends[1])
  is_at_tip = ends[0].distance(spot) * 2.0 < ends[1].distance(spot)
  if reach > stroke.brush.width / 2.0 + 20.0 and is_at_tip { ends[1] } else { none }
}

pub fn Grip.pull(self, edit drawing: Drawing, spot: Vector) {
  // Every stroke keeps its id, its place in the pile and its ink, and only those held move.
  claim drawing.strokes.keys() == old drawing.strokes.keys()
  claim every id, was in old drawing.strokes {
    drawing.strokes.get(id) is some(now)
      and (now.brush, now.material) == (was.brush, was.material)
      and (@ids.has(id) or now == was)
  }

  target = on_paper(spot)
  back = way_into_sight(@held.line().map(point => @carry(point, target)), @held.brush)
  for id in @ids {
    stroke = drawing.strokes.get(id) else continue
    posed = stroke.along(stroke.line().map(point => @carry(point, target).plus(back)))
    drawing.reshape(id, posed)
  }
}

fn Grip.carry(self, point: Vector, target: Vector) -> Vector {
  hinge = @hinge else return point.plus(target.minus(@start))
  turn = target.minus(hinge).angle() - @start.minus(hinge).angle()
  hinge.plus(point.minus(hinge).turned(turn))
}

fn on_paper(spot: Vector) -> Vector {
  Vector { x: spot.x.clamp(0.0, F64(paper_width)), y: spot.y.clamp(0.0, F64(paper_height)) }
}

// The shortest slide that leaves some of a stroke's ink on the paper.
fn way_into_sight(line: Line, brush: Brush) -> Vector {
  points = resample(line, length_of(line).ceil().to_int_clamped(1))
  ways = points.map(point => on_paper(point).minus(point))
  way = ways.min_by(one => one.length()) else panic("a line has a point")
  Vector.polar(max(way.length() - brush.width / 2.0 + least_in_sight, 0.0), way.angle())
}
