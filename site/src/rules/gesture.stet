// What one press of the pointer does to a drawing. A gesture changes nothing until it's applied, so
// one that's interrupted can simply be dropped.
import ./drawing { Drawing, StrokeId }
import ./grip { Grip }
import ./stroke { Point, Stroke }
import ./vector { Vector, resample }

// A quick swipe is checked this often along its way, so that it can't jump over a thin line.
const sweep_step = 20.0

pub type Effect =
  | draw(Stroke)
  | trace(guide: Drawing, ids: Set<StrokeId>)
  | pose(Grip)
  | erase(Set<StrokeId>)

pub type Gesture { before: Drawing, effect: Effect, spot: Vector }

pub fn Gesture.new(before: Drawing, effect: Effect, spot: Vector) -> Gesture {
  var gesture = Gesture { before, effect, spot }
  gesture.move_to(spot)
  gesture
}

pub fn Gesture.move_to(edit self, spot: Vector) {
  match edit @effect {
    :draw(stroke) => {
      point = Point.nearest(spot)
      if stroke.points.last() != point { stroke.points.push(point) }
    }
    :trace(guide, ids) => sweep(edit ids, guide, @spot, spot)
    :pose(_) => {}
    :erase(ids) => sweep(edit ids, @before, @spot, spot)
  }

  @spot = spot
}

// Gathers the strokes that are on top anywhere between two spots.
fn sweep(edit ids: Set<StrokeId>, drawing: Drawing, from: Vector, to: Vector) {
  steps = (from.distance(to) / sweep_step).ceil().to_int_clamped(1)
  for spot in resample([from, to], steps)[1..] {
    if drawing.stroke_at(spot) is some(id) { ids.add(id) }
  }
}

// The drawing as it would be if the pointer were lifted now.
pub fn Gesture.outcome(self) -> Drawing {
  var drawing = @before
  match @effect {
    :draw(stroke) => drawing.add(stroke)
    :trace(guide, ids) => drawing.trace(guide, ids)
    :pose(grip) => grip.pull(edit drawing, @spot)
    :erase(ids) => for id in ids { drawing.erase(id) }
  }

  drawing
}
