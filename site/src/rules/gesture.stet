// What one press of the pointer does to a drawing. A gesture changes nothing until it's applied, so
// one that's interrupted can simply be dropped.
import ./drawing { Drawing, StrokeId }
import ./grip { Grip }
import ./lasso { enclosed }
import ./stroke { Point, Points, Stroke }
import ./vector { Vector, resample }

// A quick swipe is checked this often along its way, so that it can't jump over a thin line. One
// that lies on another stroke can be picked only in a band 16 wide.
const sweep_step = 12.0

pub type Effect =
  | draw(Stroke)
  | trace(guide: Drawing, ids: Set<StrokeId>)
  | pose(Grip)
  | gather(lasso: Points)
  | erase(Set<StrokeId>)

// It's a tap until the pointer has strayed from its start by more than `wobble`.
pub type Gesture {
  before: Drawing,
  pub readonly effect: Effect,
  start: Vector,
  spot: Vector,
  wobble: F64,
  is_tap: Bool = true,
}
  claim every method {
    identical((@before, @start, @wobble), (old @before, old @start, old @wobble))
  }

pub fn Gesture.new(before: Drawing, effect: Effect, spot: Vector, wobble: F64 = 0.0) -> Gesture {
  claim identical((result.before, result.start, result.wobble), (before, spot, wobble))

  var gesture = Gesture { before, effect, start: spot, spot, wobble }
  gesture.move_to(spot)
  gesture
}

pub fn Gesture.move_to(edit self, spot: Vector) {
  claim @is_tap == (old @is_tap and not (spot.distance(@start) > @wobble))

  // A stroke that's being drawn keeps all that it has, and ends where the pointer is.
  claim if old @effect is :draw(was) {
    @effect is :draw(now)
      and (now.brush, now.material) == (was.brush, was.material)
      and now.points.last() == Point.nearest(spot)
      and (now.points == was.points or now.points == was.points + [Point.nearest(spot)])
  }

  match edit @effect {
    :draw(stroke) => {
      point = Point.nearest(spot)
      if stroke.points.last() != point { stroke.points.push(point) }
    }
    :trace(guide, ids) => sweep(edit ids, guide, @spot, spot)
    :pose(_) => {}
    :gather(lasso) => lasso.push(Point.nearest(spot))
    :erase(ids) => sweep(edit ids, @before, @spot, spot)
  }

  @spot = spot
  if spot.distance(@start) > @wobble { @is_tap = false }
}

// Collects the strokes that are on top anywhere between two spots.
fn sweep(edit ids: Set<StrokeId>, drawing: Drawing, from: Vector, to: Vector) {
  steps = (from.distance(to) / sweep_step).ceil().to_int_clamped(1)
  for spot in resample([from, to], steps)[1..] {
    if drawing.stroke_at(spot) is some(id) { ids.add(id) }
  }
}

// A tap's wobble is swept too, but only counts if the press goes on to be a drag.
fn Gesture.taken(self, drawing: Drawing, swept: Set<StrokeId>) -> Set<StrokeId> {
  claim if @is_tap { result.size <= 1 }
  claim every id: StrokeId {
    result.has(id) == if @is_tap { drawing.stroke_at(@start) == id } else { swept.has(id) }
  }

  if not @is_tap { return swept }
  var tapped = Set<StrokeId>()
  if drawing.stroke_at(@start) is some(id) { tapped.add(id) }
  tapped
}

// The drawing as it would be if the pointer were lifted now.
pub fn Gesture.outcome(self) -> Drawing {
  // A stroke that isn't posed or erased keeps its points and its id, and so its pairings.
  claim every id, stroke in @before.strokes {
    result.strokes.get(id) == stroke
      or (@effect is :pose(grip) and grip.ids.has(id) and not @is_tap)
      or (@effect is :erase(ids) and @taken(@before, ids).has(id))
  }

  // A stroke that isn't erased stays the same stroke.
  claim every id, origin in @before.origins {
    result.origins.get(id) == origin or not result.strokes.has(id)
  }

  // No gesture changes which of a stroke's ends is which.
  claim every id, _ in @before.strokes {
    result.bearing(id) == @before.bearing(id) or not result.strokes.has(id)
  }

  // The pile keeps its order, and new strokes go on top.
  claim match @effect {
    :draw(stroke) => result.strokes.values() == @before.strokes.values() + [stroke]
    :trace(_, _) => result.strokes.values().starts_with(@before.strokes.values())
    :pose(_) | :gather(_) => result.strokes.keys() == @before.strokes.keys()
    :erase(ids) => result.strokes.keys()
      == @before.strokes.keys().filter(id => not @taken(@before, ids).keys().has(id))
  }

  // A tap erases or traces one stroke at most, and only the one that it landed on.
  claim if @is_tap { (result.strokes.size - @before.strokes.size).abs() <= 1 }
  claim if @is_tap and @effect is :erase(_) {
    every id, _ in @before.strokes { result.strokes.has(id) == (@before.stroke_at(@start) != id) }
  }

  claim if @is_tap and @effect is :trace(guide, _) {
    every own, stroke in result.strokes {
      @before.strokes.has(own)
        or (guide.stroke_at(@start) is some(id) and guide.strokes.get(id) == stroke)
    }
  }

  var drawing = @before
  match @effect {
    :draw(stroke) => drawing.add(stroke)
    :trace(guide, ids) => drawing.trace(guide, @taken(guide, ids))
    :pose(grip) => if not @is_tap { grip.pull(edit drawing, @spot) }
    :gather(_) => {}
    :erase(ids) => erase_all(edit drawing, @taken(@before, ids).keys())
  }

  drawing
}

// The strokes that would be gathered if the pointer were lifted now, given those that are.
pub fn Gesture.gathers(self, gathered: Set<StrokeId>) -> Set<StrokeId> {
  claim every id: StrokeId {
    result.has(id) == match @effect {
      :gather(lasso) => not @is_tap and enclosed(@before, lasso).has(id)
      :pose(grip) if @is_tap and id == grip.id => not gathered.has(id)
      else => gathered.has(id)
    }
  }

  var ids = gathered
  match @effect {
    :gather(lasso) => ids = if @is_tap { Set() } else { enclosed(@before, lasso) }
    :pose(grip) if @is_tap => if not ids.swap_remove(grip.id) { ids.add(grip.id) }
    else => {}
  }

  ids
}

fn erase_all(edit drawing: Drawing, ids: [StrokeId]) {
  claim drawing.strokes.keys() == old drawing.strokes.keys().filter(id => not ids.has(id))
  claim drawing.strokes.size >= old drawing.strokes.size - ids.size
  claim every id, stroke in old drawing.strokes { ids.has(id) or drawing.strokes.get(id) == stroke }
  claim every id, _ in drawing.strokes { drawing.origins.get(id) == old drawing.origins.get(id) }
  claim every id, _ in drawing.strokes { drawing.bearing(id) == old drawing.bearing(id) }

  spec pile = drawing.strokes.keys()
  for at, id in ids {
    invariant drawing.strokes.keys() == pile.filter(other => not ids[..at].has(other))
    invariant drawing.strokes.size >= pile.size - at

    drawing.erase(id)
    proof erase_one_more(pile, ids, at)
  }
}

proof fn erase_one_more(pile: [StrokeId], ids: [StrokeId], at: Int) {
  require 0 <= at < ids.size
  claim pile.filter(id => not ids[..at].has(id)).filter(id => id != ids[at])
    == pile.filter(id => not ids[..at + 1].has(id))

  if pile.size > 0 { erase_one_more(pile[..pile.size - 1], ids, at) }
}
