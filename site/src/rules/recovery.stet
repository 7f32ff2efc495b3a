// Works out bearings for a book that was saved without them, where its strokes' points show them.
import ./bearing { Bearing }
import ./drawing { Drawing, Origin }
import ./swing { overall_turn }
import ./vector { Line, Vector, center_of }

// Each swing rounds a stroke's points to the grid. Several may leave them this far out.
const rounding_slack = 3.0

// How each stroke lay in the last drawing that had it.
pub type Sightings { last: Map<Origin, (Line, Bearing)> }

pub fn Sightings.new() -> Sightings { Sightings { last: Map() } }

// Call this for each drawing in order. A stroke that may have been turned round since it was last
// seen starts again from this page.
pub fn Sightings.recover_bearings(edit self, edit drawing: Drawing, page: Int) {
  for id, origin in copy drawing.origins {
    line = drawing.strokes[id].line()
    bearing = match @last.get(origin) {
      some((was, same)) => if is_slid(was, line) or is_swung(was, line) {
        same
      } else {
        Bearing { baseline: page }
      }
      none => Bearing {}
    }

    drawing.put_bearing(id, bearing)
    @last[origin] = (line, bearing)
  }
}

fn is_slid(was: Line, now: Line) -> Bool {
  was.map(point => point.minus(was[0])) == now.map(point => point.minus(now[0]))
}

// A straight stroke fits its mirror image just as well, so only a bent one can show this.
fn is_swung(was: Line, now: Line) -> Bool {
  was.size == now.size
    and misfit(was, now) <= rounding_slack
    and misfit(was.map(point => Vector { ..point, x: -point.x }), now) > 2.0 * rounding_slack
}

// How far the worst point is from its place, when one line is turned to lie on the other.
fn misfit(was: Line, now: Line) -> F64 {
  (was_center, now_center, turn) = (center_of(was), center_of(now), overall_turn(was, now))
  var worst = 0.0
  for at, point in was {
    worst = max(worst, point.minus(was_center).turned(turn).distance(now[at].minus(now_center)))
  }

  worst
}
