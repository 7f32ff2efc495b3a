// Where one stroke could hang from another, and how firmly.
import ./lasso { is_inside }
import ./profile { profile_steps }
import ./stroke { Point, Points }
import ./swing { Swing, planted_slack }
import ./vector { Vector }

// The widest gap between two strokes' ink that still counts as a joint.
pub const widest_joint = 45.0

// Rounding to the grid may leave a joint this far out.
const rounding_slack = 3.0

// The point `step` of a limb hangs from the point `host_step` of its host.
pub data Joint { step: Int, host_step: Int, looseness: F64 = 0.0 }

const start_to_start = Joint { step: 0, host_step: 0 }

// The way across it from the host, in each drawing.
pub fn Joint.gaps(self, limb: Swing, host: Swing) -> (Vector, Vector) {
  (limb.from[@step].minus(host.from[@host_step]), limb.to[@step].minus(host.to[@host_step]))
}

// How far the limb's point ends up from where the host would have carried it.
fn Joint.slip(self, limb: Swing, host: Swing) -> F64 {
  (before, after) = @gaps(limb, host)
  before.turned(host.turn).distance(after)
}

// Whether the host accounts for most of the way that the limb's point went.
pub fn Joint.has_carried(self, limb: Swing, host: Swing) -> Bool {
  @slip(limb, host) < limb.shift_of(@step).length() / 3.0 + rounding_slack
}

// Any joint of this stroke's that's less loose is a firm one. A long move is drawn less exactly.
pub fn firm_limit(swing: Swing) -> F64 { max(planted_slack, swing.drift() / 4.0) }

// Two strokes touch if their middles come nearer than this.
pub fn reach_between(one: Swing, other: Swing) -> F64 {
  (one.width + other.width) / 2.0 + widest_joint
}

// What's drawn inside an outline is joined to it, however far it is from the ink.
pub fn joint_between(limb: Swing, host: Swing) -> Joint? {
  if not is_drawn_in(limb, host) and not is_drawn_in(host, limb) {
    return touching_joint(limb, host)
  }

  Joint { ..start_to_start, looseness: start_to_start.slip(limb, host) }
}

// Whether a stroke's ends are inside an outline that's closed or nearly so, and it went with that.
fn is_drawn_in(detail: Swing, outline: Swing) -> Bool {
  (start, end) = (outline.from[0], outline.from[outline.from.size - 1])
  tips = [detail.from[0], detail.from[detail.from.size - 1]]
  if start.distance(end) >= outline.length / 4.0 { return false }
  if tips.any(tip => tip.distance(start) > outline.length) { return false }
  if start_to_start.slip(detail, outline) >= firm_limit(detail) { return false }
  border: Points = outline.from.map(Point.nearest)
  tips.all(tip => is_inside(Point.nearest(tip), border))
}

// Looks where an end of either stroke is near the same part of the other in both drawings. It's a
// joint's slip that shows on the pages between, so that counts for far more than its width.
fn touching_joint(limb: Swing, host: Swing) -> Joint? {
  reach = reach_between(limb, host)
  if limb.from[0].distance(host.from[0]) > limb.length + host.length + reach { return none }
  var best: Joint? = none, least = F64.infinity()
  for end in [0, profile_steps] {
    for along in 0..=profile_steps {
      for ends in [(end, along), (along, end)] {
        step = ends.0 * (limb.from.size - 1) / profile_steps
        host_step = ends.1 * (host.from.size - 1) / profile_steps
        before = limb.from[step].distance(host.from[host_step])
        distance = max(before, limb.to[step].distance(host.to[host_step]))
        if distance >= reach or distance / 10.0 >= least { continue }
        looseness = distance / 10.0 + Joint { step, host_step }.slip(limb, host)
        if looseness < least {
          (best, least) = (Joint { step, host_step, looseness }, looseness)
        }
      }
    }
  }

  best
}
