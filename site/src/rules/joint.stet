// The rule "Joints" in README.md: where one stroke could hang from another, and how firmly.
import ./lasso { is_inside }
import ./profile { profile_steps }
import ./stroke { Point, Points }
import ./swing { Swing }
import ./vector { Vector }

part outline

// The widest gap between two strokes' ink that still counts as a joint.
const widest_joint = 45.0

// A stroke that was carried may slip by a third of the way that it moved, and rounding to the grid
// may leave it a little farther out.
const travel_per_slip = 3.0
const rounding_slack = 3.0

// A joint's looseness is its slip, and a tenth of the way across it. It's the slip that shows on
// the pages between, so that counts for far more.
const gap_per_looseness = 10.0

// A joint is firm if it's less loose than this. A long move is drawn less exactly, so the limit
// grows to a quarter of the way that the stroke drifted.
const least_firm_limit = 20.0
const drift_per_firm_limit = 4.0

// The point `step` of a limb hangs from the point `host_step` of its host.
pub data Joint { step: Int, host_step: Int, looseness: F64 = 0.0 }

// The way across it from the host, in each drawing.
pub fn Joint.gaps(self, limb: Swing, host: Swing) -> (Vector, Vector) {
  (limb.from[@step].minus(host.from[@host_step]), limb.to[@step].minus(host.to[@host_step]))
}

// How far the limb's point ends up from where the host would have carried it.
fn Joint.slip(self, limb: Swing, host: Swing) -> F64 {
  (before, after) = @gaps(limb, host)
  before.turned(host.turn).distance(after)
}

// Whether the host accounts for most of the way that the limb's point went.
pub fn Joint.has_carried(self, limb: Swing, host: Swing) -> Bool {
  @slip(limb, host) < limb.shift_of(@step).length() / travel_per_slip + rounding_slack
}

// Any joint of this stroke's that's less loose is a firm one.
pub fn firm_limit(swing: Swing) -> F64 {
  max(least_firm_limit, swing.drift() / drift_per_firm_limit)
}

// Two strokes touch if their middles come nearer than this.
pub fn reach_between(one: Swing, other: Swing) -> F64 {
  (one.width + other.width) / 2.0 + widest_joint
}

pub fn joint_between(limb: Swing, host: Swing) -> Joint? {
  if is_drawn_in(limb, host) or is_drawn_in(host, limb) { return outline_joint(limb, host) }
  touching_joint(limb, host)
}

// Looks where an end of either stroke is near the same part of the other in both drawings.
fn touching_joint(limb: Swing, host: Swing) -> Joint? {
  reach = reach_between(limb, host)
  if limb.from[0].distance(host.from[0]) > limb.length + host.length + reach { return none }
  var best: Joint? = none, least = F64.infinity()
  for end in [0, profile_steps] {
    for along in 0..=profile_steps {
      for ends in [(end, along), (along, end)] {
        step = ends.0 * (limb.from.size - 1) / profile_steps
        host_step = ends.1 * (host.from.size - 1) / profile_steps
        before = limb.from[step].distance(host.from[host_step])
        distance = max(before, limb.to[step].distance(host.to[host_step]))
        if distance >= reach or distance / gap_per_looseness >= least { continue }
        looseness = distance / gap_per_looseness + Joint { step, host_step }.slip(limb, host)
        if looseness < least {
          (best, least) = (Joint { step, host_step, looseness }, looseness)
        }
      }
    }
  }

  best
}
