// Where one stroke could hang from another, and how firmly.
import ./outline { outline_steps }
import ./swing { Swing, planted_slack }
import ./vector { Vector }

// The widest gap between two strokes' ink that still counts as a joint.
pub const widest_joint = 45.0

// Rounding to the grid may leave a joint this far out.
const rounding_slack = 3.0

// The point `step` of a limb hangs from the point `host_step` of its host.
pub data Joint { step: Int, host_step: Int, looseness: F64 = 0.0 }

// The way across it from the host, in each drawing.
pub fn Joint.gaps(self, limb: Swing, host: Swing) -> (Vector, Vector) {
  (limb.from[@step].minus(host.from[@host_step]), limb.to[@step].minus(host.to[@host_step]))
}

// How far the limb's point ends up from where the host would have carried it.
fn Joint.slip(self, limb: Swing, host: Swing) -> F64 {
  (before, after) = @gaps(limb, host)
  before.turned(host.turn).distance(after)
}

// Whether the host accounts for most of the way that the limb's point went.
pub fn Joint.has_carried(self, limb: Swing, host: Swing) -> Bool {
  @slip(limb, host) < limb.shift_of(@step).length() / 3.0 + rounding_slack
}

// Any joint of this stroke's that's less loose is a firm one. A long move is drawn less exactly.
pub fn firm_limit(swing: Swing) -> F64 { max(planted_slack, swing.drift() / 4.0) }

// Two strokes touch if their middles come nearer than this.
pub fn reach_between(one: Swing, other: Swing) -> F64 { (one.width + other.width) / 2.0 + widest_joint }

// Looks where an end of either stroke is near the same part of the other in both drawings. A joint
// is as loose as its slip and the bare paper in it, and of two that are alike the shorter is firmer.
pub fn joint_between(limb: Swing, host: Swing) -> Joint? {
  reach = reach_between(limb, host)
  if limb.from[0].distance(host.from[0]) > limb.length + host.length + reach { return none }
  var best: Joint? = none, least = F64.infinity()
  for end in [0, outline_steps] {
    for along in 0..=outline_steps {
      for ends in [(end, along), (along, end)] {
        step = ends.0 * (limb.from.size - 1) / outline_steps
        host_step = ends.1 * (host.from.size - 1) / outline_steps
        before = limb.from[step].distance(host.from[host_step])
        distance = max(before, limb.to[step].distance(host.to[host_step]))
        bare_paper = max(distance - (limb.width + host.width) / 2.0, 0.0)
        slack = bare_paper + distance / 20.0
        if distance >= reach or slack >= least { continue }
        looseness = slack + Joint { step, host_step }.slip(limb, host)
        if looseness < least { (best, least) = (Joint { step, host_step, looseness }, looseness) }
      }
    }
  }

  best
}
