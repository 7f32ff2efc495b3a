// What keeps a moving stroke on its own course, so that it isn't dragged by one that it touches.
import ./joint { Joint, firm_limit, joint_between, reach_between }
import ./stride { figures_in, stride_of }
import ./swing { Swing }
import ./vector { Vector }

// An end that moves less than this stays put, even with nothing to rest on.
const pin_slack = 6.0

// Two sockets that are nearer together than this are on the same part of a torso.
const shared_socket_gap = 45.0

// Two strokes were slid just as far if their slides differ by less than this.
const stride_slack = 20.0

// A dot rides on a stroke if its joint to that is firmer by this much than the other way round.
const riding_margin = 20.0

// These go from the best trunk to the worst.
pub type Support =
  // It stands still, is one of a pair of arms, or slides along as its figure steps.
  | fixed
  // It swings from a still stroke.
  | socketed
  // One of its ends stays put.
  | pinned
  // It touches a still stroke, or is planted.
  | resting
  | free
  // It's a dot that another stroke swung round.
  | riding

// A joint has to be less loose than this for the stroke to hang by it.
pub fn Support.looseness(self, swing: Swing) -> F64 {
  match self {
    :fixed => -F64.infinity()
    :socketed | :pinned | :resting => firm_limit(swing)
    :free | :riding => F64.infinity()
  }
}

// A stroke hangs only from one that carried it, and never by a part that stays put. A dot doesn't
// show how it turned, so there's no telling what it carried.
pub fn Support.allows(self, joint: Joint, limb: Swing, host: Swing) -> Bool {
  match self {
    :fixed => false
    :socketed | :pinned => joint.has_carried(limb, host) and limb.is_far_from_pivot(joint.step)
    :resting => joint.has_carried(limb, host)
    :free | :riding => joint.has_carried(limb, host) or host.is_dot
  }
}

// `copies` are the strokes that are the very same in both drawings. One that's drawn again in the
// same place counts as still too.
pub fn supports_of(swings: [Swing], copies: [Swing]) -> List<Support> {
  still = copies + swings.filter(swing => swing.stands_still())
  sockets = swings.filter_map(swing => socket_of(swing, still))
  var supports = swings.map(swing => support_of(swing, swings, still, sockets))
  for figure in figures_in(swings) {
    if figure.any(index => supports[index] is :fixed | :socketed | :pinned) { continue }
    stride = stride_of(figure.map(index => swings[index])) else continue
    for index in figure {
      if swings[index].slide() is some(own) and own.distance(stride) < stride_slack {
        supports[index] = :fixed
      } else if swings[index].is_planted() {
        // The step has only happened to bring it back to where it was.
        supports[index] = :free
      }
    }
  }

  supports
}

fn support_of(swing: Swing, all: [Swing], still: [Swing], sockets: [Vector]) -> Support {
  if swing.stands_still() { return :fixed }
  if socket_of(swing, still) is some(own) {
    // Limbs from one part of a torso go their own ways, even if their hands meet.
    is_shared = sockets.count(other => other.distance(own) < shared_socket_gap) > 1
    return if is_shared { :fixed } else { :socketed }
  }

  ends = [0, swing.from.size - 1]
  if ends.any(step => swing.shift_of(step).length() < pin_slack) { return :pinned }
  if swing.is_dot and all.any(host => rides_on(swing, host)) { return :riding }
  if swing.is_planted() or still.any(host => joint_between(swing, host) is not none) {
    :resting
  } else {
    :free
  }
}

// A dot never seems to turn, so a head could pass for a good trunk. It gives itself away by hanging
// from its torso far more firmly than the torso could from it.
fn rides_on(dot: Swing, host: Swing) -> Bool {
  own = joint_between(dot, host) else return false
  opposite = joint_between(host, dot) else return false
  own.looseness < firm_limit(dot) and own.looseness + riding_margin < opposite.looseness
}

// The spot on a still stroke that a limb swings from. Of those near its pivot, the likeliest torso
// is the thickest that isn't a dot, as a head is.
fn socket_of(limb: Swing, still: [Swing]) -> Vector? {
  if limb.stands_still() or not limb.is_planted() { return none }
  pivot = limb.from[limb.pivot]
  near = still.filter(host => pivot.distance_to_line(host.from) < reach_between(limb, host))
  torso = try near.min_by(host => (host.is_dot, -host.width, pivot.distance_to_line(host.from)))
  torso.from.min_by(spot => spot.distance(pivot))
}
