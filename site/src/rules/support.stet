// What keeps a moving stroke on its own course, so that it isn't dragged by one that it touches.
// This is where README.md's joint rules are weighed against each other.
import ./joint { Joint, firm_limit, joint_between }
import ./stride { keeps_stride, strides_of }
import ./swing { Swing }
import ./torso { Torsos }
import ./vector { Vector }

// An end that moves less than this stays put, even with nothing to rest on.
const pin_slack = 6.0

// A dot rides on a stroke if its joint to that is firmer by this much than the other way round.
const riding_margin = 20.0

// The lower a stroke's rank, the better a trunk it makes for others to hang from.
pub table Support | rank: Int {
  // It stands still.
  still           | 0
  // It swings from the same part of a still stroke as another limb, as a pair of arms does.
  sharing_socket  | 0
  // It was slid just as far as its figure stepped.
  stepping        | 0
  // It swings from a still stroke.
  socketed        | 1
  // One of its ends stays put.
  pinned          | 2
  // It touches a still stroke, or is planted.
  resting         | 3
  free            | 4
  // It's a dot that another stroke swung round.
  riding          | 5
}

// An anchor comes first. A figure that has none may have stepped, which comes next.
pub fn supports_of(swings: [Swing], copies: [Swing]) -> List<Support> {
  torsos = Torsos(swings, copies)
  anchors = swings.map(swing => anchor_of(swing, torsos))
  strides = strides_of(swings, anchors.map(anchor => anchor is not none))
  List.filled_by(swings.size, index => {
    swing = swings[index]
    anchors[index]
      else support_in_step(swing, strides[index])
      else loose_support_of(swing, swings, torsos)
  })
}

// A stroke is anchored if all of it, or the part that it swings about, stays put.
fn anchor_of(swing: Swing, torsos: Torsos) -> Support? {
  if swing.stands_still() { return :still }
  if torsos.socket_of(swing) is some(socket) {
    return if torsos.is_shared(socket) { :sharing_socket } else { :socketed }
  }

  ends = [0, swing.from.size - 1]
  if ends.any(step => swing.shift_of(step).length() < pin_slack) { :pinned } else { none }
}

// It's none if the stroke's figure didn't step, or if that says nothing about this stroke.
fn support_in_step(swing: Swing, stride: Vector?) -> Support? {
  if keeps_stride(swing, try stride) { return :stepping }

  // If it seems to be planted, the step has only happened to bring it back to where it was.
  if swing.is_planted() { :free } else { none }
}

fn loose_support_of(swing: Swing, all: [Swing], torsos: Torsos) -> Support {
  if swing.is_dot and all.any(host => rides_on(swing, host)) { return :riding }
  if swing.is_planted() or torsos.are_touched_by(swing) { :resting } else { :free }
}

// A dot never seems to turn, so a head could pass for a good trunk. It gives itself away by hanging
// from its torso far more firmly than the torso could from it.
fn rides_on(dot: Swing, host: Swing) -> Bool {
  own = joint_between(dot, host) else return false
  opposite = joint_between(host, dot) else return false
  own.looseness < firm_limit(dot) and own.looseness + riding_margin < opposite.looseness
}

// A joint has to be less loose than this for the stroke to hang by it. So a stroke that has
// something else to go by hangs only from one that carried it almost exactly.
pub fn Support.looseness(self, swing: Swing) -> F64 {
  match self {
    :still | :sharing_socket | :stepping => -F64.infinity()
    :socketed | :pinned | :resting => firm_limit(swing)
    :free | :riding => F64.infinity()
  }
}

// A stroke hangs only from one that carried it, and never by a part that stays put. A dot doesn't
// show how it turned, so there's no telling what it carried.
pub fn Support.allows(self, joint: Joint, limb: Swing, host: Swing) -> Bool {
  match self {
    :still | :sharing_socket | :stepping => false
    :socketed | :pinned => joint.has_carried(limb, host) and limb.is_far_from_pivot(joint.step)
    :resting => joint.has_carried(limb, host)
    :free | :riding => joint.has_carried(limb, host) or host.is_dot
  }
}

// A planted limb that hangs by its far end stretches to stay joined, as a leg does at the hip.
pub fn Support.stretches(self, joint: Joint, limb: Swing) -> Bool {
  self != :free and limb.is_planted() and limb.is_far_from_pivot(joint.step)
}
