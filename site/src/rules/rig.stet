// Strokes that touch in both drawings stay together in between. So a forearm follows the elbow
// round, and a face goes with its head, though nobody said what belongs to what.
import ./outline { outline_steps }
import ./swing { Swing }
import ./vector { Line, Vector }

// The widest gap between two strokes' ink that still counts as a joint.
const widest_joint = 45.0

// The point `step` of one stroke hangs from the point `host_step` of the stroke `host`.
type Joint { step: Int, host: Int, host_step: Int, distance: F64 }

// In `order`, each stroke comes after the one that it hangs from.
pub type Rig { pub readonly swings: List<Swing>, order: List<(Int, Joint?)> }

// Grows trees outward from their trunks, taking the tightest joint that's left each time.
pub fn Rig.new(take swings: List<Swing>) -> Rig {
  claim identical(result.swings, swings)

  var loose = trunks_first(swings), order = List<(Int, Joint?)>()
  var joints = List<Joint?>.filled(swings.size, none)
  while loose.min_by(index => looseness(joints[index])) is some(next) {
    loose.retain(index => index != next)
    order.push((next, joints[next]))
    for index in loose {
      joint = joint_between(swings, index, next)
      if looseness(joint) < looseness(joints[index]) { joints[index] = joint }
    }
  }

  Rig { swings, order }
}

fn looseness(joint: Joint?) -> F64 { joint?.distance else F64.infinity() }

// A good trunk stands on the spot, is thick and doesn't turn much.
fn trunks_first(swings: [Swing]) -> List<Int> {
  List.filled_by(swings.size, index => index).sorted_by(index => {
    (not swings[index].is_planted(), -swings[index].width, swings[index].turn.abs())
  })
}

// Finds where an end of either stroke is nearest to the same part of the other in both drawings.
fn joint_between(swings: [Swing], index: Int, host: Int) -> Joint? {
  limb = swings[index]
  trunk = swings[host]
  var best: Joint? = none, least = (limb.width + trunk.width) / 2.0 + widest_joint
  for end in [0, outline_steps] {
    for along in 0..=outline_steps {
      for ends in [(end, along), (along, end)] {
        step = ends.0 * (limb.from.size - 1) / outline_steps
        host_step = ends.1 * (trunk.from.size - 1) / outline_steps
        before = limb.from[step].distance(trunk.from[host_step])
        distance = max(before, limb.to[step].distance(trunk.to[host_step]))
        if distance >= least { continue }
        best = Joint { step, host, host_step, distance }
        least = distance
      }
    }
  }

  best
}

// Each stroke when it's `share` of the way there, in the order that the swings were given.
pub fn Rig.lines_at(self, share: F64) -> List<Line> {
  var lines = @swings.map(swing => swing.line_at(share))
  for entry in @order {
    (index, some(joint)) = entry else continue
    socket = lines[joint.host][joint.host_step].plus(@offset(index, joint, share))
    lines[index] = pulled(@swings[index], lines[index], joint.step, socket)
  }

  lines
}

// The gap across a joint, which turns with the host.
fn Rig.offset(self, index: Int, joint: Joint, share: F64) -> Vector {
  host = @swings[joint.host]
  before = @swings[index].from[joint.step].minus(host.from[joint.host_step])
  after = @swings[index].to[joint.step].minus(host.to[joint.host_step])
  before.toward(after.turned(-host.turn), share).turned(host.turn * share)
}

// Moves a line so that its point `step` is at the socket. A planted foot stays where it is.
fn pulled(swing: Swing, line: Line, step: Int, socket: Vector) -> Line {
  shift = socket.minus(line[step])
  reach = step - swing.pivot
  stretches = swing.is_planted() and reach.abs() > line.size / 2
  List.filled_by(line.size, i => {
    give = if stretches { (F64(i - swing.pivot) / F64(reach)).clamp(0.0, 1.0) } else { 1.0 }
    line[i].plus(shift.times(give))
  })
}
