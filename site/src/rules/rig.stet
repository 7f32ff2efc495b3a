// Strokes that are joined in both drawings stay together in between. So a forearm follows the elbow
// round, and a face goes with its head, though nobody said what belongs to what.
//
// Each of README.md's four joint rules has a file:
// - "Joints" is joint.stet.
// - "A still torso" is torso.stet.
// - "A step" is stride.stet.
// - "An outline" is outline.stet.
// support.stet weighs them for each stroke, and this file hangs the strokes from each other.
import ./joint { Joint, joint_between }
import ./support { Support, supports_of }
import ./swing { Swing }
import ./vector { Line, Vector }

// The stroke `index` hangs by a joint from the stroke `host`. If it `stretches`, its pivot stays
// where it is, as a planted foot should.
type Hanging { index: Int, host: Int, joint: Joint, stretches: Bool }

// In `hangings`, each stroke comes after the one that it hangs from.
pub type Rig { pub readonly swings: List<Swing>, hangings: List<Hanging> }

// Grows trees outward from their trunks, taking the firmest joint or support that's left each time.
pub fn Rig.new(take swings: List<Swing>, copies: [Swing] = []) -> Rig {
  claim identical(result.swings, swings)

  supports = supports_of(swings, copies)
  var loose = trunks_first(swings, supports), hangings = List<Hanging>()
  var looseness = List.filled_by(swings.size, index => supports[index].looseness(swings[index]))
  var firmest = List<Hanging?>.filled(swings.size, none)
  while loose.min_by(index => looseness[index]) is some(host) {
    loose.retain(index => index != host)
    if firmest[host] is some(hanging) { hangings.push(hanging) }
    for index in loose {
      (limb, support) = (swings[index], supports[index])
      joint = joint_between(limb, swings[host]) else continue
      if joint.looseness >= looseness[index] or not support.allows(joint, limb, swings[host]) {
        continue
      }

      firmest[index] = Hanging { index, host, joint, stretches: support.stretches(joint, limb) }
      looseness[index] = joint.looseness
    }
  }

  Rig { swings, hangings }
}

// A good trunk is well supported, stands on the spot, is thick and doesn't turn much.
fn trunks_first(swings: [Swing], supports: [Support]) -> List<Int> {
  List.filled_by(swings.size, index => index).sorted_by(index => {
    swing = swings[index]
    (supports[index].rank, not swing.is_planted(), -swing.width, swing.turn.abs())
  })
}

// Each stroke when it's `share` of the way there, in the order that the swings were given.
pub fn Rig.lines_at(self, share: F64) -> List<Line> {
  var lines = @swings.map(swing => swing.line_at(share))
  for Hanging { index, host, joint, stretches } in @hangings {
    // The gap across a joint turns with the host.
    (before, after) = joint.gaps(@swings[index], @swings[host])
    gap = before.swung_toward(after, @swings[host].turn, share)
    socket = lines[host][joint.host_step].plus(gap)
    lines[index] = pulled(@swings[index], lines[index], joint.step, socket, stretches)
  }

  lines
}

// Moves a line so that its point `step` is at the socket.
fn pulled(swing: Swing, line: Line, step: Int, socket: Vector, stretches: Bool) -> Line {
  shift = socket.minus(line[step])
  reach = step - swing.pivot
  List.filled_by(line.size, i => {
    give = if stretches { (F64(i - swing.pivot) / F64(reach)).clamp(0.0, 1.0) } else { 1.0 }
    line[i].plus(shift.times(give))
  })
}
