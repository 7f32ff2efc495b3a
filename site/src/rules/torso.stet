// The rule "A still torso" in README.md: which strokes swing from a still one, or rest on one.
import ./joint { joint_between, reach_between }
import ./swing { Swing }
import ./vector { Vector }

// Two sockets that are nearer together than this are on the same part of a torso.
const shared_socket_gap = 45.0

// Any still stroke may be a torso. `sockets` are the spots on them that limbs swing from.
pub type Torsos { still: List<Swing>, sockets: List<Vector> }

// `copies` are the strokes that are the very same in both drawings. One that's drawn again in the
// same place counts as still too.
pub fn Torsos.new(swings: [Swing], copies: [Swing]) -> Torsos {
  still = copies + swings.filter(swing => swing.stands_still())
  sockets = swings.filter_map(swing => socket_on(still, swing))
  Torsos { still, sockets }
}

pub fn Torsos.socket_of(self, limb: Swing) -> Vector? { socket_on(@still, limb) }

// The spot on a still stroke that a limb swings from. Of those near its pivot, the likeliest torso
// is the thickest that isn't a dot, as a head is.
fn socket_on(still: [Swing], limb: Swing) -> Vector? {
  if limb.stands_still() or not limb.is_planted() { return none }
  pivot = limb.from[limb.pivot]
  near = still.filter(host => pivot.distance_to_line(host.from) < reach_between(limb, host))
  torso = try near.min_by(host => (host.is_dot, -host.width, pivot.distance_to_line(host.from)))
  torso.from.min_by(spot => spot.distance(pivot))
}

// Whether another limb swings from the same part of the torso as this socket's own.
pub fn Torsos.is_shared(self, socket: Vector) -> Bool {
  @sockets.count(other => other.distance(socket) < shared_socket_gap) > 1
}

pub fn Torsos.are_touched_by(self, swing: Swing) -> Bool {
  @still.any(host => joint_between(swing, host) is not none)
}
