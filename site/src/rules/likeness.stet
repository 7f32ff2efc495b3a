// How unlike two strokes are, by shape and position, whichever way round they were drawn.
import ./profile { Profile, profile_steps }
import ./vector { Line, Vector, half_turn, resample }

// Two strokes are a close match if they cost less than this.
pub const close_cost = 1000

// What each kind of difference costs.
const per_unit_moved = 2.0
const per_squared_unit_carried = 0.001
const per_unit_of_socket = 3.0
const for_other_shape = 900.0
const for_double_length = 480.0
const for_half_turn = 250.0
const for_opening_loop = 350.0
const for_other_brush = 350.0
const for_other_material = 200.0
const for_loose_end = 150.0
const for_other_start = 30.0
const most_for_uprooting = for_half_turn - 10.0
const most_for_uprooting_loop = 200.0

// A stroke shorter than this is mostly a dot, so its shape and direction say little.
const dot_length = 50.0

type Shift = Int where 0 <= it < profile_steps

// How to read the later stroke, so that it runs the way that the earlier one does. A loop may also
// have been begun at another place, which is `shift` steps of its profile further on.
pub data Reading { is_reversed: Bool = false, shift: Shift = 0 }

// The line as it's read, in `steps` equal steps.
pub fn Reading.follow(self, line: Line, steps: Int) -> Line {
  points = resample(if @shift == 0 { line } else { line + [line[0]] }, steps)
  List.filled_by(steps + 1, i => points[@index(i, steps)])
}

fn Reading.index(self, step: Int, steps: Int) -> Int {
  along = if @is_reversed { steps - step } else { step }
  if @shift == 0 { along } else { (along + @shift * steps / profile_steps) % steps }
}

// If this reading fits a second stroke to a first, and the next fits a third to the second, this is
// the one that fits the third to the first.
pub fn Reading.then(self, next: Reading) -> Reading {
  Reading {
    is_reversed: @is_reversed != next.is_reversed,
    shift: next.index(@shift, profile_steps) % profile_steps,
  }
}

// The reading that fits the earlier stroke to the later one.
pub fn Reading.undone(self) -> Reading {
  if @is_reversed { self } else { Reading { shift: (profile_steps - @shift) % profile_steps } }
}

pub data Likeness { cost: Int, reading: Reading }

// Finds the reading that makes two strokes most alike. `drift` is how far the whole figure went.
pub fn likeness(earlier: Profile, later: Profile, drift: Vector = Vector {}) -> Likeness {
  shifts = if earlier.is_loop() and later.is_loop() { profile_steps } else { 1 }
  var best = Reading {}, best_cost = 0.0, least_doubt = F64.infinity()
  for shift in 0..shifts {
    for is_reversed in [false, true] {
      reading = Reading { is_reversed, shift }
      cost = place_cost(earlier, later, reading, drift)
        + shape_cost(earlier, later, reading)
        + ends_cost(earlier, later, reading)

      doubt = cost + uprooting_cost(earlier, later, reading)
      if doubt < least_doubt { (best, best_cost, least_doubt) = (reading, cost, doubt) }
    }
  }

  Likeness {
    cost: (best_cost + kind_cost(earlier, later)).round().to_int_clamped(0),
    reading: best,
  }
}

// When one limb is all that moves, its swing looks like a drift, which suits both readings. The one
// that keeps an end where it was has to win, however short the limb and wide the swing. So moving
// both ends costs nearly as much as a half turn.
fn uprooting_cost(earlier: Profile, later: Profile, reading: Reading) -> F64 {
  if earlier.is_loop() {
    return min(distance_moved(earlier, later, reading, Vector {}), most_for_uprooting_loop)
  }

  // An end that lands any farther off than this wasn't meant to stay.
  slack = max(earlier.start().distance(earlier.end()), dot_length) / 3.0
  min(stiller_end_moved(earlier, later, reading, Vector {}) / slack, 1.0) * most_for_uprooting
}

// A stroke may have stayed behind or gone with the figure, which is cheaper than going alone.
fn place_cost(earlier: Profile, later: Profile, reading: Reading, drift: Vector) -> F64 {
  alone = distance_moved(earlier, later, reading, Vector {}) * per_unit_moved
  carried = distance_moved(earlier, later, reading, drift) * per_unit_moved
  min(alone, carried + drift.dot(drift) * per_squared_unit_carried)
}

// A limb that swings keeps one end still, so the part that moved least counts most.
fn distance_moved(earlier: Profile, later: Profile, reading: Reading, drift: Vector) -> F64 {
  center = earlier.center.plus(drift).distance(later.center)
  min(center, stiller_end_moved(earlier, later, reading, drift)) * 0.75 + center * 0.25
}

fn stiller_end_moved(earlier: Profile, later: Profile, reading: Reading, drift: Vector) -> F64 {
  var least = F64.infinity()
  for step in [0, profile_steps] {
    tip = later.points[reading.index(step, profile_steps)]
    least = min(least, earlier.points[step].plus(drift).distance(tip))
  }

  least
}

// Turns and scales one stroke to lie on the other as well as it can (a Procrustes fit), and charges
// for the turn and for what still doesn't fit.
fn shape_cost(earlier: Profile, later: Profile, reading: Reading) -> F64 {
  var fit = Vector {}, earlier_spread = 0.0, later_spread = 0.0
  for step, point in earlier.points {
    from = point.minus(earlier.center)
    to = later.points[reading.index(step, profile_steps)].minus(later.center)
    fit.x += from.dot(to)
    fit.y += from.cross(to)
    earlier_spread += from.dot(from)
    later_spread += to.dot(to)
  }

  if earlier_spread * later_spread == 0.0 { return 0.0 }
  misfit = 1.0 - fit.dot(fit) / (earlier_spread * later_spread)
  weight = min(min(earlier.length, later.length) / dot_length, 1.0)
  weight * (misfit * for_other_shape + fit.angle().abs() / half_turn * for_half_turn)
}

fn ends_cost(earlier: Profile, later: Profile, reading: Reading) -> F64 {
  if earlier.is_loop() and later.is_loop() { return charge(reading.shift != 0, for_other_start) }
  start = if reading.is_reversed { later.end_socket } else { later.start_socket }
  end = if reading.is_reversed { later.start_socket } else { later.end_socket }
  socket_cost(earlier.start_socket, start) + socket_cost(earlier.end_socket, end)
}

fn socket_cost(earlier: Vector?, later: Vector?) -> F64 {
  match (earlier, later) {
    (some(from), some(to)) => min(from.distance(to) * per_unit_of_socket, for_loose_end)
    (none, none) => 0.0
    else => for_loose_end
  }
}

// The differences that no reading can change.
fn kind_cost(earlier: Profile, later: Profile) -> F64 {
  doublings = ((earlier.length + dot_length) / (later.length + dot_length)).log2().abs()
  doublings * for_double_length
    + charge(earlier.is_loop() != later.is_loop(), for_opening_loop)
    + charge(earlier.brush != later.brush, for_other_brush)
    + charge(earlier.material != later.material, for_other_material)
}

fn charge(applies: Bool, cost: F64) -> F64 {
  if applies { cost } else { 0.0 }
}
