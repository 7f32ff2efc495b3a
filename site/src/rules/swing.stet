// How one stroke turns into its partner. Sliding each point straight across would shrink a limb on
// the way. So a stroke is a chain of short bones, whose lengths and angles change instead.
import ./likeness { Reading }
import ./profile { profile_steps }
import ./stroke { Stroke }
import ./vector { Line, Vector, blend, center_of, has_same_ends, length_of, resample, unwind }

const bone_length = 5.0
const most_bones_per_step = 32

// A point that moves less than this was meant to stand still.
const planted_slack = 20.0

// A stroke that turns by less than this, about 15 degrees, was only slid.
const least_turn = 0.26

// The gap between a stroke's ends is kept if it changes by no more than this share of the stroke's
// length. One that changes more is a limb that bends or swings, and is left to its bones.
const most_kept_gap_change = 0.3

type Bone { from_length: F64, to_length: F64, angle: F64, turn: F64 }

// `to` is the later stroke as `reading` reads it, and has as many points as `from`. `pivot` is the
// one that moves least, and `turn` is how far the stroke turns as a whole.
pub type Swing {
  pub readonly from: Line,
  pub readonly to: Line,
  pub readonly reading: Reading,
  pub readonly width: F64,
  pub readonly length: F64,
  pub readonly is_dot: Bool,
  pub readonly pivot: Int,
  pub readonly turn: F64,
  bones: List<Bone>,
}

pub fn Swing.new(earlier: Stroke, later: Stroke, reading: Reading = Reading {}) -> Swing {
  claim result.reading == reading
  claim if reading == Reading {} { result.keeps_ends(earlier, later) }

  lengths = (length_of(earlier.line()), length_of(later.line()))
  length = max(lengths.0, lengths.1)
  per_step = length / bone_length / F64(profile_steps)
  steps = per_step.ceil().to_int_clamped(1, most_bones_per_step) * profile_steps
  from = resample(earlier.line(), steps)
  to = reading.follow(later.line(), steps)

  width = min(earlier.brush.width, later.brush.width)
  is_dot = min(lengths.0, lengths.1) < width / 2.0
  turn = if is_dot { 0.0 } else { overall_turn(from, to) }
  bones = List.filled_by(steps, i => Bone(from[i + 1].minus(from[i]), to[i + 1].minus(to[i]), turn))
  Swing { from, to, reading, width, length, is_dot, pivot: stillest_point(from, to), turn, bones }
}

// It takes the first point of one stroke to the first of the other, and the last to the last.
pub spec fn Swing.keeps_ends(self, earlier: Stroke, later: Stroke) -> Bool {
  @reading == Reading {}
    and has_same_ends(@from, earlier.line())
    and has_same_ends(@to, later.line())
}

// A bone goes the same way round as the whole stroke, or the stroke would tie itself in a knot.
fn Bone.new(from: Vector, to: Vector, overall: F64) -> Bone {
  start = if from.length() == 0.0 { to.angle() } else { from.angle() }
  end = if to.length() == 0.0 { start } else { to.angle() }
  Bone {
    from_length: from.length(),
    to_length: to.length(),
    angle: start,
    turn: unwind(end - start, overall),
  }
}

pub fn overall_turn(from: Line, to: Line) -> F64 {
  (from_center, to_center) = (center_of(from), center_of(to))
  var fit = Vector {}
  for i in 0..from.size {
    (before, after) = (from[i].minus(from_center), to[i].minus(to_center))
    fit = fit.plus(Vector { x: before.dot(after), y: before.cross(after) })
  }

  fit.angle()
}

fn stillest_point(from: Line, to: Line) -> Int {
  var best = 0
  for i in 1..from.size {
    if from[i].distance(to[i]) < from[best].distance(to[best]) { best = i }
  }

  best
}

pub fn Swing.shift_of(self, step: Int) -> Vector { @to[step].minus(@from[step]) }
pub fn Swing.drift(self) -> F64 { @shift_of(@pivot).length() }
pub fn Swing.is_planted(self) -> Bool { @drift() < planted_slack }

// How far it went, if it was only slid. A dot can't show that.
pub fn Swing.slide(self) -> Vector? {
  if @is_dot or @turn.abs() >= least_turn { none } else { @shift_of(@pivot) }
}

pub fn Swing.stands_still(self) -> Bool {
  for step in 0..@from.size {
    if @shift_of(step).length() >= planted_slack { return false }
  }

  true
}

// A stroke that's pulled by such a point can stretch, and leave its pivot where it is.
pub fn Swing.is_far_from_pivot(self, step: Int) -> Bool { (step - @pivot).abs() > @from.size / 2 }

// The stroke when it's `share` of the way there, from 0 to 1.
pub fn Swing.line_at(self, share: F64) -> Line {
  var tip = Vector {}, line: List<Vector> = [tip]
  for bone in @bones {
    length = blend(bone.from_length, bone.to_length, share)
    tip = tip.plus(Vector.polar(length, bone.angle + bone.turn * share))
    line.push(tip)
  }

  @keep_gap(edit line, share)
  shift = @from[@pivot].toward(@to[@pivot], share).minus(line[@pivot])
  line.map(point => point.plus(shift))
}

// If the ends lie the same way in both drawings, as a loop's or a smile's do, they mustn't part.
fn Swing.keep_gap(self, edit line: List<Vector>, share: F64) {
  last = @bones.size
  (before, after) = (@from[last].minus(@from[0]), @to[last].minus(@to[0]))
  if before.distance(after) > most_kept_gap_change * length_of(@from) { return }

  // The gap in an outline that's swung turns with it, or the outline would pinch.
  turn = if before.turned(@turn).distance(after) < before.distance(after) { @turn } else { 0.0 }
  error = before.swung_toward(after, turn, share).minus(line[last])
  for i in 0..=last { line[i] = line[i].plus(error.times(F64(i) / F64(last))) }
}
