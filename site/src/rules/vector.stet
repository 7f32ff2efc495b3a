// Plane geometry, for the code that compares strokes and moves them.

pub const half_turn = 3.141592653589793

pub data Vector { x: F64 = 0.0, y: F64 = 0.0 }

pub fn Vector.polar(length: F64, angle: F64) -> Vector {
  Vector { x: length * angle.cos(), y: length * angle.sin() }
}

pub fn Vector.plus(self, other: Vector) -> Vector { Vector { x: @x + other.x, y: @y + other.y } }
pub fn Vector.minus(self, other: Vector) -> Vector { Vector { x: @x - other.x, y: @y - other.y } }
pub fn Vector.times(self, factor: F64) -> Vector { Vector { x: @x * factor, y: @y * factor } }
pub fn Vector.dot(self, other: Vector) -> F64 { @x * other.x + @y * other.y }
pub fn Vector.cross(self, other: Vector) -> F64 { @x * other.y - @y * other.x }
pub fn Vector.length(self) -> F64 { @dot(self).sqrt() }
pub fn Vector.angle(self) -> F64 { @y.atan2(@x) }
pub fn Vector.distance(self, other: Vector) -> F64 { @minus(other).length() }

pub fn Vector.toward(self, other: Vector, share: F64) -> Vector {
  Vector { x: blend(@x, other.x, share), y: blend(@y, other.y, share) }
}

pub fn Vector.turned(self, angle: F64) -> Vector { Vector.polar(@length(), @angle() + angle) }

// Like `toward`, but for something that's fixed to a stroke which turns by `angle` on the way.
pub fn Vector.swung_toward(self, other: Vector, angle: F64, share: F64) -> Vector {
  @toward(other.turned(-angle), share).turned(angle * share)
}

// The same direction as `angle`, but no more than half a turn from `near`.
pub fn unwind(angle: F64, near: F64) -> F64 {
  near + (angle - near + half_turn).floor_mod(2.0 * half_turn) - half_turn
}

pub fn blend(from: F64, to: F64, share: F64) -> F64 { from + (to - from) * share }

// A path through one or more points, in straight steps.
pub type Line = List<Vector> where it.size >= 1

pub fn length_of(line: [Vector]) -> F64 {
  var length = 0.0
  for i in 1..line.size { length += line[i - 1].distance(line[i]) }
  length
}

pub fn center_of(points: [Vector]) -> Vector {
  var total = Vector {}
  for point in points { total = total.plus(point) }
  total.times(1.0 / F64(max(points.size, 1)))
}

// Both start at one spot, and both end at one spot.
pub spec fn has_same_ends(one: [Vector], other: [Vector]) -> Bool {
  identical(one.first(), other.first()) and identical(one.last(), other.last())
}

// Cuts a line into steps of equal length, and returns the `steps + 1` points at their ends.
pub fn resample(line: Line, steps: Int) -> Line {
  require steps >= 1
  claim result.size == steps + 1 and has_same_ends(result, line)

  spacing = length_of(line) / F64(steps)
  var points: List<Vector> = [line[0]], walked = 0.0
  for i in 1..line.size {
    length = line[i - 1].distance(line[i])
    while points.size < steps and F64(points.size) * spacing < walked + length {
      points.push(line[i - 1].toward(line[i], (F64(points.size) * spacing - walked) / length))
    }

    walked += length
  }

  while points.size <= steps { points.push(line[line.size - 1]) }
  points
}

pub fn Vector.distance_to_line(self, line: Line) -> F64 {
  var nearest = @distance(line[0])
  for i in 1..line.size {
    step = line[i].minus(line[i - 1])
    if step.length() == 0.0 { continue }
    share = (@minus(line[i - 1]).dot(step) / step.dot(step)).clamp(0.0, 1.0)
    nearest = min(nearest, @distance(line[i - 1].toward(line[i], share)))
  }

  nearest
}
