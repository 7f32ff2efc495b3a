// Keeping a posed stroke's ink on the paper, so that it can't be lost off the edge.
import ./stroke { Brush, Stroke, paper_height, paper_width }
import ./vector { Line, Vector, length_of, resample }

// A stroke that slides back has this much of its ink on the paper.
const least_in_sight = 3.0

// Rounding to the grid may take up to this much of that away again.
const rounding_slack = 1.0

// Two ways to work out the same distance may differ by this much.
const hair = 0.000_000_001

pub fn on_paper(spot: Vector) -> Vector {
  Vector { x: spot.x.clamp(0.0, F64(paper_width)), y: spot.y.clamp(0.0, F64(paper_height)) }
}

// The shortest slide that leaves some of a stroke's ink on the paper.
pub fn way_into_sight(line: Line, brush: Brush) -> Vector {
  points = resample(line, length_of(line).ceil().to_int_clamped(1))
  ways = points.map(point => on_paper(point).minus(point))
  way = ways.min_by(one => one.length()) else panic("a line has a point")
  Vector.polar(max(way.length() - brush.width / 2.0 + least_in_sight, 0.0), way.angle())
}

// How much less ink than `least_in_sight` a stroke has on the paper. A line that doesn't cross the
// paper is nearest to it at one of its own points, or at one of the paper's corners.
fn shortfall(stroke: Stroke) -> F64 {
  line = stroke.line()
  var gap = F64.infinity()
  for point in line { gap = min(gap, point.distance(on_paper(point))) }
  if gap == 0.0 { return 0.0 }
  for x in [0.0, F64(paper_width)] {
    for y in [0.0, F64(paper_height)] { gap = min(gap, Vector { x, y }.distance_to_line(line)) }
  }

  min(gap - stroke.brush.width / 2.0 + least_in_sight, way_into_sight(line, stroke.brush).length())
}

pub fn has_ink_on_paper(stroke: Stroke) -> Bool { shortfall(stroke) < least_in_sight - hair }

// Whether a stroke that had ink on the paper still has enough to be seen, or no less than it had.
pub fn stays_in_sight(was: Stroke, now: Stroke) -> Bool {
  claim if result and has_ink_on_paper(was) { has_ink_on_paper(now) }

  missing = shortfall(now)
  if missing <= rounding_slack or not has_ink_on_paper(was) { return true }
  missing <= shortfall(was) + hair and has_ink_on_paper(now)
}
