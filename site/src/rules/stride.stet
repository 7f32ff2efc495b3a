// The rule "A step" in README.md: a statue that steps has no still point to go by, so it goes by
// whatever was only slid. Its stride is how far that went.
import ./joint { joint_between }
import ./swing { Swing }
import ./vector { Line, Vector }

// A stroke is a leg if it comes nearer than this to the level of its figure's lowest point.
const leg_clearance = 45.0

// Two strokes were slid just as far if their slides differ by less than this.
const stride_slack = 20.0

// The stride of each stroke's figure. A figure that has an anchored stroke hasn't stepped.
pub fn strides_of(swings: [Swing], is_anchored: [Bool]) -> List<Vector?> {
  var strides = List<Vector?>.filled(swings.size, none)
  for figure in figures_in(swings) {
    if figure.any(index => is_anchored[index]) { continue }
    stride = stride_of(figure.map(index => swings[index]))
    for index in figure { strides[index] = stride }
  }

  strides
}

// Whether a stroke was only slid, and just as far as its figure stepped.
pub fn keeps_stride(swing: Swing, stride: Vector) -> Bool {
  swing.slide() is some(own) and own.distance(stride) < stride_slack
}

// Sorts the strokes that move into groups that hold together by their joints.
fn figures_in(swings: [Swing]) -> List<List<Int>> {
  var loose = List.filled_by(swings.size, index => index), figures = List<List<Int>>()
  loose.retain(index => not swings[index].stands_still())
  while loose.pop() is some(first) {
    var figure: List<Int> = [first], done = 0
    while figure.get(done) is some(host) {
      joined = loose.filter(index => joint_between(swings[index], swings[host]) is not none)
      loose.retain(index => not joined.has(index))
      figure.extend(joined)
      done += 1
    }

    figures.push(figure)
  }

  figures
}

// How far a figure stepped: as far as its torso if that was only slid, or else as a leg that was.
// Its legs are its lowest strokes, and it hasn't stepped if one swings about a planted foot.
fn stride_of(figure: [Swing]) -> Vector? {
  torso = try figure.max_by(swing => (swing.width, swing.length))
  ground = try figure.map(depth_of).max()
  legs = figure.filter(swing => depth_of(swing) > ground - leg_clearance)
  if legs.any(leg => leg.is_planted() and leg.slide() is none) { return none }
  torso.slide() else legs.sorted_by(depth_of).filter_map(leg => leg.slide()).last()
}

// How far down the paper a stroke reaches in both drawings.
fn depth_of(swing: Swing) -> F64 { min(bottom_of(swing.from), bottom_of(swing.to)) }

fn bottom_of(line: Line) -> F64 {
  line.map(point => point.y).max() else panic("a line has a point")
}
