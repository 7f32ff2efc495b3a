// A profile is what's needed to compare a stroke with others. It's worked out once for each stroke.
import ./drawing { Drawing, StrokeId }
import ./stroke { Brush, Material, Stroke }
import ./vector { Line, Vector, center_of, length_of, resample }

pub const profile_steps = 16

// Two strokes touch if the gap between their ink is no wider than this.
const touching_gap = 14.0

// A loop's ends are nearer together than this share of its length. A loop may be read from any of
// its points, which draws ink across its gap. So it has to be more tightly closed than the outlines
// of outline.stet, which only surround things.
const widest_loop_gap = 0.15

// A shaky tap can end where it began too, but it's too short to have a hole in it. A loop is longer
// than this many widths of its brush.
const least_loop_widths = 3.0

pub data Profile {
  id: StrokeId,
  points: Line,
  center: Vector,
  length: F64,
  brush: Brush,
  material: Material,
  // If an end touches other strokes, where it is from the middle of the widest one. That tells a
  // shoulder from a hand, and a left hip from a right one.
  start_socket: Vector? = none,
  end_socket: Vector? = none,
}

pub fn Profile.new(id: StrokeId, stroke: Stroke) -> Profile {
  points = resample(stroke.line(), profile_steps)
  center = center_of(points)
  length = length_of(points)
  Profile { id, points, center, length, brush: stroke.brush, material: stroke.material }
}

pub fn Profile.start(self) -> Vector { @points[0] }
pub fn Profile.end(self) -> Vector { @points[profile_steps] }

pub fn Profile.is_loop(self) -> Bool {
  @length > @brush.width * least_loop_widths
    and @start().distance(@end()) < @length * widest_loop_gap
}

fn Profile.is_touched(self, tip: Vector, brush: Brush) -> Bool {
  reach = (@brush.width + brush.width) / 2.0 + touching_gap
  tip.distance(@center) <= @length + reach and tip.distance_to_line(@points) <= reach
}

pub fn profiles_of(drawing: Drawing) -> List<Profile> {
  claim result.map(profile => profile.id) == drawing.strokes.keys()

  all = drawing.strokes.map((id, stroke) => Profile(id, stroke))
  all.map(profile => Profile {
    ..profile,
    start_socket: socket(profile, profile.start(), all),
    end_socket: socket(profile, profile.end(), all),
  })
}

fn socket(profile: Profile, tip: Vector, all: [Profile]) -> Vector? {
  touched = all.filter(other => other.id != profile.id and other.is_touched(tip, profile.brush))
  host = try touched.max_by(other => (other.brush.width, other.length))
  tip.minus(host.center)
}
