// What's needed to compare a stroke with others, worked out once for each stroke.
import ./drawing { Drawing, StrokeId }
import ./stroke { Brush, Material, Stroke }
import ./vector { Line, Vector, center_of, length_of, resample }

pub const outline_steps = 16

// Two strokes touch if the gap between their ink is no wider than this.
const touching_gap = 14.0

pub data Outline {
  id: StrokeId,
  points: Line,
  center: Vector,
  length: F64,
  brush: Brush,
  material: Material,
  // If an end touches other strokes, where it is from the middle of the widest one. That tells a
  // shoulder from a hand, and a left hip from a right one.
  start_socket: Vector? = none,
  end_socket: Vector? = none,
}

pub fn Outline.new(id: StrokeId, stroke: Stroke) -> Outline {
  points = resample(stroke.line(), outline_steps)
  center = center_of(points)
  length = length_of(points)
  Outline { id, points, center, length, brush: stroke.brush, material: stroke.material }
}

pub fn Outline.start(self) -> Vector { @points[0] }
pub fn Outline.end(self) -> Vector { @points[outline_steps] }

// A shaky tap can end where it began too, but it has no hole in it.
pub fn Outline.is_loop(self) -> Bool {
  @length > @brush.width * 3.0 and @start().distance(@end()) < @length * 0.15
}

fn Outline.is_touched(self, tip: Vector, brush: Brush) -> Bool {
  reach = (@brush.width + brush.width) / 2.0 + touching_gap
  tip.distance(@center) <= @length + reach and tip.distance_to_line(@points) <= reach
}

pub fn outlines_of(drawing: Drawing) -> List<Outline> {
  claim result.map(outline => outline.id) == drawing.strokes.keys()

  all = drawing.strokes.map((id, stroke) => Outline(id, stroke))
  all.map(outline => Outline {
    ..outline,
    start_socket: socket(outline, outline.start(), all),
    end_socket: socket(outline, outline.end(), all),
  })
}

fn socket(outline: Outline, tip: Vector, all: [Outline]) -> Vector? {
  touched = all.filter(other => other.id != outline.id and other.is_touched(tip, outline.brush))
  host = try touched.max_by(other => (other.brush.width, other.length))
  tip.minus(host.center)
}
