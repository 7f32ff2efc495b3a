// A stroke is what the pointer leaves between going down and coming up.
import json { Json }
import ./vector { Line, Vector }

pub const paper_width = 1200
pub const paper_height = 800

// A stroke may run off the paper and come back, so there's plenty of room around it.
const farthest = 10_000
pub type Coordinate = Int where -farthest <= it <= farthest

pub data Point { x: Coordinate, y: Coordinate }

pub fn Point.nearest(to: Vector) -> Point {
  Point {
    x: to.x.round().to_int_clamped(-farthest, farthest),
    y: to.y.round().to_int_clamped(-farthest, farthest),
  }
}

pub fn Point.vector(self) -> Vector { Vector { x: F64(@x), y: F64(@y) } }

// A stroke is `width` across, in its material's edge color. A `core` of the face color runs down
// the middle, which makes a stick figure look carved.
pub table Brush | label: Str | width: F64 | core: F64 {
  line          | "Line"     | 6.0        | 0.0
  slim          | "Slim"     | 22.0       | 13.0
  limb          | "Limb"     | 44.0       | 34.0
  body          | "Body"     | 104.0      | 94.0
}

pub table Material | label: Str | face: u32 | edge: u32 {
  marble           | "Marble"   | 0xffffff  | 0x353a4a
  granite          | "Granite"  | 0xa9afbd  | 0x353a4a
  gold             | "Gold"     | 0xf3c34e  | 0x7a5210
  copper           | "Copper"   | 0x7cc7b0  | 0x1f5c50
  clay             | "Clay"     | 0xe5896a  | 0x7f3220
  lapis            | "Lapis"    | 0x7696e8  | 0x233a85
}

pub type Points = List<Point> where it.size >= 1

pub data Stroke { points: Points, brush: Brush = :limb, material: Material = :marble }
pub Stroke is Json

pub fn Stroke.line(self) -> Line { @points.map(point => point.vector()) }

// The same brush and material, along another line.
pub fn Stroke.along(self, line: Line) -> Stroke {
  Stroke { points: line.map(Point.nearest), brush: @brush, material: @material }
}

// How far a spot is from the stroke's ink. It's negative inside the ink.
pub fn Stroke.gap_to(self, spot: Vector) -> F64 {
  spot.distance_to_line(@line()) - @brush.width / 2.0
}
