// Short ways for tests to make strokes.
import ./pairing { Link, Pairing }
import ./stroke { Brush, Point, Stroke }
import ./vector { Vector }

pub fn at(x: Int, y: Int) -> Vector { Vector { x: F64(x), y: F64(y) } }

pub fn through(corners: [(Int, Int)], brush: Brush = :limb) -> Stroke {
  Stroke { points: corners.map(((x, y)) => Point { x, y }), brush }
}

pub fn pair(from: Int, to: Int) -> Link { Link { from, to } }

pub fn chosen(links: [Link]) -> Pairing {
  var pairing = Pairing()
  for link in links { pairing.choose(link) }
  pairing
}

pub fn backward(stroke: Stroke) -> Stroke { Stroke { ..stroke, points: stroke.points.reversed() } }

// A circle that's begun at the given angle.
pub fn ring(center: Vector, radius: F64, degrees: Int = 0) -> Stroke {
  points = List.filled_by(37, i => {
    Point.nearest(center.plus(Vector.polar(radius, F64(degrees + i * 10).to_radians())))
  })

  Stroke { points }
}
