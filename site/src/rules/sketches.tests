// Short ways for tests to make strokes.
import ./pairing { Link, Pairing }
import ./stroke { Brush, Point, Stroke }
import ./vector { Vector }

pub fn at(x: Int, y: Int) -> Vector { Vector { x: F64(x), y: F64(y) } }

pub fn through(corners: [(Int, Int)], brush: Brush = :limb) -> Stroke {
  Stroke { points: corners.map(((x, y)) => Point { x, y }), brush }
}

// A torso, a head, an eye, an arm, two legs and the floor.
pub const statue: List<Stroke> = [
  through([(300, 300), (300, 450)], brush: :body),
  through([(300, 195)], brush: :body),
  through([(315, 185), (315, 195)], brush: :line),
  through([(330, 310), (480, 310)]),
  through([(300, 470), (220, 650)]),
  through([(300, 470), (380, 650)]),
  through([(100, 690), (1100, 690)], brush: :slim),
]

// A torso, a head, a hat brim, an arm, an upper arm, a forearm and two legs.
pub const hatted_statue: List<Stroke> = [
  through([(600, 290), (600, 430)], brush: :body),
  through([(600, 185)], brush: :body),
  through([(530, 135), (670, 135)], brush: :slim),
  through([(565, 295), (460, 425)]),
  through([(635, 295), (690, 365)]),
  through([(690, 365), (740, 435)]),
  through([(580, 455), (500, 625)]),
  through([(620, 455), (700, 625)]),
]

pub fn pair(from: Int, to: Int) -> Link { Link { from, to } }

pub fn chosen(links: [Link]) -> Pairing {
  var pairing = Pairing()
  for link in links { pairing.choose(link) }
  pairing
}

pub fn shifted(strokes: [Stroke], x: Int, y: Int) -> List<Stroke> {
  strokes.map(stroke => stroke.along(stroke.line().map(point => point.plus(at(x, y)))))
}

pub fn backward(stroke: Stroke) -> Stroke { Stroke { ..stroke, points: stroke.points.reversed() } }

// A circle that's begun at the given angle.
pub fn ring(center: Vector, radius: F64, degrees: Int = 0) -> Stroke {
  points = List.filled_by(37, i => {
    Point.nearest(center.plus(Vector.polar(radius, F64(degrees + i * 10).to_radians())))
  })

  Stroke { points }
}

// With so few kinds of stroke, some are often exact copies of others.
pub fn posts(places: [Int]) -> List<Stroke> {
  places.map(place => through([(place * place * 100, 100), (place * place * 100, 300)]))
}
