// The drawings that a visitor sees first: a statue spots a crown, creeps over and takes it.
import ./drawing { Drawing }
import ./stroke { Brush, Material, Point, Stroke }

type Spot = (Int, Int)

// Arms run from the shoulder to the hand, and legs from the hip to the toe.
type Pose {
  head: Spot,
  glance: Int,
  smile: Int,
  torso: [Spot; 2],
  far_arm: [Spot; 3],
  near_arm: [Spot; 3],
  far_leg: [Spot; 4],
  near_leg: [Spot; 4],
  crown: Spot = (990, 452),
}

const on_show = Pose {
  head: (300, 190),
  glance: -6,
  smile: 1,
  torso: [(300, 292), (292, 392)],
  far_arm: [(335, 285), (425, 310), (440, 215)],
  near_arm: [(262, 285), (180, 350), (246, 405)],
  far_leg: [(316, 410), (352, 505), (340, 602), (374, 604)],
  near_leg: [(272, 410), (266, 510), (258, 602), (286, 604)],
}

const peering = Pose {
  head: (425, 228),
  glance: 16,
  smile: -3,
  torso: [(372, 315), (300, 388)],
  far_arm: [(400, 320), (500, 322), (598, 300)],
  near_arm: [(340, 300), (255, 255), (170, 215)],
  far_leg: [(316, 410), (362, 503), (340, 602), (374, 604)],
  near_leg: [(280, 405), (205, 470), (112, 450), (100, 478)],
}

const tiptoeing = Pose {
  head: (625, 335),
  glance: -16,
  smile: 5,
  torso: [(605, 436), (570, 530)],
  far_arm: [(635, 435), (715, 485), (765, 410)],
  near_arm: [(575, 428), (485, 395), (440, 475)],
  far_leg: [(592, 548), (668, 618), (672, 716), (704, 728)],
  near_leg: [(552, 548), (515, 640), (420, 630), (406, 658)],
}

const reaching = Pose {
  head: (800, 335),
  glance: 16,
  smile: 10,
  torso: [(772, 435), (735, 528)],
  far_arm: [(805, 440), (880, 480), (945, 445)],
  near_arm: [(742, 425), (660, 370), (610, 290)],
  far_leg: [(756, 546), (818, 628), (800, 724), (834, 727)],
  near_leg: [(718, 546), (660, 625), (565, 610), (552, 638)],
}

const crowned = Pose {
  ..on_show,
  glance: 4,
  smile: 12,
  far_arm: [(335, 285), (420, 238), (462, 150)],
  near_arm: [(262, 285), (178, 238), (138, 150)],
  crown: (300, 136),
}

pub fn sample_drawings() -> List<Drawing> {
  surprise = [stroke([(520, 90), (508, 150)], :slim, :clay), stroke([(501, 184)], :slim, :clay)]
  [
    Drawing(on_show.strokes()),
    Drawing(peering.strokes() + surprise),
    Drawing(tiptoeing.strokes()),
    Drawing(reaching.strokes()),
    Drawing(crowned.strokes()),
  ]
}

fn Pose.strokes(self) -> List<Stroke> {
  body = [
    stroke(@far_arm, :limb),
    stroke(@far_leg, :limb),
    stroke(@near_leg, :limb),
    stroke(@near_arm, :limb),
    stroke(@torso, :body),
    stroke([@head], :body),
  ]
  points = [(-44, 0), (-56, -62), (-24, -30), (0, -76), (24, -30), (56, -62), (44, 0), (-44, 0)]
  gallery() + body + @face() + [stroke(around(@crown, points), :slim, :gold)]
}

fn Pose.face(self) -> List<Stroke> {
  middle = (@head.0 + @glance, @head.1)
  mouth = [(-15, 20), (-6, 20 + @smile), (6, 20 + @smile), (15, 20)]
  [
    stroke(around(middle, [(-15, -12), (-15, -2)]), :line),
    stroke(around(middle, [(15, -12), (15, -2)]), :line),
    stroke(around(middle, mouth), :line),
  ]
}

fn gallery() -> List<Stroke> {
  [
    stroke([(60, 752), (1140, 752)], :line),
    stroke([(230, 698), (380, 698)], :body, :granite),
    stroke([(170, 637), (440, 637)], :slim, :granite),
    stroke([(160, 740), (450, 740)], :slim, :granite),
    stroke([(990, 530), (990, 698)], :body, :copper),
    stroke([(925, 485), (1055, 485)], :limb, :copper),
    stroke([(920, 729), (1060, 729)], :limb, :copper),
  ]
}

fn around(middle: Spot, offsets: [Spot]) -> List<Spot> {
  offsets.map(((x, y)) => (middle.0 + x, middle.1 + y))
}

fn stroke(spots: [Spot], brush: Brush, material: Material = :marble) -> Stroke {
  Stroke { points: spots.map(((x, y)) => Point { x, y }), brush, material }
}
