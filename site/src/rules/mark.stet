// A mark is a stroke as it's shown on some page. Between key drawings, it may be part of the way
// from one brush or material to another, or half faded.
import ./stroke { Stroke }
import ./vector { Line, Vector, blend }

pub data Mark { line: Line, width: F64, core: F64, face: u32, edge: u32, opacity: F64 = 1.0 }

pub fn Mark.new(stroke: Stroke) -> Mark {
  Mark {
    line: stroke.line(),
    width: stroke.brush.width,
    core: stroke.brush.core,
    face: stroke.material.face,
    edge: stroke.material.edge,
  }
}

pub spec fn Mark.is_exactly(self, stroke: Stroke) -> Bool {
  identical((@width, @core, @opacity), (stroke.brush.width, stroke.brush.core, 1.0))
    and (@face, @edge) == (stroke.material.face, stroke.material.edge)
    and @line.size == stroke.points.size
    and every i, point in stroke.points {
      identical(@line[i], Vector { x: F64(point.x), y: F64(point.y) })
    }
}

// A mark along `line`, whose ink is `share` of the way to the other's.
pub fn Mark.toward(self, other: Mark, share: F64, line: Line) -> Mark {
  spec is_under_way = 0.000001 <= share <= 0.999999
  claim if is_under_way and identical((@opacity, other.opacity), (1.0, 1.0)) {
    result.opacity == 1.0
  }

  claim if is_under_way and identical((@opacity, other.opacity), (1.0, 0.0)) {
    0.0 < result.opacity < 1.0 and (result.opacity <= 0.5 or share < 0.5)
  }

  claim if is_under_way and identical((@opacity, other.opacity), (0.0, 1.0)) {
    0.0 < result.opacity < 1.0 and (result.opacity <= 0.5 or share > 0.5)
  }

  claim every stroke: Stroke {
    if is_under_way
        and @is_exactly(stroke)
        and other.is_exactly(stroke)
        and identical(line, @line) {
      result.is_exactly(stroke)
    }
  }

  Mark {
    line,
    width: blend(@width, other.width, share),
    core: blend(@core, other.core, share),
    face: mix(@face, other.face, share),
    edge: mix(@edge, other.edge, share),
    opacity: blend(@opacity, other.opacity, share),
  }
}

fn mix(from: u32, to: u32, share: F64) -> u32 {
  claim if from == to and from <= 0xffffff and 0.0 <= share <= 1.0 { result == from }

  var color: u32 = 0
  for at, shift in [0, 8, 16] {
    invariant if from == to and 0.0 <= share <= 1.0 {
      color == from & [0, 0xff, 0xffff, 0xffffff][at]
    }

    channel = blend(F64((from >> shift) & 255), F64((to >> shift) & 255), share)
    proof if from == to and 0.0 <= share <= 1.0 { keeps_channel(u8((from >> shift) & 255), share) }
    color |= u32(channel.round().to_int_clamped(0, 255)) << shift
  }

  color
}

proof fn keeps_channel(level: u8, share: F64) {
  require 0.0 <= share <= 1.0
  claim blend(F64(level), F64(level), share).round().to_int_clamped(0, 255) == level
}

// The `d` of an SVG path. It repeats the first point, since a path with no steps isn't drawn.
pub fn path_of(line: Line) -> Text {
  spots = line.map(point => "{short(point.x)},{short(point.y)}")
  "M{spots[0]}L{spots.join(" ")}"
}

fn short(number: F64) -> Text {
  text = number.to_fixed(1)
  text.strip_suffix(".0") else text
}
