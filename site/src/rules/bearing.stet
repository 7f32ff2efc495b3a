// Which way round a stroke lies, compared with the same stroke in other drawings. Its shape can't
// say, since a stick that's turned round looks just like one that's swung.
import ./likeness { Reading }

// Tracing, sliding and swinging keep a stroke's points in order, and so keep its bearing. A made
// key's points may be in another order, and `reading` puts them back as they were first drawn.
// Where an old book lost track of a stroke, its bearings start again with another `baseline`.
pub data Bearing { is_mirrored: Bool = false, reading: Reading = Reading {}, baseline: Int = 0 }

pub fn Bearing.mirrored(self) -> Bearing { Bearing { ..self, is_mirrored: not @is_mirrored } }

// How to read the same stroke in a later drawing, so that each end goes to its own end. It's none
// if the two face opposite ways, or if that isn't known.
pub fn Bearing.reading_to(self, later: Bearing) -> Reading? {
  claim (result is none) == (@is_mirrored != later.is_mirrored or @baseline != later.baseline)
  claim (result == Reading {}) == (self == later)

  if @is_mirrored != later.is_mirrored or @baseline != later.baseline { return none }
  @reading.undone().then(later.reading)
}

// The bearing of a copy whose points are in the order that a reading gives.
pub fn Bearing.read_as(self, reading: Reading) -> Bearing {
  claim result.reading_to(self) == reading
  claim every earlier: Bearing {
    if earlier.reading_to(self) == reading { result == earlier }
  }

  Bearing { ..self, reading: @reading.then(reading.undone()) }
}
