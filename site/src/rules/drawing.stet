// A drawing is a pile of strokes, from the bottom one up.
import json { Json }
import ./stroke { Stroke }
import ./vector { Vector }

// How far the pointer may miss a stroke, and still pick it.
const picking_slack = 16.0

pub type StrokeId = Int

pub type Drawing { pub readonly strokes: Map<StrokeId, Stroke>, next_id: StrokeId }
  // An id is never used again, so a new stroke can't inherit an erased one's pairing.
  claim every id, _ in @strokes { id < @next_id }
  claim every method {
    @next_id >= old @next_id
      and every id, _ in @strokes { old @strokes.has(id) or id >= old @next_id }
  }

pub Drawing is Json

pub fn Drawing.new(strokes: [Stroke] = []) -> Drawing {
  claim result.strokes.values() == strokes

  var drawing = Drawing { strokes: Map(), next_id: 0 }
  for stroke in strokes { drawing.add(stroke) }
  drawing
}

// Whether no new stroke can get this id.
pub fn Drawing.has_issued(self, id: StrokeId) -> Bool { id < @next_id }

pub fn Drawing.add(edit self, stroke: Stroke) {
  claim @strokes.values() == old @strokes.values() + [stroke]
  claim every id, earlier in old @strokes { @strokes.get(id) == earlier }

  @strokes[@next_id] = stroke
  @next_id += 1
}

// Copies some of a guide's strokes, in the guide's order, unless they're here already.
pub fn Drawing.trace(edit self, guide: Drawing, ids: Set<StrokeId>) {
  claim every id, earlier in old @strokes { @strokes.get(id) == earlier }
  claim @strokes.values().starts_with(old @strokes.values())
  claim every id, stroke in guide.strokes {
    if ids.has(id) { @strokes.values().has(stroke) }
  }

  claim every added in @strokes.values()[old @strokes.size..] {
    any id, stroke in guide.strokes { ids.has(id) and stroke == added }
  }

  fresh = guide.strokes.filter(
    (id, stroke) => ids.has(id) and not @strokes.any((_, own) => own == stroke)
  )
  for stroke in fresh.values() { @add(stroke) }
}

pub fn Drawing.erase(edit self, id: StrokeId) {
  claim not @strokes.has(id)
  claim every other, stroke in old @strokes { other == id or @strokes.get(other) == stroke }
  claim @strokes.keys() == old @strokes.keys().filter(other => other != id)

  @strokes.retain((other, _) => other != id)
}

// Puts a stroke in another's place. It keeps that one's id, and so its pairings.
pub fn Drawing.reshape(edit self, id: StrokeId, stroke: Stroke) {
  claim @strokes.keys() == old @strokes.keys()
  claim every other, earlier in old @strokes {
    @strokes.get(other) == if other == id { stroke } else { earlier }
  }

  if @strokes.has(id) { @strokes[id] = stroke }
}

// The top stroke under a spot, or else the nearest one that it only just misses.
pub fn Drawing.stroke_at(self, spot: Vector) -> StrokeId? {
  var found: StrokeId? = none, least_gap = picking_slack
  for id, stroke in @strokes {
    // A thin line is hard to hit when it lies on a wide stroke, so it counts as a little wider.
    gap = max(stroke.gap_to(spot) - (if stroke.brush == :line { 5.0 } else { 0.0 }), 0.0)
    if gap <= least_gap {
      found = id
      least_gap = gap
    }
  }

  found
}
