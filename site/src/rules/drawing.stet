// A drawing is a pile of strokes, from the bottom one up.
import json { Json }
import ./bearing { Bearing }
import ./stroke { Stroke }
import ./vector { Vector }

// How far the pointer may miss a stroke, and still pick it.
const picking_slack = 16.0

pub type StrokeId = Int

// Strokes that share an origin are the same stroke, in whichever drawings of a book they are.
pub type Origin = Int

// A stroke that's drawn afresh has no origin until its drawing is put in a book. `bearings` leaves
// out the strokes that lie as they were first drawn.
pub type Drawing {
  pub readonly strokes: Map<StrokeId, Stroke>,
  next_id: StrokeId,
  pub readonly origins: Map<StrokeId, Origin> = Map(),
  pub readonly bearings: Map<StrokeId, Bearing> = Map(),
}
  claim every id, _ in @bearings { @strokes.has(id) }
  claim every id, _ in @origins { @strokes.has(id) }
  // No drawing has the same stroke twice.
  // allow(slow-guard): matching a drawing compares every two strokes too, and far more slowly.
  claim every id, origin in @origins {
    every other, rival in @origins { id == other or origin != rival }
  }

  // An id is never used again, so a new stroke can't inherit an erased one's pairing.
  claim every id, _ in @strokes { id < @next_id }
  claim every method {
    @next_id >= old @next_id
      and every id, _ in @strokes { old @strokes.has(id) or id >= old @next_id }
  }

pub Drawing is Json

pub fn Drawing.new(strokes: [Stroke] = []) -> Drawing {
  claim result.strokes.values() == strokes

  var drawing = Drawing { strokes: Map(), next_id: 0 }
  for stroke in strokes { drawing.add(stroke) }
  drawing
}

// Whether no new stroke can get this id.
pub fn Drawing.has_issued(self, id: StrokeId) -> Bool { id < @next_id }

pub fn Drawing.add(edit self, stroke: Stroke) {
  claim @strokes.values() == old @strokes.values() + [stroke]
  claim every id, earlier in old @strokes { @strokes.get(id) == earlier }
  claim identical(@origins, old @origins) and identical(@bearings, old @bearings)

  @strokes[@next_id] = stroke
  @next_id += 1
}

pub fn Drawing.bearing(self, id: StrokeId) -> Bearing { @bearings.get(id) else Bearing {} }

pub fn Drawing.put_bearing(edit self, id: StrokeId, bearing: Bearing) {
  claim identical(self, Drawing { ..old self, bearings: @bearings })
  claim every other, _ in @strokes {
    @bearing(other) == if other == id { bearing } else { old @bearing(other) }
  }

  if bearing == Bearing {} {
    _ = @bearings.swap_remove(id)
  } else if @strokes.has(id) {
    @bearings[id] = bearing
  }
}

// Gives each stroke that has no origin one that isn't taken.
pub fn Drawing.give_origins(edit self, edit taken: Set<Origin>) {
  claim identical(@strokes, old @strokes) and @next_id == old @next_id
  claim identical(@bearings, old @bearings)
  claim every id, origin in old @origins { @origins.get(id) == origin }
  claim every id, _ in @strokes {
    @origins.get(id) is some(origin)
      and taken.has(origin)
      and (old @origins.has(id) or not old taken.has(origin))
  }

  claim every origin in old taken { taken.has(origin) }

  taken.extend(@origins.values())
  for id, _ in @strokes {
    invariant every origin in old taken { taken.has(origin) }
    invariant every own, origin in old @origins { @origins.get(own) == origin }
    invariant every own, _ in @strokes { _rest.has(own) or @origins.has(own) }
    invariant every own, origin in @origins {
      @strokes.has(own)
        and taken.has(origin)
        and (old @origins.has(own) or not old taken.has(origin))
    }

    invariant every own, origin in @origins {
      every other, rival in @origins { own == other or origin != rival }
    }

    if @origins.has(id) { continue }
    var origin: Origin = taken.size
    while taken.has(origin) { origin += 1 }
    @origins[id] = origin
    taken.add(origin)
  }
}

// Copies some of a guide's strokes, in the guide's order, unless they're here already.
pub fn Drawing.trace(edit self, guide: Drawing, ids: Set<StrokeId>) {
  claim every id, earlier in old @strokes {
    @strokes.get(id) == earlier
      and @origins.get(id) == old @origins.get(id)
      and @bearing(id) == old @bearing(id)
  }

  claim @strokes.values().starts_with(old @strokes.values())
  claim @strokes.size <= old @strokes.size + ids.size
  claim every id, _ in guide.strokes {
    if ids.has(id) and not (old self).has_stroke_of(guide, id) {
      any own, _ in @strokes { @is_tracing(own, guide, id) }
    }
  }

  claim every own, _ in @strokes {
    old @strokes.has(own) or any id, _ in guide.strokes {
      ids.has(id) and not (old self).has_stroke_of(guide, id) and @is_tracing(own, guide, id)
    }
  }

  fresh = guide.strokes.filter((id, _) => ids.has(id) and not @has_stroke_of(guide, id))
  prove every id, _ in fresh {
    every _, origin in @origins { guide.origins.get(id) != origin }
  }

  prove fresh.size <= ids.size by { pigeonhole(fresh.keys(), id => id, ids.keys()) }
  for id, stroke in fresh {
    invariant @strokes.size == old @strokes.size + fresh.size - _rest.size()
    invariant every own, earlier in old @strokes {
      @strokes.get(own) == earlier
        and @origins.get(own) == old @origins.get(own)
        and @bearing(own) == old @bearing(own)
    }

    invariant @strokes.values().starts_with(old @strokes.values())
    invariant every waiting, _ in _rest {
      every _, origin in @origins { guide.origins.get(waiting) != origin }
    }

    invariant every done, _ in fresh {
      _rest.has(done) or any own, _ in @strokes { @is_tracing(own, guide, done) }
    }

    invariant every own, _ in @strokes {
      old @strokes.has(own) or any done, _ in fresh { @is_tracing(own, guide, done) }
    }

    own = @next_id
    @add(stroke)
    if guide.origins.get(id) is some(origin) { @origins[own] = origin }
    @put_bearing(own, guide.bearing(id))
    prove @is_tracing(own, guide, id)
  }
}

// One of its strokes is an exact copy of one of the guide's, and is the same stroke, the same way
// round.
spec fn Drawing.is_tracing(self, own: StrokeId, guide: Drawing, id: StrokeId) -> Bool {
  @strokes.get(own) == guide.strokes.get(id)
    and @origins.get(own) == guide.origins.get(id)
    and @bearing(own) == guide.bearing(id)
}

// Whether a guide's stroke is here, posed or not. An exact copy counts too, since that's all that
// an old book has to go by, unless it's really another of the guide's strokes.
fn Drawing.has_stroke_of(self, guide: Drawing, id: StrokeId) -> Bool {
  @has_origin(guide.origins.get(id)) or @strokes.any((own, stroke) => {
    guide.strokes.get(id) == stroke and not guide.has_origin(@origins.get(own))
  })
}

fn Drawing.has_origin(self, origin: Origin?) -> Bool { @origins.any((_, own) => own == origin) }

pub fn Drawing.stroke_from(self, origin: Origin) -> StrokeId? {
  claim every id: StrokeId { (result == id) == (@origins.get(id) == origin) }

  for id, own in @origins {
    if own == origin { return id }
  }

  none
}

// Whether another drawing has each of these strokes, as the same stroke and unchanged.
pub fn Drawing.is_repeated_in(self, other: Drawing) -> Bool {
  claim result == every id, stroke in @strokes {
    @origins.has(id) and any own, origin in other.origins {
      @origins.get(id) == origin and other.strokes.get(own) == stroke
    }
  }

  @strokes.all((id, stroke) => {
    @origins.get(id) is some(origin)
      and other.stroke_from(origin) is some(own)
      and other.strokes.get(own) == stroke
  })
}

pub fn Drawing.erase(edit self, id: StrokeId) {
  claim not @strokes.has(id) and @strokes.size >= old @strokes.size - 1
  claim every other, stroke in old @strokes { other == id or @strokes.get(other) == stroke }
  claim @strokes.keys() == old @strokes.keys().filter(other => other != id)
  claim every other, _ in @strokes { @origins.get(other) == old @origins.get(other) }
  claim every other, _ in @strokes { @bearing(other) == old @bearing(other) }

  @strokes.retain((other, _) => other != id)
  _ = @origins.swap_remove(id)
  _ = @bearings.swap_remove(id)
}

// Puts a stroke in another's place. It keeps that one's id, and so its pairings, origin and
// bearing.
pub fn Drawing.reshape(edit self, id: StrokeId, stroke: Stroke) {
  claim @strokes.keys() == old @strokes.keys() and identical(@origins, old @origins)
  claim identical(@bearings, old @bearings)
  claim every other, earlier in old @strokes {
    @strokes.get(other) == if other == id { stroke } else { earlier }
  }

  if @strokes.has(id) { @strokes[id] = stroke }
}

// The top stroke under a spot, or else the nearest one that it only just misses.
pub fn Drawing.stroke_at(self, spot: Vector) -> StrokeId? {
  var found: StrokeId? = none, least_gap = picking_slack
  for id, stroke in @strokes {
    // A thin line is hard to hit when it lies on a wide stroke, so it counts as a little wider.
    gap = max(stroke.gap_to(spot) - (if stroke.brush == :line { 5.0 } else { 0.0 }), 0.0)
    if gap <= least_gap {
      found = id
      least_gap = gap
    }
  }

  found
}
