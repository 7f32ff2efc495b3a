// The rule "An outline" in README.md: what's drawn inside one is joined to it, however far it is
// from the ink. `Swing.keep_gap` stops the outline itself from pinching.
part of joint

// An outline's ends are nearer together than this share of its length. It only has to surround
// things, as a jar does, so it may be more open than the loops that profile.stet looks for.
const widest_opening = 0.25

// The two went together, so any point of each will do for their joint.
const start_to_start = Joint { step: 0, host_step: 0 }

// Either stroke may be the outline.
fn outline_joint(limb: Swing, host: Swing) -> Joint {
  Joint { ..start_to_start, looseness: start_to_start.slip(limb, host) }
}

// Whether a stroke's ends are inside an outline, and it went with that. The quick tests come first.
fn is_drawn_in(inner: Swing, outer: Swing) -> Bool {
  if not is_outline(outer) { return false }
  tips = [inner.from[0], inner.from[inner.from.size - 1]]
  if tips.any(tip => tip.distance(outer.from[0]) > outer.length) { return false }
  if start_to_start.slip(inner, outer) >= firm_limit(inner) { return false }
  border: Points = outer.from.map(Point.nearest)
  tips.all(tip => is_inside(Point.nearest(tip), border))
}

fn is_outline(swing: Swing) -> Bool {
  swing.from[0].distance(swing.from[swing.from.size - 1]) < swing.length * widest_opening
}
