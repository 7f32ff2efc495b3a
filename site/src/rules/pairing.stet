// Which stroke of one key drawing turns into which stroke of the next.
import json { Json }
import ./drawing { Drawing, StrokeId }

// A link with no `to` is a stroke that fades out, and one with no `from` fades in.
pub data Link { from: StrokeId? = none, to: StrokeId? = none }

pub fn Link.is_pair(self) -> Bool {
  claim result == (self is Link { from: some(_), to: some(_) })

  @from is not none and @to is not none
}

// The same link, when its two drawings have traded places.
pub fn Link.reversed(self) -> Link {
  claim result.from == @to and result.to == @from

  Link { from: @to, to: @from }
}

pub fn Link.shares_stroke(self, other: Link) -> Bool {
  claim result == any id: StrokeId {
    (@from == id and other.from == id) or (@to == id and other.to == id)
  }

  (@from is not none and @from == other.from) or (@to is not none and @to == other.to)
}

// Whether the strokes that it names are still in their drawings.
pub fn Link.fits(self, earlier: Drawing, later: Drawing) -> Bool {
  claim result == match (@from, @to) {
    (some(from), some(to)) => earlier.strokes.has(from) and later.strokes.has(to)
    (some(from), none) => earlier.strokes.has(from)
    (none, some(to)) => later.strokes.has(to)
    (none, none) => false
  }

  if @from is some(id) and not earlier.strokes.has(id) { return false }
  if @to is some(id) and not later.strokes.has(id) { return false }
  @from is not none or @to is not none
}

// Whether it pairs a stroke with itself: one was traced from the other, or both from a third.
pub spec fn Link.is_remembered(self, earlier: Drawing, later: Drawing) -> Bool {
  self is Link { from: some(from), to: some(to) }
    and earlier.origins.has(from)
    and earlier.origins.get(from) == later.origins.get(to)
}

// Two links' ends, in two drawings, are the same stroke, or else both are missing, as in a fade.
pub spec fn stands_for(twin: Drawing, own: StrokeId?, original: Drawing, other: StrokeId?) -> Bool {
  (own is none and other is none) or Link { from: own, to: other }.is_remembered(twin, original)
}

// Whether it pairs a stroke with itself, the same way round, as tracing, sliding and swinging leave
// it.
pub spec fn Link.has_one_bearing(self, earlier: Drawing, later: Drawing) -> Bool {
  @is_remembered(earlier, later)
    and self is Link { from: some(from), to: some(to) }
    and earlier.bearing(from) == later.bearing(to)
}

// Whether it pairs a stroke with an exact copy.
pub spec fn Link.is_exact_copy(self, earlier: Drawing, later: Drawing) -> Bool {
  self is Link { from: some(from), to: some(to) }
    and earlier.strokes.has(from)
    and earlier.strokes.get(from) == later.strokes.get(to)
}

// Whether it can be made with no search, however unlike its strokes score.
pub spec fn Link.is_foregone(self, earlier: Drawing, later: Drawing, by_hand: [Link]) -> Bool {
  by_hand.has(self) or @is_remembered(earlier, later) or @is_exact_copy(earlier, later)
}

pub type Pairing { pub readonly links: List<Link> }
  // No stroke is in two links, so each has at most one partner.
  // allow(slow-guard): a saved pairing has no more links than two drawings have had strokes.
  claim every i in 0..@links.size {
    every j in 0..i { not @links[i].shares_stroke(@links[j]) }
  }

pub Pairing is Json

// No stroke splits in two, and no two merge into one.
pub proof fn has_one_partner_each(pairing: Pairing) {
  claim every one in pairing.links {
    every other in pairing.links {
      if one.is_pair() and other.is_pair() { (one.from == other.from) == (one.to == other.to) }
    }
  }
}

// The same stroke in both drawings is paired with itself, unless either has a choice made by hand.
pub spec fn Pairing.remembers(self, earlier: Drawing, later: Drawing, by_hand: [Link]) -> Bool {
  every from, origin in earlier.origins {
    every to, other in later.origins {
      origin != other or @links.has(Link { from, to }) or any link in by_hand {
        link.fits(earlier, later) and (link.from == from or link.to == to)
      }
    }
  }
}

// A stroke and its exact copy are paired, unless the hand, a remembered pair or another such copy
// has taken one of them.
pub spec fn Pairing.pairs_copies(self, earlier: Drawing, later: Drawing, by_hand: [Link]) -> Bool {
  every from, stroke in earlier.strokes {
    every to, other in later.strokes {
      stroke != other or any link in @links {
        (link.from == from or link.to == to) and link.is_foregone(earlier, later, by_hand)
      }
    }
  }
}

pub fn Pairing.new() -> Pairing {
  claim result.links.is_empty()

  Pairing { links: [] }
}

pub fn Pairing.reversed(self) -> Pairing {
  claim result.links == @links.map(link => link.reversed())

  Pairing { links: @links.map(link => link.reversed()) }
}

// These links, and those of another pairing whose strokes are free.
pub fn Pairing.joined(self, other: Pairing) -> Pairing {
  claim every link: Link {
    result.links.has(link) == is_in_join(self, other.links, link)
  }

  var both = self
  for at, link in other.links {
    invariant every kept: Link {
      both.links.has(kept) == is_in_join(self, other.links[..at], kept)
    }

    both.offer(link)
  }

  both
}

pub spec fn is_in_join(own: Pairing, others: [Link], link: Link) -> Bool {
  own.links.has(link)
    or (others.has(link) and every rival in own.links { not rival.shares_stroke(link) })
}

// The links whose strokes are still in their drawings.
pub fn Pairing.fitting(self, earlier: Drawing, later: Drawing) -> Pairing {
  claim every link: Link {
    result.links.has(link) == (@links.has(link) and link.fits(earlier, later))
  }

  var kept = self
  kept.links.retain(link => link.fits(earlier, later))
  kept
}

// The pairs that skip a drawing, where this pairing leads into it and the next leads out.
pub fn Pairing.followed_by(self, next: Pairing) -> Pairing {
  claim every link in result.links { is_by_way_of(@links, next.links, link) }
  claim every link: Link {
    if is_by_way_of(@links, next.links, link) { result.links.has(link) }
  }

  var routes = Pairing()
  for at, first in @links {
    invariant every link in routes.links { is_by_way_of(@links[..at], next.links, link) }
    invariant every link: Link {
      if is_by_way_of(@links[..at], next.links, link) { routes.links.has(link) }
    }

    if not first.is_pair() { continue }
    second = next.links.first_where(link => link.is_pair() and link.from == first.to) else continue
    routes.offer(Link { from: first.from, to: second.to })
  }

  routes
}

spec fn is_by_way_of(firsts: [Link], seconds: [Link], link: Link) -> Bool {
  link.is_pair() and any first in firsts {
    first.is_pair()
      and first.from == link.from
      and seconds.has(Link { from: first.to, to: link.to })
  }
}

// Whether two drawings have just the same strokes, unchanged, and these choices made by hand let
// each be paired with itself.
pub fn Pairing.leaves_twins(self, earlier: Drawing, later: Drawing) -> Bool {
  claim result
    == (earlier.is_repeated_in(later)
      and later.is_repeated_in(earlier)
      and every link in @links { link.is_remembered(earlier, later) })

  own = remembered(earlier, later)
  earlier.is_repeated_in(later)
    and later.is_repeated_in(earlier)
    and @links.all(link => own.links.has(link))
}

// These links start in one drawing. This has them start from the same strokes in its twin, where
// they may have other ids.
pub fn Pairing.starting_in(self, twin: Drawing, original: Drawing) -> Pairing {
  claim every link: Link {
    result.links.has(link) == any was in @links {
      link.to == was.to and stands_for(twin, link.from, original, was.from)
    }
  }

  var moved = Pairing()
  for at, was in @links {
    invariant every link: Link {
      moved.links.has(link) == any done in @links[..at] {
        link.to == done.to and stands_for(twin, link.from, original, done.from)
      }
    }

    var link = was
    if was.from is some(id) {
      origin = original.origins.get(id) else continue
      link.from = twin.stroke_from(origin) else continue
    }

    moved.offer(link)
  }

  moved
}

// All of its pairs, and only those of its fading strokes that were told to fade.
pub fn Pairing.without_automatic_fades(self, by_hand: Pairing) -> Pairing {
  var kept = self
  kept.links.retain(link => link.is_pair() or by_hand.links.has(link))
  kept
}

// Makes a link, in place of any that its strokes were in.
pub fn Pairing.choose(edit self, link: Link) {
  claim @links.has(link)
  claim every other in old @links { other.shares_stroke(link) or @links.has(other) }
  claim every other in @links { other == link or old @links.has(other) }

  @release(link)
  @links.push(link)
}

// Removes the links that this one's strokes are in.
pub fn Pairing.release(edit self, link: Link) {
  claim @links == old @links.filter(other => not other.shares_stroke(link))

  @links.retain(other => not other.shares_stroke(link))
}

// Makes a link only if its strokes are free.
fn Pairing.offer(edit self, link: Link) {
  if not @links.any(other => other.shares_stroke(link)) { @links.push(link) }
}

// The links that need no search: those made by hand, then each stroke with itself, and then each
// with its exact copy.
pub fn foregone(earlier: Drawing, later: Drawing, by_hand: Pairing) -> Pairing {
  claim every link in by_hand.links {
    if link.fits(earlier, later) { result.links.has(link) }
  }

  claim result.remembers(earlier, later, by_hand.links)
  claim result.pairs_copies(earlier, later, by_hand.links)
  claim every link in result.links {
    link.fits(earlier, later) and link.is_foregone(earlier, later, by_hand.links)
  }

  var pairing = by_hand.fitting(earlier, later).joined(remembered(earlier, later))
  offers = copies(earlier, later)
  for at, link in offers {
    invariant every done in offers[..at] {
      any kept in pairing.links { kept.from == done.from or kept.to == done.to }
    }

    pairing.offer(link)
  }

  pairing
}

fn remembered(earlier: Drawing, later: Drawing) -> Pairing {
  claim every link: Link { result.links.has(link) == link.is_remembered(earlier, later) }

  var pairing = Pairing()
  for from, origin in earlier.origins {
    invariant every link: Link {
      pairing.links.has(link)
        == (link.is_remembered(earlier, later) and link.from is some(id) and not _rest.has(id))
    }

    to = later.stroke_from(origin) else continue

    // Neither drawing has a stroke twice, so both of these are free.
    prove every link in pairing.links { link.from != from and link.to != to }
    pairing.offer(Link { from, to })
  }

  pairing
}

fn copies(earlier: Drawing, later: Drawing) -> List<Link> {
  claim every link in result {
    link.fits(earlier, later) and link.is_exact_copy(earlier, later)
  }

  claim every from, stroke in earlier.strokes {
    every to, other in later.strokes { stroke != other or result.has(Link { from, to }) }
  }

  var links = List<Link>()
  for from, stroke in earlier.strokes {
    for to, other in later.strokes {
      if stroke == other { links.push(Link { from, to }) }
    }
  }

  links
}

// Settles every stroke of two drawings. The `fixed` links come first, then the close matches
// in the order given, and whatever is left fades.
pub fn settle(earlier: Drawing, later: Drawing, fixed: Pairing, close: [Link]) -> Pairing {
  claim every link in fixed.links {
    if link.fits(earlier, later) { result.links.has(link) }
  }

  // No stroke is forgotten, and none is made up.
  claim every id, _ in earlier.strokes {
    any link in result.links { link.from == id }
  }

  claim every id, _ in later.strokes {
    any link in result.links { link.to == id }
  }

  claim every link in result.links { link.fits(earlier, later) }

  // A stroke without a close match fades, unless its pair was fixed.
  claim every link in result.links {
    if link.is_pair() { close.has(link) or fixed.links.has(link) }
  }

  var pairing = fixed.fitting(earlier, later)
  for link in close {
    if link.fits(earlier, later) { pairing.offer(link) }
  }

  for id, _ in earlier.strokes { pairing.offer(Link { from: id }) }
  for id, _ in later.strokes { pairing.offer(Link { to: id }) }
  pairing
}
