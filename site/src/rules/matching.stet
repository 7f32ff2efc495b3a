// Pairs up the strokes of two key drawings. The search here only proposes: `settle` decides.
import ./assignment { cheapest_assignment }
import ./drawing { Drawing, StrokeId }
import ./likeness { Likeness, close_cost, likeness }
import ./profile { Profile, profiles_of }
import ./pairing { Link, Pairing, foregone, settle }
import ./vector { Vector, center_of }

// A stroke that's traced by hand lands about this near to its guide.
const tracing_slack = 18.0

// How alike each stroke of one drawing is to each stroke of the next.
pub type Comparison { pub readonly pairs: Map<StrokeId, Map<StrokeId, Likeness>> }

pub fn Comparison.new(earlier: Drawing, later: Drawing) -> Comparison {
  (starts, ends) = (profiles_of(earlier), profiles_of(later))
  drift = center_of_movers(ends, starts).minus(center_of_movers(starts, ends))
  Comparison {
    pairs: Map.of(
      starts,
      from => (from.id, Map.of(ends, to => (to.id, likeness(from, to, drift)))),
    ),
  }
}

// The middle of the figure, leaving out any scenery that stands still in the other drawing.
fn center_of_movers(profiles: [Profile], others: [Profile]) -> Vector {
  movers = profiles.filter(profile => not others.any(other => is_traced(profile, other)))
  center_of((if movers.is_empty() { profiles } else { movers }).map(profile => profile.center))
}

fn is_traced(one: Profile, other: Profile) -> Bool {
  one.center.distance(other.center) < tracing_slack
    and (one.length - other.length).abs() < tracing_slack * 2.0
}

pub fn Comparison.of(self, link: Link) -> Likeness? {
  (try @pairs.get(try link.from)).get(try link.to)
}

fn Comparison.is_close(self, link: Link) -> Bool {
  @of(link) is some(found) and found.cost < close_cost
}

pub fn match_strokes(
  earlier: Drawing,
  later: Drawing,
  by_hand: Pairing,
  comparison: Comparison,
) -> Pairing {
  claim every link in by_hand.links {
    if link.fits(earlier, later) { result.links.has(link) }
  }

  claim every id, _ in earlier.strokes {
    any link in result.links { link.from == id }
  }

  claim every id, _ in later.strokes {
    any link in result.links { link.to == id }
  }

  claim every link in result.links { link.fits(earlier, later) }
  claim result.remembers(earlier, later, by_hand.links)
  claim result.pairs_copies(earlier, later, by_hand.links)
  claim every link in result.links {
    if link.is_pair() and not link.is_foregone(earlier, later, by_hand.links) {
      comparison.of(link) is some(found) and found.cost < close_cost
    }
  }

  kept = foregone(earlier, later, by_hand)
  starts = earlier.strokes.keys().filter(id => not kept.links.any(link => link.from == id))
  ends = later.strokes.keys().filter(id => not kept.links.any(link => link.to == id))
  close = comparison.propose(starts, ends).filter(link => comparison.is_close(link))
  settle(earlier, later, kept, close)
}

// Fading costs as much as the worst close match. Costs are squared, so that two legs would rather
// each move a little than have one leap over the other.
fn Comparison.propose(self, starts: [StrokeId], ends: [StrokeId]) -> List<Link> {
  size = max(starts.size, ends.size)
  costs = List.filled_by(size, row => List.filled_by(size, column => {
    found = @of(Link { from: starts.get(row), to: ends.get(column) })
    min(found?.cost else close_cost, close_cost).pow(2)
  }))

  rows = cheapest_assignment(costs)
  List.filled_by(size, column => Link { from: starts.get(rows[column]), to: ends.get(column) })
}
