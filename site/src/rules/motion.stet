// The pages between two key drawings.
import ./book { Book, PageNumber, Span }
import ./drawing { Drawing }
import ./likeness { Reading, close_cost }
import ./mark { Mark }
import ./matching { Comparison, match_strokes }
import ./pairing { Link, Pairing }
import ./rig { Rig }
import ./stroke { Stroke }
import ./swing { Swing }
import ./vector { Line, length_of }

const trail_steps = 16
const shortest_trail = 60.0

// `swing` is the part's place in the rig. It has none if it fades, or if none of its points moves.
type Part { link: Link, from: Mark, to: Mark, swing: Int? = none }

pub type Motion {
  pub readonly span: Span,
  pub readonly pairing: Pairing,
  parts: List<Part>,
  rig: Rig,
}
  claim @parts.map(part => part.link) == @pairing.links
  claim every part in @parts {
    part.link != Link {}
      and identical(part.from.opacity, if part.link.from is none { 0.0 } else { 1.0 })
      and identical(part.to.opacity, if part.link.to is none { 0.0 } else { 1.0 })
  }

pub fn Motion.new(book: Book, span: Span) -> Motion {
  spec before = book.drawing_or_blank(span.from)
  spec after = book.drawing_or_blank(span.to)
  spec by_hand = book.by_hand(span.from, span.to).links
  claim result.span == span

  // A pairing made by hand is never overruled.
  claim every link in by_hand {
    if link.fits(before, after) { result.pairing.links.has(link) }
  }

  // Every stroke is either paired or fading, and none is made up.
  claim every id, _ in before.strokes {
    any link in result.pairing.links { link.from == id }
  }

  claim every id, _ in after.strokes {
    any link in result.pairing.links { link.to == id }
  }

  claim every link in result.pairing.links { link.fits(before, after) }

  // The same stroke is paired with itself, and an exact copy is shown as drawn.
  claim result.pairing.remembers(before, after, by_hand)
  claim result.pairing.pairs_copies(before, after, by_hand)
  claim every part in result.parts { part.rests_if_copied(before, after) }

  // A stroke that was traced, and then only slid or swung, never trades ends.
  claim every part in result.parts { part.keeps_ends(result.rig.swings, before, after) }
  claim every link in result.pairing.links {
    if link.has_one_bearing(before, after) { result.reading_of(link) == Reading {} }
  }

  // Any other pair is a close match, in a comparison of these very drawings.
  claim every link in result.pairing.links {
    if link.is_pair() and not link.is_foregone(before, after, by_hand) {
      Comparison(before, after).of(link) is some(found) and found.cost < close_cost
    }
  }

  (earlier, later) = (book.drawing_or_blank(span.from), book.drawing_or_blank(span.to))
  comparison = Comparison(earlier, later)
  pairing = match_strokes(earlier, later, book.by_hand(span.from, span.to), comparison)
  var parts = pairing.links.map(link => Part(link, earlier, later)), swings = List<Swing>()
  for at, edit part in parts {
    invariant every done in parts[..at] { done.keeps_ends(swings, earlier, later) }

    swing = swing_of(part.link, earlier, later, comparison) else continue
    part.swing = swings.size
    swings.push(swing)
  }

  Motion { span, pairing, parts, rig: Rig(swings, copies: copies_in(parts, earlier)) }
}

// The paired strokes that don't move at all. Those that do may rest on them.
fn copies_in(parts: [Part], earlier: Drawing) -> List<Swing> {
  parts
    .filter(part => part.link.is_pair() and part.swing is none)
    .filter_map(part => stroke_of(earlier, part.link.from).map(stroke => Swing(stroke, stroke)))
}

// If both its strokes have one bearing, its points don't move, or it swings from start to start and
// from end to end.
spec fn Part.keeps_ends(self, swings: [Swing], earlier: Drawing, later: Drawing) -> Bool {
  if not @link.has_one_bearing(earlier, later) { return true }
  from = stroke_of(earlier, @link.from) else return false
  to = stroke_of(later, @link.to) else return false
  index = @swing else return from.points == to.points
  swings.get(index) is some(swing) and swing.keeps_ends(from, to)
}

// If its strokes are exact copies, it has no swing, and starts and ends as that stroke.
spec fn Part.rests_if_copied(self, earlier: Drawing, later: Drawing) -> Bool {
  not @link.is_exact_copy(earlier, later)
    or (stroke_of(earlier, @link.from) is some(stroke)
      and @swing is none
      and @from.is_exactly(stroke)
      and @to.is_exactly(stroke))
}

// On every page between, a stroke that's paired with its exact copy is shown exactly as drawn.
pub proof fn shows_copies_as_drawn(book: Book, span: Span, page: PageNumber) {
  require span.from < page < span.to

  spec earlier = book.drawing_or_blank(span.from)
  claim if Motion(book, span) returns motion and motion.marks_on(page) returns marks {
    every entry in marks {
      if entry.0.is_exact_copy(earlier, book.drawing_or_blank(span.to)) {
        stroke_of(earlier, entry.0.from) is some(stroke) and entry.1.is_exactly(stroke)
      }
    }
  }
}

fn Part.new(link: Link, earlier: Drawing, later: Drawing) -> Part {
  match (mark_of(earlier, link.from), mark_of(later, link.to)) {
    (some(from), some(to)) => Part { link, from, to }
    (some(from), none) => Part { link, from, to: Mark { ..from, opacity: 0.0 } }
    (none, some(to)) => Part { link, from: Mark { ..to, opacity: 0.0 }, to }
    (none, none) => panic("a settled link has a stroke")
  }
}

fn stroke_of(drawing: Drawing, id: Int?) -> read Stroke? { drawing.strokes.get(try id) }
fn mark_of(drawing: Drawing, id: Int?) -> Mark? { Mark(try stroke_of(drawing, id)) }

fn swing_of(link: Link, earlier: Drawing, later: Drawing, comparison: Comparison) -> Swing? {
  from = try stroke_of(earlier, link.from)
  to = try stroke_of(later, link.to)
  if from.points == to.points { return none }
  reading = own_reading(link, earlier, later) else (try comparison.of(link)).reading
  Swing(from, to, reading: reading)
}

// How to read a stroke that's paired with itself and faces the same way. For any other pair, which
// end goes to which has to be guessed from their shapes.
fn own_reading(link: Link, earlier: Drawing, later: Drawing) -> Reading? {
  (from, to) = (try link.from, try link.to)
  if later.origins.get(to) != (try earlier.origins.get(from)) { return none }
  earlier.bearing(from).reading_to(later.bearing(to))
}

// A pair's mark runs the way that its earlier stroke does. This is how its later one is read.
pub fn Motion.reading_of(self, link: Link) -> Reading {
  index = @parts.first_where(part => part.link == link)?.swing else return Reading {}
  @rig.swings[index].reading
}

// How far along a page is. A statue eases out of one pose and into the next.
fn Motion.share_on(self, page: PageNumber) -> F64 {
  claim if @span.from < page < @span.to { 0.000001 <= result <= 0.999999 }
  claim if @span.from < page < @span.to {
    if @span.is_early(page) { result <= 0.5 } else { result >= 0.5 }
  }

  time = (F64(page - @span.from) / F64(@span.to - @span.from)).clamp(0.0, 1.0)
  prove if 0.001 <= time <= 0.999 { time * time * (3.0 - 2.0 * time) <= 0.999999 }

  // Rounding can't carry a page across the middle, and there's none on the middle page itself.
  prove if @span.from < page < @span.to and @span.is_early(page) { 0.0 <= time <= 0.4999 }
  prove if @span.from < page < @span.to and page * 2 > @span.from + @span.to { time >= 0.5001 }
  proof if page * 2 == @span.from + @span.to { halves_exactly(page - @span.from) }
  prove if page * 2 == @span.from + @span.to { time == 0.5 }
  time * time * (3.0 - 2.0 * time)
}

proof fn halves_exactly(pages: PageNumber) { claim identical(F64(pages) / F64(pages * 2), 0.5) }

// Each link's mark on a page. They're piled up as they are in the nearer key drawing.
pub fn Motion.marks_on(self, page: PageNumber) -> List<(Link, Mark)> {
  claim is_permutation(result.map(entry => entry.0), @pairing.links)

  // Between the keys, a pair is solid, and a stroke with no partner is partly faded.
  claim if @span.from < page < @span.to {
    every entry in result {
      if entry.0.is_pair() { entry.1.opacity == 1.0 } else { 0.0 < entry.1.opacity < 1.0 }
    }
  }

  // A fading stroke is more than half solid only on its own drawing's side of the middle.
  claim if @span.from < page < @span.to {
    every entry in result {
      if entry.1.opacity > 0.5 {
        (if @span.is_early(page) { entry.0.from } else { entry.0.to }) is not none
      }
    }
  }

  // A part that has no swing, and no change of ink, is shown just as it starts.
  claim if @span.from < page < @span.to {
    every entry in result {
      any part in @parts { part.link == entry.0 and part.is_shown_as_drawn_by(entry.1) }
    }
  }

  share = @share_on(page)
  lines = @rig.lines_at(share)
  var marks = @parts.map(part => {
    line = if part.swing is some(index) { lines[index] } else { part.from.line }
    (part.link, part.from.toward(part.to, share, line))
  })

  is_early = @span.is_early(page)
  nearer = if is_early { @pairing } else { @pairing.reversed() }
  marks.sort_by(((link, _)) => height_of(if is_early { link } else { link.reversed() }, nearer))
  marks
}

spec fn Part.is_shown_as_drawn_by(self, mark: Mark) -> Bool {
  every stroke: Stroke {
    if @swing is none and @from.is_exactly(stroke) and @to.is_exactly(stroke) {
      mark.is_exactly(stroke)
    }
  }
}

// Where a link is in the earlier drawing's pile. A stroke that isn't in that drawing goes just
// under those that cover it in the later one.
fn height_of(link: Link, pairing: Pairing) -> (Int, Int) {
  top = Int.max_value()
  if link.from is some(id) { return (id, top) }
  own = link.to else panic("a settled link has a stroke")
  covers = pairing.links.filter(other => other.to is some(id) and id > own)
  (covers.filter_map(other => other.from).min() else top, own)
}

// The arc that the freer end of each moving stroke travels along.
pub fn Motion.trails(self) -> List<Line> {
  moments = List.filled_by(trail_steps + 1, step => @rig.lines_at(F64(step) / F64(trail_steps)))
  var trails = List<Line>()
  for index, line in moments[0] {
    start = moments.map(lines => lines[index][0])
    end = moments.map(lines => lines[index][line.size - 1])
    trail = if length_of(start) > length_of(end) { start } else { end }
    if min(length_of(trail), length_of(line)) >= shortest_trail { trails.push(trail) }
  }

  trails
}
