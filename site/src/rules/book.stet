// A flipbook is its key drawings, each on a page of its own, and the pairings made by hand.
// The simple changes to one are here: putting in a drawing, choosing or handing back a pair, and
// moving a key. Each larger one has a file of its own: new_key.stet, hold.stet and tearing.stet.
import json { Json }
import ./drawing { Drawing, Origin, StrokeId }
import ./pairing { Link, Pairing, is_in_join, stands_for }
import ./recovery { Sightings }

part loading, tearing

pub const most_pages = 999
pub type PageNumber = Int where 1 <= it <= most_pages

// How far a new key drawing is from the one before, until it's moved.
pub const usual_spacing = 12

type KeyId = Int

// Nobody can draw enough to get this far, or to use up the ids that are left after it.
const unreachable_id = Int.max_value() / 2

// Pairings go by the other key's id and not its page, so they outlast a move. If a third drawing
// comes between the two, they wait until the two are neighbors again. They're kept by the key
// that came first when they were last changed, and are read backward if the two trade places.
type KeyDrawing { id: KeyId, drawing: Drawing, by_hand: Map<KeyId, Pairing> = Map() }
pub KeyDrawing is Json

pub type Book { keys: Map<PageNumber, KeyDrawing>, next_id: KeyId, has_bearings: Bool = false }
  claim every _, key in @keys { key.id < @next_id }
  // allow(slow-guard): there are no more keys than pages.
  claim every page, key in @keys {
    every other, rival in @keys { page == other or key.id != rival.id }
  }

  // The first version could save a pairing for each order, so this can't be asked of every book.
  claim every method {
    if (old self).ignores_order() { @ignores_order() }
  }

pub Book is Json

// Two drawings have the same pairings made by hand, whichever of them comes first.
pub spec fn Book.ignores_order(self) -> Bool {
  every one, _ in @keys {
    every other, _ in @keys {
      one == other
        or @by_hand(one, other).links == @by_hand(other, one).links.map(link => link.reversed())
    }
  }
}

// The pages from one key drawing to a later one.
pub data Span { from: PageNumber, to: PageNumber } where from < to

// Whether a page is nearer to the earlier drawing. One that's exactly halfway goes with the later.
pub fn Span.is_early(self, page: PageNumber) -> Bool { page - @from < @to - page }

pub fn Book.new(drawings: [Drawing] = []) -> Book {
  claim result.ignores_order()

  var book = Book { keys: Map(), next_id: 0, has_bearings: true }
  for index, drawing in drawings { book.put_drawing(1 + index * usual_spacing, drawing) }
  book
}

pub fn Book.is_key(self, page: PageNumber) -> Bool { @keys.has(page) }
pub fn Book.drawing_on(self, page: PageNumber) -> Drawing? { @keys.get(page)?.drawing }

pub fn Book.drawing_or_blank(self, page: PageNumber) -> Drawing {
  claim if @is_key(page) {
    identical(some(result), @drawing_on(page))
  } else {
    result.strokes.is_empty()
  }

  @drawing_on(page) else Drawing()
}

pub fn Book.key_pages(self) -> List<PageNumber> {
  claim every page: PageNumber { result.has(page) == @is_key(page) }
  claim every i in 0..result.size {
    every j in 0..i { result[j] <= result[i] }
  }

  @keys.keys().sorted()
}

pub fn Book.key_before(self, page: PageNumber) -> PageNumber? {
  @keys.keys().filter(other => other < page).max()
}

pub fn Book.key_after(self, page: PageNumber) -> PageNumber? {
  @keys.keys().filter(other => other > page).min()
}

// The span that a page is in or begins.
pub fn Book.span_at(self, page: PageNumber) -> Span? {
  claim if result is some(span) {
    span.from <= page < span.to
      and @is_key(span.from)
      and @is_key(span.to)
      and every other, _ in @keys { other <= span.from or other >= span.to }
  }

  claim every from, _ in @keys {
    every to, _ in @keys {
      if from <= page < to { result is not none }
    }
  }

  Span { from: if @is_key(page) { page } else { try @key_before(page) }, to: try @key_after(page) }
}

// The pairings made by hand from one page's drawing to another's.
pub fn Book.by_hand(self, from: PageNumber, to: PageNumber) -> Pairing {
  earlier = @keys.get(from) else return Pairing()
  later = @keys.get(to) else return Pairing()
  earlier.by_hand.get(later.id) else later.by_hand.get(earlier.id)?.reversed() else Pairing()
}

// A link was made by hand and its strokes are there, so `Motion.new` has to keep it.
pub spec fn Book.is_in_force(self, from: PageNumber, to: PageNumber, link: Link) -> Bool {
  @by_hand(from, to).links.has(link) and link.fits(@drawing_or_blank(from), @drawing_or_blank(to))
}

fn Book.origins(self) -> Set<Origin> {
  claim every _, key in @keys {
    every _, origin in key.drawing.origins { result.has(origin) }
  }

  var origins = Set<Origin>()
  for _, key in @keys {
    invariant every page, done in @keys {
      _rest.has(page) or every _, origin in done.drawing.origins { origins.has(origin) }
    }

    origins.extend(key.drawing.origins.values())
  }

  origins
}

pub fn Book.put_drawing(edit self, page: PageNumber, drawing: Drawing) {
  claim @is_key(page) and identical(@drawing_or_blank(page).strokes, drawing.strokes)
  claim identical(@drawing_or_blank(page).bearings, drawing.bearings)
  claim every id: StrokeId {
    @drawing_or_blank(page).has_issued(id) == drawing.has_issued(id)
  }

  // A stroke that has an origin keeps it, and one that's drawn afresh is the same as no other.
  claim every id, origin in drawing.origins { @drawing_or_blank(page).origins.get(id) == origin }
  claim every id, _ in drawing.strokes {
    @drawing_or_blank(page).origins.get(id) is some(origin)
      and (drawing.origins.has(id) or every other, _ in old @keys {
        every _, rival in old @drawing_or_blank(other).origins { rival != origin }
      })
  }

  claim every other: PageNumber {
    other == page or identical(@drawing_on(other), old @drawing_on(other))
  }

  claim every from, _ in old @keys {
    every to, _ in old @keys { @by_hand(from, to) == old @by_hand(from, to) }
  }

  var complete = drawing
  if drawing.strokes.any((id, _) => not drawing.origins.has(id)) {
    var taken = @origins()
    complete.give_origins(edit taken)
  }

  if edit @keys.get(page) is some(key) {
    key.drawing = complete
  } else {
    @keys[page] = KeyDrawing { id: @next_id, drawing: complete }
    @next_id += 1
  }
}

pub fn Book.put_by_hand(edit self, span: Span, pairing: Pairing) {
  claim if @is_key(span.from) and @is_key(span.to) {
    @by_hand(span.from, span.to) == pairing and @by_hand(span.to, span.from) == pairing.reversed()
  }

  claim differs_only_in_pairing(old self, self, span)

  earlier_id = @keys.get(span.from)?.id else return
  later_id = @keys.get(span.to)?.id else return
  if edit @keys.get(span.from) is some(earlier) { earlier.by_hand[later_id] = pairing }
  if edit @keys.get(span.to) is some(later) { _ = later.by_hand.swap_remove(earlier_id) }
}

// Records a choice made by hand. It replaces only the earlier choices for its own strokes.
pub fn Book.choose(edit self, span: Span, link: Link) {
  spec before = old @by_hand(span.from, span.to).links
  claim if @is_key(span.from) and @is_key(span.to) { @by_hand(span.from, span.to).links.has(link) }

  claim every other in before {
    other.shares_stroke(link) or @by_hand(span.from, span.to).links.has(other)
  }

  claim every other in @by_hand(span.from, span.to).links { other == link or before.has(other) }
  claim differs_only_in_pairing(old self, self, span)

  var pairing = @by_hand(span.from, span.to)
  pairing.choose(link)
  @put_by_hand(span, pairing)
}

// Hands a link's strokes back to be paired automatically, and keeps every other choice.
pub fn Book.release(edit self, span: Span, link: Link) {
  claim @by_hand(span.from, span.to).links
    == old @by_hand(span.from, span.to).links.filter(other => not other.shares_stroke(link))
  claim differs_only_in_pairing(old self, self, span)

  var pairing = @by_hand(span.from, span.to)
  pairing.release(link)
  @put_by_hand(span, pairing)
}

// Every drawing is as it was, and so are the pairings of all but this span's two.
spec fn differs_only_in_pairing(was: Book, now: Book, span: Span) -> Bool {
  (every page: PageNumber { identical(now.drawing_on(page), was.drawing_on(page)) })
    and every from, _ in now.keys {
      every to, _ in now.keys {
        (from, to) == (span.from, span.to)
          or (to, from) == (span.from, span.to)
          or now.by_hand(from, to) == was.by_hand(from, to)
      }
    }
}

// Returns false if there's no key drawing to move, or if it would land on one.
pub fn Book.move_key(edit self, from: PageNumber, to: PageNumber) -> Bool {
  claim result == (old @is_key(from) and not old @is_key(to))
  claim if not result { identical(self, old self) }
  claim if result {
    identical(@drawing_on(to), old @drawing_on(from)) and not @is_key(from)
  }

  claim every other: PageNumber { other == to or not @is_key(other) or old @is_key(other) }
  claim every other, _ in old @keys {
    if result and other != from {
      identical(@drawing_on(other), old @drawing_on(other))
        and @by_hand(other, to) == old @by_hand(other, from)
        and @by_hand(to, other) == old @by_hand(from, other)
    }
  }

  claim every one, _ in old @keys {
    every other, _ in old @keys {
      one == from or other == from or @by_hand(one, other) == old @by_hand(one, other)
    }
  }

  if @keys.has(to) or not @keys.has(from) { return false }
  key = @keys.swap_remove(from) else panic("the key was just found")
  @keys[to] = key
  true
}
