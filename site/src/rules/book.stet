// A flipbook is its key drawings, each on a page of its own, and the pairings made by hand.
import json { Json }
import ./drawing { Drawing, Origin, StrokeId }
import ./pairing { Link, Pairing, is_in_join, stands_for }
import ./recovery { Sightings }

pub const most_pages = 999
pub type PageNumber = Int where 1 <= it <= most_pages

// How far a new key drawing is from the one before, until it's moved.
pub const usual_spacing = 12

type KeyId = Int

// Nobody can draw enough to get this far, or to use up the ids that are left after it.
const unreachable_id = Int.max_value() / 2

// Pairings go by the other key's id and not its page, so they outlast a move. If a third drawing
// comes between the two, they wait until the two are neighbors again. They're kept by the key
// that came first when they were last changed, and are read backward if the two trade places.
type KeyDrawing { id: KeyId, drawing: Drawing, by_hand: Map<KeyId, Pairing> = Map() }
pub KeyDrawing is Json

pub type Book { keys: Map<PageNumber, KeyDrawing>, next_id: KeyId, has_bearings: Bool = false }
  claim every _, key in @keys { key.id < @next_id }
  // allow(slow-guard): there are no more keys than pages.
  claim every page, key in @keys {
    every other, rival in @keys { page == other or key.id != rival.id }
  }

  // The first version could save a pairing for each order, so this can't be asked of every book.
  claim every method {
    if (old self).ignores_order() { @ignores_order() }
  }

pub Book is Json

// Two drawings have the same pairings made by hand, whichever of them comes first.
pub spec fn Book.ignores_order(self) -> Bool {
  every one, _ in @keys {
    every other, _ in @keys {
      one == other
        or @by_hand(one, other).links == @by_hand(other, one).links.map(link => link.reversed())
    }
  }
}

// The pages from one key drawing to a later one.
pub data Span { from: PageNumber, to: PageNumber } where from < to

// Whether a page is nearer to the earlier drawing. One that's exactly halfway goes with the later.
pub fn Span.is_early(self, page: PageNumber) -> Bool { page - @from < @to - page }

pub fn Book.new(drawings: [Drawing] = []) -> Book {
  claim result.ignores_order()

  var book = Book { keys: Map(), next_id: 0, has_bearings: true }
  for index, drawing in drawings { book.put_drawing(1 + index * usual_spacing, drawing) }
  book
}

// Reads what the browser has kept, or a saved copy.
pub fn Book.from_json(text: Str) -> Book? {
  var book = try json.try_decode<Book>(text)

  // If the first version saved a pairing for each order, each takes up the other's choices.
  var joined = List<(PageNumber, KeyId, Pairing)>()
  for page, key in book.keys {
    for _, other in book.keys {
      own = key.by_hand.get(other.id) else continue
      opposite = other.by_hand.get(key.id) else continue
      joined.push((page, other.id, own.joined(opposite.reversed())))
    }
  }

  for (page, id, pairing) in joined { book.keys[page].by_hand[id] = pairing }

  // In a book that was saved before strokes remembered, no two are the same.
  var taken = book.origins()
  for page in book.keys.keys() { book.keys[page].drawing.give_origins(edit taken) }

  // One that was saved before they had bearings doesn't say which strokes were turned round.
  if not book.has_bearings {
    var sightings = Sightings()
    for page in book.key_pages() {
      sightings.recover_bearings(edit book.keys[page].drawing, page)
    }

    book.has_bearings = true
  }

  book
}

fn Book.origins(self) -> Set<Origin> {
  claim every _, key in @keys {
    every _, origin in key.drawing.origins { result.has(origin) }
  }

  var origins = Set<Origin>()
  for _, key in @keys {
    invariant every page, done in @keys {
      _rest.has(page) or every _, origin in done.drawing.origins { origins.has(origin) }
    }

    origins.extend(key.drawing.origins.values())
  }

  origins
}

// A file may have been edited, so it's checked for what would only go wrong later.
pub fn Book.from_copy(text: Str) -> Book? {
  book = try Book.from_json(text)
  if book.has_ids_left() and book.pairs_only_issued_ids() { book } else { none }
}

fn Book.has_ids_left(self) -> Bool {
  @next_id <= unreachable_id and @keys.all((_, key) => not key.drawing.has_issued(unreachable_id))
}

fn Book.pairs_only_issued_ids(self) -> Bool {
  for _, key in @keys {
    for id, pairing in key.by_hand {
      if id >= @next_id or not starts_in(pairing, key.drawing) { return false }
      if @keys.any(
        (_, other) => other.id == id and not starts_in(pairing.reversed(), other.drawing)
      ) {
        return false
      }
    }
  }

  true
}

fn starts_in(pairing: Pairing, drawing: Drawing) -> Bool {
  pairing.links.filter_map(link => link.from).all(id => drawing.has_issued(id))
}

pub fn Book.is_key(self, page: PageNumber) -> Bool { @keys.has(page) }
pub fn Book.drawing_on(self, page: PageNumber) -> Drawing? { @keys.get(page)?.drawing }

pub fn Book.drawing_or_blank(self, page: PageNumber) -> Drawing {
  claim if @is_key(page) {
    identical(some(result), @drawing_on(page))
  } else {
    result.strokes.is_empty()
  }

  @drawing_on(page) else Drawing()
}

pub fn Book.key_pages(self) -> List<PageNumber> {
  claim every page: PageNumber { result.has(page) == @is_key(page) }
  claim every i in 0..result.size {
    every j in 0..i { result[j] <= result[i] }
  }

  @keys.keys().sorted()
}

pub fn Book.key_before(self, page: PageNumber) -> PageNumber? {
  @keys.keys().filter(other => other < page).max()
}

pub fn Book.key_after(self, page: PageNumber) -> PageNumber? {
  @keys.keys().filter(other => other > page).min()
}

// The span that a page is in or begins.
pub fn Book.span_at(self, page: PageNumber) -> Span? {
  claim if result is some(span) {
    span.from <= page < span.to
      and @is_key(span.from)
      and @is_key(span.to)
      and every other, _ in @keys { other <= span.from or other >= span.to }
  }

  claim every from, _ in @keys {
    every to, _ in @keys {
      if from <= page < to { result is not none }
    }
  }

  Span { from: if @is_key(page) { page } else { try @key_before(page) }, to: try @key_after(page) }
}

// The pairings made by hand from one page's drawing to another's.
pub fn Book.by_hand(self, from: PageNumber, to: PageNumber) -> Pairing {
  earlier = @keys.get(from) else return Pairing()
  later = @keys.get(to) else return Pairing()
  earlier.by_hand.get(later.id) else later.by_hand.get(earlier.id)?.reversed() else Pairing()
}

// A link was made by hand and its strokes are there, so `Motion.new` has to keep it.
pub spec fn Book.is_in_force(self, from: PageNumber, to: PageNumber, link: Link) -> Bool {
  @by_hand(from, to).links.has(link) and link.fits(@drawing_or_blank(from), @drawing_or_blank(to))
}

pub fn Book.put_drawing(edit self, page: PageNumber, drawing: Drawing) {
  claim @is_key(page) and identical(@drawing_or_blank(page).strokes, drawing.strokes)
  claim identical(@drawing_or_blank(page).bearings, drawing.bearings)
  claim every id: StrokeId {
    @drawing_or_blank(page).has_issued(id) == drawing.has_issued(id)
  }

  // A stroke that has an origin keeps it, and one that's drawn afresh is the same as no other.
  claim every id, origin in drawing.origins { @drawing_or_blank(page).origins.get(id) == origin }
  claim every id, _ in drawing.strokes {
    @drawing_or_blank(page).origins.get(id) is some(origin)
      and (drawing.origins.has(id) or every other, _ in old @keys {
        every _, rival in old @drawing_or_blank(other).origins { rival != origin }
      })
  }

  claim every other: PageNumber {
    other == page or identical(@drawing_on(other), old @drawing_on(other))
  }

  claim every from, _ in old @keys {
    every to, _ in old @keys { @by_hand(from, to) == old @by_hand(from, to) }
  }

  var complete = drawing
  if drawing.strokes.any((id, _) => not drawing.origins.has(id)) {
    var taken = @origins()
    complete.give_origins(edit taken)
  }

  if edit @keys.get(page) is some(key) {
    key.drawing = complete
  } else {
    @keys[page] = KeyDrawing { id: @next_id, drawing: complete }
    @next_id += 1
  }
}

pub fn Book.put_by_hand(edit self, span: Span, pairing: Pairing) {
  claim if @is_key(span.from) and @is_key(span.to) {
    @by_hand(span.from, span.to) == pairing and @by_hand(span.to, span.from) == pairing.reversed()
  }

  claim differs_only_in_pairing(old self, self, span)

  earlier_id = @keys.get(span.from)?.id else return
  later_id = @keys.get(span.to)?.id else return
  if edit @keys.get(span.from) is some(earlier) { earlier.by_hand[later_id] = pairing }
  if edit @keys.get(span.to) is some(later) { _ = later.by_hand.swap_remove(earlier_id) }
}

// Records a choice made by hand. It replaces only the earlier choices for its own strokes.
pub fn Book.choose(edit self, span: Span, link: Link) {
  spec before = old @by_hand(span.from, span.to).links
  claim if @is_key(span.from) and @is_key(span.to) { @by_hand(span.from, span.to).links.has(link) }

  claim every other in before {
    other.shares_stroke(link) or @by_hand(span.from, span.to).links.has(other)
  }

  claim every other in @by_hand(span.from, span.to).links { other == link or before.has(other) }
  claim differs_only_in_pairing(old self, self, span)

  var pairing = @by_hand(span.from, span.to)
  pairing.choose(link)
  @put_by_hand(span, pairing)
}

// Hands a link's strokes back to be paired automatically, and keeps every other choice.
pub fn Book.release(edit self, span: Span, link: Link) {
  claim @by_hand(span.from, span.to).links
    == old @by_hand(span.from, span.to).links.filter(other => not other.shares_stroke(link))
  claim differs_only_in_pairing(old self, self, span)

  var pairing = @by_hand(span.from, span.to)
  pairing.release(link)
  @put_by_hand(span, pairing)
}

// Every drawing is as it was, and so are the pairings of all but this span's two.
spec fn differs_only_in_pairing(was: Book, now: Book, span: Span) -> Bool {
  (every page: PageNumber { identical(now.drawing_on(page), was.drawing_on(page)) })
    and every from, _ in now.keys {
      every to, _ in now.keys {
        (from, to) == (span.from, span.to)
          or (to, from) == (span.from, span.to)
          or now.by_hand(from, to) == was.by_hand(from, to)
      }
    }
}

// Returns false if there's no key drawing to move, or if it would land on one.
pub fn Book.move_key(edit self, from: PageNumber, to: PageNumber) -> Bool {
  claim result == (old @is_key(from) and not old @is_key(to))
  claim if not result { identical(self, old self) }
  claim if result {
    identical(@drawing_on(to), old @drawing_on(from)) and not @is_key(from)
  }

  claim every other: PageNumber { other == to or not @is_key(other) or old @is_key(other) }
  claim every other, _ in old @keys {
    if result and other != from {
      identical(@drawing_on(other), old @drawing_on(other))
        and @by_hand(other, to) == old @by_hand(other, from)
        and @by_hand(to, other) == old @by_hand(from, other)
    }
  }

  claim every one, _ in old @keys {
    every other, _ in old @keys {
      one == from or other == from or @by_hand(one, other) == old @by_hand(one, other)
    }
  }

  if @keys.has(to) or not @keys.has(from) { return false }
  key = @keys.swap_remove(from) else panic("the key was just found")
  @keys[to] = key
  true
}

// A drawing passes its choices made by hand to its twin, if it has one. Otherwise, a stroke that
// was paired by hand with both neighbors leaves its two partners paired by hand.
pub fn Book.remove_key(edit self, page: PageNumber) {
  claim not @is_key(page)
  claim every other: PageNumber {
    other == page or identical(@drawing_on(other), old @drawing_on(other))
  }

  // Tearing out a twin never loses a choice made by hand between it and its other neighbor.
  claim if @span_at(page) is some(span) {
    every link: Link {
      if is_passed_on(old self, span, page, link) { @is_in_force(span.from, span.to, link) }
    }
  }

  // A choice between two other drawings gives way only to one that's passed on.
  claim every from, _ in @keys {
    every to, _ in @keys {
      every link in old @by_hand(from, to).links {
        if old @is_in_force(from, to, link) {
          @by_hand(from, to).links.has(link)
            or (@span_at(page) is some(span)
              and is_replaced(old self, span, page, if from < to { link } else { link.reversed() }))
        }
      }
    }
  }

  // Only the two that become neighbors can gain any.
  claim every from, _ in @keys {
    every to, _ in @keys {
      @by_hand(from, to) == old @by_hand(from, to)
        or (@span_at(page) is some(span) and (span.from, span.to) == (min(from, to), max(from, to)))
    }
  }

  // They gain what's passed on and each route whose ends were free, and nothing else.
  claim if @span_at(page) is some(span) {
    every link: Link {
      @is_in_force(span.from, span.to, link)
        == (is_passed_on(old self, span, page, link)
          or (not is_replaced(old self, span, page, link)
            and (old @is_in_force(span.from, span.to, link)
              or (is_route(old self, span, page, link) and is_free(old self, span, link)))))
    }
  }

  gap = @gap_around(page)
  routes = if gap is some(span) { @routes(span, page) } else { Pairing() }
  passed = if gap is some(span) { @passed_on(span, page) } else { Pairing() }
  _ = @keys.swap_remove(page)
  prove every from, _ in @keys {
    every to, _ in @keys { @by_hand(from, to) == old @by_hand(from, to) }
  }

  prove if (old self).ignores_order() { @ignores_order() }
  spec torn = self
  if gap is some(span) {
    prove every link: Link {
      is_replaced(old self, span, page, link)
        == any rival in passed.links { rival.shares_stroke(link) }
    }

    @offer_by_hand(span, routes)
    spec joined = self
    prove every link: Link {
      @is_in_force(span.from, span.to, link)
        == (old @is_in_force(span.from, span.to, link)
          or (routes.links.has(link) and is_free(old self, span, link)))
    }

    @impose_by_hand(span, passed)
    prove differs_only_in_pairing(torn, self, span)
    prove every link: Link {
      @is_in_force(span.from, span.to, link)
        == (passed.links.has(link)
          or (not is_replaced(old self, span, page, link)
            and joined.is_in_force(span.from, span.to, link)))
    }

    prove every link: Link {
      if old @is_in_force(span.to, span.from, link) {
        @by_hand(span.to, span.from).links.has(link)
          or is_replaced(old self, span, page, link.reversed())
      }
    }
  }

  prove every other: PageNumber { @is_key(other) == torn.is_key(other) }
  prove @span_at(page) == gap
}

// The span from the key before a page to the key after it.
fn Book.gap_around(self, page: PageNumber) -> Span? {
  claim if result is some(span) {
    span.from < page < span.to
      and @is_key(span.from)
      and @is_key(span.to)
      and every other, _ in @keys { other <= span.from or other == page or other >= span.to }
  }

  claim every from, _ in @keys {
    every to, _ in @keys {
      if from < page < to { result is not none }
    }
  }

  Span { from: try @key_before(page), to: try @key_after(page) }
}

fn Book.routes(self, span: Span, page: PageNumber) -> Pairing {
  claim every link: Link { result.links.has(link) == is_route(self, span, page, link) }

  @in_force(span.from, page).followed_by(@in_force(page, span.to))
}

// What a drawing leaves to the twin before it and to the twin after it, if it has them.
fn Book.passed_on(self, span: Span, page: PageNumber) -> Pairing {
  claim every link: Link {
    result.links.has(link) == is_passed_on(self, span, page, link)
  }

  claim every link in result.links {
    link.fits(@drawing_or_blank(span.from), @drawing_or_blank(span.to))
  }

  (earlier, later) = (@drawing_or_blank(span.from), @drawing_or_blank(span.to))
  torn = @drawing_or_blank(page)
  (arriving, leaving) = (@in_force(span.from, page), @in_force(page, span.to))
  var back = Pairing(), forward = Pairing()
  if arriving.leaves_twins(earlier, torn) { back = leaving.starting_in(earlier, torn) }
  if leaving.leaves_twins(torn, later) {
    forward = arriving.reversed().starting_in(later, torn).reversed()
  }

  prove arriving.leaves_twins(earlier, torn) == are_twins(self, span.from, page)
  prove leaving.leaves_twins(torn, later) == are_twins(self, page, span.to)
  prove every link: Link {
    back.links.has(link) == is_passed_back(self, span, page, link)
  }

  prove every link: Link {
    arriving.reversed().links.has(link.reversed()) == arriving.links.has(link)
  }

  prove every link: Link {
    forward.links.has(link)
      == (leaving.leaves_twins(torn, later)
        and arriving.reversed().starting_in(later, torn).links.has(link.reversed()))
  }

  prove every link: Link {
    forward.links.has(link) == is_passed_forward(self, span, page, link)
  }

  // With a twin on each side, every choice pairs a stroke with itself, so no two can clash.
  prove if are_twins(self, page, span.to) {
    every link in back.links { link.is_remembered(earlier, later) }
  }

  prove if are_twins(self, span.from, page) {
    every link in forward.links { link.is_remembered(earlier, later) }
  }

  prove every one in back.links {
    every other in forward.links { one == other or not one.shares_stroke(other) }
  }

  back.joined(forward)
}

// The choices made by hand, less those that have lost a stroke.
fn Book.in_force(self, from: PageNumber, to: PageNumber) -> Pairing {
  claim every link: Link { result.links.has(link) == @is_in_force(from, to, link) }

  @by_hand(from, to).fitting(@drawing_or_blank(from), @drawing_or_blank(to))
}

// Adds the links whose strokes have no choice made by hand. An old book may have a pairing for each
// order, and this isn't the owner's change to them, so both stay.
fn Book.offer_by_hand(edit self, span: Span, offered: Pairing) {
  proved require @is_key(span.from) and @is_key(span.to)
  claim differs_only_in_pairing(old self, self, span)
  claim every link: Link {
    if old @is_in_force(span.to, span.from, link) { @by_hand(span.to, span.from).links.has(link) }
  }

  claim every link: Link {
    if link.fits(@drawing_or_blank(span.from), @drawing_or_blank(span.to)) {
      @by_hand(span.from, span.to).links.has(link)
        == (old @by_hand(span.from, span.to).links.has(link)
          or (offered.links.has(link) and is_free(old self, span, link)))
    }
  }

  if offered.links.is_empty() { return }
  standing = @in_force(span.from, span.to)
  forward = standing.joined(offered)
  prove every link in offered.links {
    is_free(self, span, link) == every rival in standing.links { not rival.shares_stroke(link) }
  }

  if @by_hand(span.to, span.from) == @by_hand(span.from, span.to).reversed() {
    prove every link: Link {
      if @is_in_force(span.to, span.from, link) {
        @is_in_force(span.from, span.to, link.reversed())
      }
    }

    prove every link: Link {
      if @is_in_force(span.to, span.from, link) { forward.reversed().links.has(link) }
    }

    @put_by_hand(span, forward)
  } else {
    @put_each_order(span, forward, @in_force(span.to, span.from).joined(forward.reversed()))
  }
}

// Adds links in place of any choices that their strokes had. An old book keeps its other choices
// for each order.
fn Book.impose_by_hand(edit self, span: Span, imposed: Pairing) {
  proved require @is_key(span.from) and @is_key(span.to)
  claim differs_only_in_pairing(old self, self, span)
  claim every link: Link {
    @by_hand(span.from, span.to).links.has(link)
      == is_in_join(imposed, old @by_hand(span.from, span.to).links, link)
  }

  claim every link in old @by_hand(span.to, span.from).links {
    @by_hand(span.to, span.from).links.has(link)
      or any rival in imposed.links { rival.shares_stroke(link.reversed()) }
  }

  if imposed.links.is_empty() { return }
  (forward, backward) = (@by_hand(span.from, span.to), @by_hand(span.to, span.from))
  if backward == forward.reversed() {
    @put_by_hand(span, imposed.joined(forward))
  } else {
    @put_each_order(span, imposed.joined(forward), imposed.reversed().joined(backward))
  }
}

fn Book.put_each_order(edit self, span: Span, forward: Pairing, backward: Pairing) {
  proved require @is_key(span.from) and @is_key(span.to) and not @ignores_order()
  claim @by_hand(span.from, span.to) == forward and @by_hand(span.to, span.from) == backward
  claim differs_only_in_pairing(old self, self, span)

  (earlier_id, later_id) = (@keys[span.from].id, @keys[span.to].id)
  @keys[span.from].by_hand[later_id] = forward
  @keys[span.to].by_hand[earlier_id] = backward
}

// One stroke on the page is paired by hand with each of the link's two strokes.
pub spec fn is_route(book: Book, span: Span, page: PageNumber, link: Link) -> Bool {
  link.is_pair() and any id, _ in book.drawing_or_blank(page).strokes {
    book.is_in_force(span.from, page, Link { from: link.from, to: id })
      and book.is_in_force(page, span.to, Link { from: id, to: link.to })
  }
}

// Every stroke of each is the same stroke in the other, unchanged, and no choice made by hand stops
// it from being paired with itself.
spec fn are_twins(book: Book, from: PageNumber, to: PageNumber) -> Bool {
  (earlier, later) = (book.drawing_or_blank(from), book.drawing_or_blank(to))
  earlier.is_repeated_in(later) and later.is_repeated_in(earlier) and every link: Link {
    if book.is_in_force(from, to, link) { link.is_remembered(earlier, later) }
  }
}

// The page's drawing has a twin at one end of the span, and this is a choice made by hand between
// it and the other end, with the twin's stroke in place of its own.
spec fn is_passed_on(book: Book, span: Span, page: PageNumber, link: Link) -> Bool {
  opaque
  is_passed_back(book, span, page, link) or is_passed_forward(book, span, page, link)
}

spec fn is_passed_back(book: Book, span: Span, page: PageNumber, link: Link) -> Bool {
  (twin, torn) = (book.drawing_or_blank(span.from), book.drawing_or_blank(page))
  are_twins(book, span.from, page) and any choice: Link {
    book.is_in_force(page, span.to, choice)
      and link.to == choice.to
      and stands_for(twin, link.from, torn, choice.from)
  }
}

spec fn is_passed_forward(book: Book, span: Span, page: PageNumber, link: Link) -> Bool {
  (twin, torn) = (book.drawing_or_blank(span.to), book.drawing_or_blank(page))
  are_twins(book, page, span.to) and any choice: Link {
    book.is_in_force(span.from, page, choice)
      and link.from == choice.from
      and stands_for(twin, link.to, torn, choice.to)
  }
}

spec fn is_replaced(book: Book, span: Span, page: PageNumber, link: Link) -> Bool {
  opaque
  any rival: Link {
    is_passed_on(book, span, page, rival) and rival.shares_stroke(link)
  }
}

// Neither of the link's strokes has a choice made by hand in this span.
spec fn is_free(book: Book, span: Span, link: Link) -> Bool {
  every other in book.by_hand(span.from, span.to).links {
    not (book.is_in_force(span.from, span.to, other) and other.shares_stroke(link))
  }
}
