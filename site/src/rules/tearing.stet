// Tearing out a key drawing, and what becomes of the choices that were made by hand for it.
part of book

// Tears out a key drawing. Its two neighbors gain two kinds of choice made by hand:
// - A route is a stroke that was paired by hand with both of them. Its two partners are offered to
//   each other, and become a pair if neither has a choice already.
// - If either neighbor is its twin, its choices with the other are passed on, and overrule any that
//   were waiting.
// Routes are offered whether there's a twin or not. With one they add nothing, since each is also
// a choice that's passed on, as `twin_passes_on_routes` shows.
pub fn Book.remove_key(edit self, page: PageNumber) {
  claim not @is_key(page)
  claim every other: PageNumber {
    other == page or identical(@drawing_on(other), old @drawing_on(other))
  }

  // Tearing out a twin never loses a choice made by hand between it and its other neighbor.
  claim if @span_at(page) is some(span) {
    every link: Link {
      if is_passed_on(old self, span, page, link) { @is_in_force(span.from, span.to, link) }
    }
  }

  // A choice between two other drawings gives way only to one that's passed on.
  claim every from, _ in @keys {
    every to, _ in @keys {
      every link in old @by_hand(from, to).links {
        if old @is_in_force(from, to, link) {
          @by_hand(from, to).links.has(link)
            or (@span_at(page) is some(span)
              and is_replaced(old self, span, page, if from < to { link } else { link.reversed() }))
        }
      }
    }
  }

  // Only the two that become neighbors can gain any.
  claim every from, _ in @keys {
    every to, _ in @keys {
      @by_hand(from, to) == old @by_hand(from, to)
        or (@span_at(page) is some(span) and (span.from, span.to) == (min(from, to), max(from, to)))
    }
  }

  // They gain what's passed on and each route whose ends were free, and nothing else.
  claim if @span_at(page) is some(span) {
    every link: Link {
      @is_in_force(span.from, span.to, link)
        == (is_passed_on(old self, span, page, link)
          or (not is_replaced(old self, span, page, link)
            and (old @is_in_force(span.from, span.to, link)
              or (is_route(old self, span, page, link) and is_free(old self, span, link)))))
    }
  }

  gap = @gap_around(page)
  routes = if gap is some(span) { @routes(span, page) } else { Pairing() }
  passed = if gap is some(span) { @passed_on(span, page) } else { Pairing() }
  _ = @keys.swap_remove(page)
  prove every from, _ in @keys {
    every to, _ in @keys { @by_hand(from, to) == old @by_hand(from, to) }
  }

  prove if (old self).ignores_order() { @ignores_order() }
  spec torn = self
  if gap is some(span) {
    prove every link: Link {
      is_replaced(old self, span, page, link)
        == any rival in passed.links { rival.shares_stroke(link) }
    }

    @offer_by_hand(span, routes)
    spec joined = self
    prove every link: Link {
      @is_in_force(span.from, span.to, link)
        == (old @is_in_force(span.from, span.to, link)
          or (routes.links.has(link) and is_free(old self, span, link)))
    }

    @impose_by_hand(span, passed)
    prove differs_only_in_pairing(torn, self, span)
    prove every link: Link {
      @is_in_force(span.from, span.to, link)
        == (passed.links.has(link)
          or (not is_replaced(old self, span, page, link)
            and joined.is_in_force(span.from, span.to, link)))
    }

    prove every link: Link {
      if old @is_in_force(span.to, span.from, link) {
        @by_hand(span.to, span.from).links.has(link)
          or is_replaced(old self, span, page, link.reversed())
      }
    }
  }

  prove every other: PageNumber { @is_key(other) == torn.is_key(other) }
  prove @span_at(page) == gap
}

// The only choice that twins can have between them pairs a stroke with itself. So that half of a
// route just names the twin's stroke, and the whole route is its other half, passed on.
pub proof fn twin_passes_on_routes(book: Book, span: Span, page: PageNumber, link: Link) {
  require are_twins(book, span.from, page) or are_twins(book, page, span.to)
  require is_route(book, span, page, link)
  claim is_passed_on(book, span, page, link)
}

// The span from the key before a page to the key after it.
fn Book.gap_around(self, page: PageNumber) -> Span? {
  claim if result is some(span) {
    span.from < page < span.to
      and @is_key(span.from)
      and @is_key(span.to)
      and every other, _ in @keys { other <= span.from or other == page or other >= span.to }
  }

  claim every from, _ in @keys {
    every to, _ in @keys {
      if from < page < to { result is not none }
    }
  }

  Span { from: try @key_before(page), to: try @key_after(page) }
}

fn Book.routes(self, span: Span, page: PageNumber) -> Pairing {
  claim every link: Link { result.links.has(link) == is_route(self, span, page, link) }

  @in_force(span.from, page).followed_by(@in_force(page, span.to))
}

// What a drawing leaves to the twin before it and to the twin after it, if it has them.
fn Book.passed_on(self, span: Span, page: PageNumber) -> Pairing {
  claim every link: Link {
    result.links.has(link) == is_passed_on(self, span, page, link)
  }

  claim every link in result.links {
    link.fits(@drawing_or_blank(span.from), @drawing_or_blank(span.to))
  }

  (earlier, later) = (@drawing_or_blank(span.from), @drawing_or_blank(span.to))
  torn = @drawing_or_blank(page)
  (arriving, leaving) = (@in_force(span.from, page), @in_force(page, span.to))
  var back = Pairing(), forward = Pairing()
  if arriving.leaves_twins(earlier, torn) { back = leaving.starting_in(earlier, torn) }
  if leaving.leaves_twins(torn, later) {
    forward = arriving.reversed().starting_in(later, torn).reversed()
  }

  prove arriving.leaves_twins(earlier, torn) == are_twins(self, span.from, page)
  prove leaving.leaves_twins(torn, later) == are_twins(self, page, span.to)
  prove every link: Link {
    back.links.has(link) == is_passed_back(self, span, page, link)
  }

  prove every link: Link {
    arriving.reversed().links.has(link.reversed()) == arriving.links.has(link)
  }

  prove every link: Link {
    forward.links.has(link)
      == (leaving.leaves_twins(torn, later)
        and arriving.reversed().starting_in(later, torn).links.has(link.reversed()))
  }

  prove every link: Link {
    forward.links.has(link) == is_passed_forward(self, span, page, link)
  }

  // With a twin on each side, every choice pairs a stroke with itself, so no two can clash.
  prove if are_twins(self, page, span.to) {
    every link in back.links { link.is_remembered(earlier, later) }
  }

  prove if are_twins(self, span.from, page) {
    every link in forward.links { link.is_remembered(earlier, later) }
  }

  prove every one in back.links {
    every other in forward.links { one == other or not one.shares_stroke(other) }
  }

  back.joined(forward)
}

// The choices made by hand, less those that have lost a stroke.
fn Book.in_force(self, from: PageNumber, to: PageNumber) -> Pairing {
  claim every link: Link { result.links.has(link) == @is_in_force(from, to, link) }

  @by_hand(from, to).fitting(@drawing_or_blank(from), @drawing_or_blank(to))
}

// Adds the links whose strokes have no choice made by hand.
fn Book.offer_by_hand(edit self, span: Span, offered: Pairing) {
  proved require @is_key(span.from) and @is_key(span.to)
  claim differs_only_in_pairing(old self, self, span)
  claim every link: Link {
    if old @is_in_force(span.to, span.from, link) { @by_hand(span.to, span.from).links.has(link) }
  }

  claim every link: Link {
    if link.fits(@drawing_or_blank(span.from), @drawing_or_blank(span.to)) {
      @by_hand(span.from, span.to).links.has(link)
        == (old @by_hand(span.from, span.to).links.has(link)
          or (offered.links.has(link) and is_free(old self, span, link)))
    }
  }

  if offered.links.is_empty() { return }
  standing = @in_force(span.from, span.to)
  forward = standing.joined(offered)
  prove every link in offered.links {
    is_free(self, span, link) == every rival in standing.links { not rival.shares_stroke(link) }
  }

  prove if not @has_two_orders(span) {
    every link: Link {
      if @is_in_force(span.to, span.from, link) {
        @is_in_force(span.from, span.to, link.reversed())
      }
    }
  }

  prove if not @has_two_orders(span) {
    every link: Link {
      if @is_in_force(span.to, span.from, link) { forward.reversed().links.has(link) }
    }
  }

  @amend_by_hand(span, forward, was => was.in_force(span.to, span.from).joined(forward.reversed()))
}

// Adds links in place of any choices that their strokes had.
fn Book.impose_by_hand(edit self, span: Span, imposed: Pairing) {
  proved require @is_key(span.from) and @is_key(span.to)
  claim differs_only_in_pairing(old self, self, span)
  claim every link: Link {
    @by_hand(span.from, span.to).links.has(link)
      == is_in_join(imposed, old @by_hand(span.from, span.to).links, link)
  }

  claim every link in old @by_hand(span.to, span.from).links {
    @by_hand(span.to, span.from).links.has(link)
      or any rival in imposed.links { rival.shares_stroke(link.reversed()) }
  }

  if imposed.links.is_empty() { return }
  forward = imposed.joined(@by_hand(span.from, span.to))
  @amend_by_hand(span, forward, was => imposed.reversed().joined(was.by_hand(span.to, span.from)))
}

// Gives a span a new pairing, which is read backward if its drawings trade places. But if a
// first-version book has two orders, both stay, since tearing out isn't the animator's own change
// to them. Only then is `backward` asked for the other order's new pairing.
fn Book.amend_by_hand(edit self, span: Span, forward: Pairing, backward: fn(Book) -> Pairing) {
  proved require @is_key(span.from) and @is_key(span.to)
  claim @by_hand(span.from, span.to) == forward
  claim @by_hand(span.to, span.from)
    == if (old self).has_two_orders(span) { backward(old self) } else { forward.reversed() }
  claim differs_only_in_pairing(old self, self, span)

  if not @has_two_orders(span) { return @put_by_hand(span, forward) }
  opposite = backward(self)
  (earlier_id, later_id) = (@keys[span.from].id, @keys[span.to].id)
  @keys[span.from].by_hand[later_id] = forward
  @keys[span.to].by_hand[earlier_id] = opposite
}

// Whether the span's pairing depends on which drawing comes first.
fn Book.has_two_orders(self, span: Span) -> Bool {
  @by_hand(span.to, span.from) != @by_hand(span.from, span.to).reversed()
}

// One stroke on the page is paired by hand with each of the link's two strokes.
pub spec fn is_route(book: Book, span: Span, page: PageNumber, link: Link) -> Bool {
  link.is_pair() and any id, _ in book.drawing_or_blank(page).strokes {
    book.is_in_force(span.from, page, Link { from: link.from, to: id })
      and book.is_in_force(page, span.to, Link { from: id, to: link.to })
  }
}

// Every stroke of each is the same stroke in the other, unchanged, and no choice made by hand stops
// it from being paired with itself.
spec fn are_twins(book: Book, from: PageNumber, to: PageNumber) -> Bool {
  (earlier, later) = (book.drawing_or_blank(from), book.drawing_or_blank(to))
  earlier.is_repeated_in(later) and later.is_repeated_in(earlier) and every link: Link {
    if book.is_in_force(from, to, link) { link.is_remembered(earlier, later) }
  }
}

// The page's drawing has a twin at one end of the span, and this is a choice made by hand between
// it and the other end, with the twin's stroke in place of its own.
spec fn is_passed_on(book: Book, span: Span, page: PageNumber, link: Link) -> Bool {
  opaque
  is_passed_back(book, span, page, link) or is_passed_forward(book, span, page, link)
}

spec fn is_passed_back(book: Book, span: Span, page: PageNumber, link: Link) -> Bool {
  (twin, torn) = (book.drawing_or_blank(span.from), book.drawing_or_blank(page))
  are_twins(book, span.from, page) and any choice: Link {
    book.is_in_force(page, span.to, choice)
      and link.to == choice.to
      and stands_for(twin, link.from, torn, choice.from)
  }
}

spec fn is_passed_forward(book: Book, span: Span, page: PageNumber, link: Link) -> Bool {
  (twin, torn) = (book.drawing_or_blank(span.to), book.drawing_or_blank(page))
  are_twins(book, page, span.to) and any choice: Link {
    book.is_in_force(span.from, page, choice)
      and link.from == choice.from
      and stands_for(twin, link.to, torn, choice.to)
  }
}

spec fn is_replaced(book: Book, span: Span, page: PageNumber, link: Link) -> Bool {
  opaque
  any rival: Link {
    is_passed_on(book, span, page, rival) and rival.shares_stroke(link)
  }
}

// Neither of the link's strokes has a choice made by hand in this span.
spec fn is_free(book: Book, span: Span, link: Link) -> Bool {
  every other in book.by_hand(span.from, span.to).links {
    not (book.is_in_force(span.from, span.to, other) and other.shares_stroke(link))
  }
}
