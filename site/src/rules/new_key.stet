// Making a filled-in page into a key drawing.
import ./book { Book, PageNumber, Span, is_route }
import ./drawing { Drawing, StrokeId }
import ./likeness { Reading }
import ./mark { Mark }
import ./motion { Motion }
import ./pairing { Link, Pairing }
import ./stroke { Point }

// Turns a filled-in page into a key drawing: the nearer one, with its paired strokes as shown.
pub fn make_key(edit book: Book, page: PageNumber) {
  claim every other: PageNumber {
    if old book.is_key(other) {
      identical(book.drawing_on(other), old book.drawing_on(other))
    }
  }

  claim every other: PageNumber {
    book.is_key(other)
      == (old book.is_key(other) or (other == page and old book.span_at(page) is not none))
  }

  // The other keys keep their pairings made by hand, even the two that this one comes between.
  claim every from: PageNumber {
    every to: PageNumber {
      if old book.is_key(from) and old book.is_key(to) {
        book.by_hand(from, to) == old book.by_hand(from, to)
      }
    }
  }

  // The span that the new key splits. There's none unless the page is a filled-in one.
  spec around = if old book.is_key(page) { none } else { old book.span_at(page) }

  // It follows the nearer drawing, which is the later one on a page that's exactly halfway.
  claim if around is some(split) {
    has_ink_of(
      book.drawing_or_blank(page),
      old book.drawing_or_blank(
        if page * 2 < split.from + split.to { split.from } else { split.to }
      ),
    )
  }

  // No stroke that was more than half solid is lost.
  claim if around is some(split) {
    every entry in Motion(old book, split).marks_on(page) {
      if entry.1.opacity > 0.5 { is_caught(book, split, page, entry.0, entry.1) }
    }
  }

  // A choice made by hand still holds, "Let it fade" included.
  claim if around is some(split) {
    every link in old book.by_hand(split.from, split.to).links {
      if old book.is_in_force(split.from, split.to, link) { runs_through(book, split, page, link) }
    }
  }

  // No paired stroke is sent to another partner, even if its pair was automatic.
  claim if around is some(split) {
    every link in Motion(old book, split).pairing.links {
      if link.is_pair() { runs_through(book, split, page, link) }
    }
  }

  // Between the new key and the nearer drawing, each end goes on to where it was going.
  claim if around is some(split) {
    keeps_course(
      book.drawing_or_blank(page),
      old book.drawing_or_blank(if split.is_early(page) { split.from } else { split.to }),
      Motion(old book, split),
      page,
    )
  }

  if book.is_key(page) { return }
  span = book.span_at(page) else return
  is_early = span.is_early(page)
  motion = Motion(book, span)
  nearer = book.drawing_or_blank(if is_early { span.from } else { span.to })

  // The new drawing has the nearer one's ids, so it takes that one's place in the pairing. A fading
  // stroke that it keeps is remembered, and needs no link to stand still.
  near_half = each_to_itself(motion.pairing.links, is_early)
  far_half = motion.pairing.without_automatic_fades(book.by_hand(span.from, span.to))
  book.put_drawing(page, caught_on(page, nearer, motion))
  book.put_by_hand(Span { from: span.from, to: page }, if is_early { near_half } else { far_half })
  book.put_by_hand(Span { from: page, to: span.to }, if is_early { far_half } else { near_half })

  // The book has what was just put in it.
  spec made = book.drawing_or_blank(page)
  prove identical(made.strokes, caught_on(page, nearer, motion).strokes)
  prove identical(book.drawing_or_blank(span.from), old book.drawing_or_blank(span.from))
  prove identical(book.drawing_or_blank(span.to), old book.drawing_or_blank(span.to))
  prove book.by_hand(span.from, page) == if is_early { near_half } else { far_half }
  prove book.by_hand(page, span.to) == if is_early { far_half } else { near_half }

  // A pair runs by way of the stroke that has its id in the nearer drawing.
  prove every id, _ in nearer.strokes { made.strokes.has(id) }
  prove every link in motion.pairing.links {
    if paired_id(link, is_early) is some(id) {
      made.strokes.has(id)
        and book.is_in_force(span.from, page, Link { from: link.from, to: id })
        and book.is_in_force(page, span.to, Link { from: id, to: link.to })
    }
  }

  prove every link in motion.pairing.links {
    if far_half.links.has(link) { runs_through(book, span, page, link) }
  }

  // A fading mark that's more than half solid is the nearer drawing's, and wasn't reshaped.
  prove every link in motion.pairing.links {
    if not link.is_pair() and (if is_early { link.from } else { link.to }) is some(id) {
      made.strokes.has(id) and made.strokes.get(id) == nearer.strokes.get(id)
    }
  }

  prove every entry in motion.marks_on(page) {
    if entry.0.is_pair() { is_caught(book, span, page, entry.0, entry.1) }
  }

  prove every entry in motion.marks_on(page) {
    if not entry.0.is_pair() and entry.1.opacity > 0.5 {
      is_caught(book, span, page, entry.0, entry.1)
    }
  }
}

// It has a stroke for each of the model's and no more, in the same order, brushes and materials,
// and each counts as traced from the model's.
spec fn has_ink_of(drawing: Drawing, model: Drawing) -> Bool {
  drawing.strokes.keys() == model.strokes.keys() and every id, was in model.strokes {
    drawing.strokes.get(id) is some(now)
      and (now.brush, now.material) == (was.brush, was.material)
      and (not model.origins.has(id) or drawing.origins.get(id) == model.origins.get(id))
  }
}

// The page's drawing has a pair's stroke where its mark was, or a fading stroke exactly as drawn.
spec fn is_caught(book: Book, span: Span, page: PageNumber, link: Link, mark: Mark) -> Bool {
  any _, stroke in book.drawing_or_blank(page).strokes {
    match (link.from, link.to) {
      (some(id), none) => book.drawing_or_blank(span.from).strokes.get(id) == stroke
      (none, some(id)) => book.drawing_or_blank(span.to).strokes.get(id) == stroke
      else => stroke.points == mark.line.map(Point.nearest)
    }
  }
}

// A pair is joined by way of one stroke on the page. A stroke that fades does so between the page
// and the farther drawing.
spec fn runs_through(book: Book, span: Span, page: PageNumber, link: Link) -> Bool {
  if link.is_pair() {
    is_route(book, span, page, link)
  } else if span.is_early(page) {
    book.is_in_force(page, span.to, link)
  } else {
    book.is_in_force(span.from, page, link)
  }
}

spec fn keeps_course(made: Drawing, nearer: Drawing, motion: Motion, page: PageNumber) -> Bool {
  every entry in motion.marks_on(page) { is_on_course(made, nearer, motion, page, entry.0) }
}

// A pair's stroke faces as the nearer drawing's does. It runs the same way as the earlier one, so
// the later one is read just as it was.
spec fn is_on_course(
  made: Drawing,
  nearer: Drawing,
  motion: Motion,
  page: PageNumber,
  link: Link,
) -> Bool {
  id = paired_id(link, motion.span.is_early(page)) else return true
  made.bearing(id).reading_to(nearer.bearing(id))
    == if motion.span.is_early(page) { Reading {} } else { motion.reading_of(link) }
}

// A pair's stroke in the nearer drawing. A link that fades has none.
fn paired_id(link: Link, is_early: Bool) -> StrokeId? {
  if not link.is_pair() { none } else if is_early { link.from } else { link.to }
}

// Pairs each paired stroke of the nearer drawing with the one that has its id in the new key.
fn each_to_itself(links: [Link], is_early: Bool) -> Pairing {
  claim every link in links {
    if paired_id(link, is_early) is some(id) { result.links.has(Link { from: id, to: id }) }
  }

  var half = Pairing()
  for link in links {
    id = paired_id(link, is_early) else continue
    half.choose(Link { from: id, to: id })
  }

  half
}

// The nearer drawing, with each paired stroke moved to where the page shows it.
fn caught_on(page: PageNumber, nearer: Drawing, motion: Motion) -> Drawing {
  spec is_early = motion.span.is_early(page)
  claim has_ink_of(result, nearer) and keeps_course(result, nearer, motion, page)
  claim every entry in motion.marks_on(page) {
    if paired_id(entry.0, is_early) is some(id) {
      result.strokes.get(id)?.points == entry.1.line.map(Point.nearest)
    }
  }

  claim every id, stroke in nearer.strokes {
    result.strokes.get(id) == stroke
      or any link in motion.pairing.links { paired_id(link, is_early) == id }
  }

  var caught = nearer
  marks = motion.marks_on(page)
  for at, entry in marks {
    invariant has_ink_of(caught, nearer)
    invariant every done in marks[..at] {
      if paired_id(done.0, is_early) is some(id) {
        caught.strokes.get(id)?.points == done.1.line.map(Point.nearest)
      }
    }

    invariant every id, stroke in nearer.strokes {
      caught.strokes.get(id) == stroke
        or any link in motion.pairing.links { paired_id(link, is_early) == id }
    }

    invariant if is_early { identical(caught.bearings, nearer.bearings) }
    invariant every done in marks[..at] { is_on_course(caught, nearer, motion, page, done.0) }

    (link, mark) = entry
    id = paired_id(link, motion.span.is_early(page)) else continue
    stroke = nearer.strokes.get(id) else panic("a settled link's strokes are there")
    caught.reshape(id, stroke.along(mark.line))

    // A mark runs the way that the earlier stroke does, which may not be the later one's way.
    if not motion.span.is_early(page) {
      caught.put_bearing(id, nearer.bearing(id).read_as(motion.reading_of(link)))
    }
  }

  caught
}
