// What each page of a flipbook shows.
import ./book { Book, PageNumber, Span }
import ./drawing { Drawing }
import ./mark { Mark }
import ./motion { Motion }
import ./pairing { Link, Pairing }
import ./stroke { Point }

// A motion takes a while to plan, so the caller keeps the one for the page's span, if it has one.
pub fn marks_on(book: Book, page: PageNumber, motion: Motion? = none) -> List<Mark> {
  // A key drawing appears exactly as drawn on its own page, whatever the motion is.
  claim if book.drawing_on(page) is some(drawing) {
    result.size == drawing.strokes.size
      and every i, stroke in drawing.strokes.values() { result[i].is_exactly(stroke) }
  }

  claim if not book.is_key(page) and motion is some(planned) {
    identical(result, planned.marks_on(page).map(entry => entry.1))
  }

  if book.drawing_on(page) is some(drawing) { return drawing.strokes.values().map(Mark.new) }
  between = motion else return []
  between.marks_on(page).map(((_, mark)) => mark)
}

// Turns a filled-in page into a key drawing, without the strokes that were fading on it.
pub fn make_key(edit book: Book, page: PageNumber) {
  claim every other: PageNumber {
    if old book.is_key(other) {
      identical(book.drawing_on(other), old book.drawing_on(other))
    }
  }

  claim every other: PageNumber {
    book.is_key(other)
      == (old book.is_key(other) or (other == page and old book.span_at(page) is not none))
  }

  // The other keys keep their pairings made by hand, even the two that this one comes between.
  claim every from: PageNumber {
    every to: PageNumber {
      if old book.is_key(from) and old book.is_key(to) {
        book.by_hand(from, to) == old book.by_hand(from, to)
      }
    }
  }

  // It follows the nearer drawing, which is the later one on a page that's exactly halfway.
  claim if not old book.is_key(page) and old book.span_at(page) is some(split) {
    has_ink_of(
      book.drawing_or_blank(page),
      old book.drawing_or_blank(
        if page * 2 < split.from + split.to { split.from } else { split.to }
      ),
    )
  }

  // No stroke that was more than half solid is lost.
  claim if not old book.is_key(page) and old book.span_at(page) is some(split) {
    every entry in Motion(old book, split).marks_on(page) {
      if entry.1.opacity > 0.5 { is_caught(book, split, page, entry.0, entry.1) }
    }
  }

  claim if not old book.is_key(page) and old book.span_at(page) is some(split) {
    every link in old book.by_hand(split.from, split.to).links {
      if is_in_force(old book, split.from, split.to, link) { runs_through(book, split, page, link) }
    }
  }

  if book.is_key(page) { return }
  span = book.span_at(page) else return
  earlier = book.drawing_or_blank(span.from)
  later = book.drawing_or_blank(span.to)
  by_hand = book.by_hand(span.from, span.to)
  middle = caught_on(page, earlier, Motion(book, span))
  book.put_drawing(page, middle)

  // The new drawing has the earlier one's ids, so each pairing made by hand runs on through it.
  book.put_by_hand(Span { from: span.from, to: page }, first_half(by_hand, earlier, later))
  book.put_by_hand(Span { from: page, to: span.to }, by_hand)
}

// It has a stroke for each of the model's and no more, in the same order, brushes and materials.
spec fn has_ink_of(drawing: Drawing, model: Drawing) -> Bool {
  drawing.strokes.keys() == model.strokes.keys() and every id, was in model.strokes {
    drawing.strokes.get(id) is some(now) and (now.brush, now.material) == (was.brush, was.material)
  }
}

// The page's drawing has a pair's stroke where its mark was, or a fading stroke exactly as drawn.
spec fn is_caught(book: Book, span: Span, page: PageNumber, link: Link, mark: Mark) -> Bool {
  any _, stroke in book.drawing_or_blank(page).strokes {
    match (link.from, link.to) {
      (some(id), none) => book.drawing_or_blank(span.from).strokes.get(id) == stroke
      (none, some(id)) => book.drawing_or_blank(span.to).strokes.get(id) == stroke
      else => stroke.points == mark.line.map(Point.nearest)
    }
  }
}

// A link was made by hand and its strokes are there, so `Motion.new` has to keep it.
spec fn is_in_force(book: Book, from: PageNumber, to: PageNumber, link: Link) -> Bool {
  book.by_hand(from, to).links.has(link)
    and link.fits(book.drawing_or_blank(from), book.drawing_or_blank(to))
}

// A pair is joined by way of one stroke on the page. A stroke fades out before it, or in after it.
spec fn runs_through(book: Book, span: Span, page: PageNumber, link: Link) -> Bool {
  if link.to is none { return is_in_force(book, span.from, page, link) }
  is_in_force(book, page, span.to, link)
    and (link.from is none
      or is_in_force(book, span.from, page, Link { from: link.from, to: link.from }))
}

fn first_half(by_hand: Pairing, earlier: Drawing, later: Drawing) -> Pairing {
  claim every link in by_hand.links {
    if link.from is not none and link.fits(earlier, later) {
      result.links.has(if link.is_pair() { Link { from: link.from, to: link.from } } else { link })
    }
  }

  var half = Pairing()
  for link in by_hand.links {
    if link.from is none or not link.fits(earlier, later) { continue }
    half.choose(Link { from: link.from, to: if link.is_pair() { link.from } else { none } })
  }

  half
}

fn caught_on(page: PageNumber, earlier: Drawing, motion: Motion) -> Drawing {
  claim every link in motion.pairing.links {
    if link.from is some(id) and earlier.strokes.has(id) {
      result.strokes.has(id) == link.is_pair()
    }
  }

  var caught = earlier
  marks = motion.marks_on(page)
  for at, entry in marks {
    invariant every done in marks[..at] {
      if done.0.from is some(id) and done.0.to is none { not caught.strokes.has(id) }
    }

    invariant every kept in motion.pairing.links {
      if kept.from is some(id) and kept.is_pair() and earlier.strokes.has(id) {
        caught.strokes.has(id)
      }
    }

    (link, mark) = entry
    id = link.from else continue
    if link.is_pair() and earlier.strokes.get(id) is some(stroke) {
      caught.reshape(id, stroke.along(mark.line))
    } else {
      caught.erase(id)
    }
  }

  caught
}
