// Which two key drawings are being paired by hand, and which stroke has been picked.
import ../rules/book { Span }
import ../rules/motion { Motion }
import ../rules/pairing { Link, Pairing }
import ./flipbook

var wanted_span: Span? = none

// Each of these is one stroke, written as a link that has only that end.
var wanted_pick: Link? = none
pub var hovered: Link? = none

// A pick lapses if another tab changes the book, since its stroke may have gone.
var picked_at = 0

pub live spans = flipbook.key_pages.filter_map(page => flipbook.book.span_at(page))
pub live span = @spans.first_where(other => other == @wanted_span)
pub live motion = @span.map(pages => Motion(flipbook.book, pages))
pub live by_hand = @span.map(pages => flipbook.book.by_hand(pages.from, pages.to)) else Pairing()
pub live picked = if @picked_at == flipbook.revision { @wanted_pick } else { none }

live picked_link =
  @motion?.pairing.links.first_where(link => @picked is some(end) and link.shares_stroke(end))

pub live can_release = @picked_link is some(link) and @by_hand.links.has(link)
pub live lit = if @picked is none { @hovered } else { @picked }

// If another tab tears out one of the drawings, the dialog closes, and mustn't come back by itself.
task forget_lost_span {
  run while @span is none and @wanted_span is not none

  show(none)
}

// Opens the span that leads up to the open page, or else the nearest one.
pub fn open() {
  flipbook.interrupt()
  show(@spans.first_where(pages => pages.to >= min(flipbook.page, flipbook.last_key)))
}

pub fn show(pages: Span?) {
  @wanted_span = pages
  @wanted_pick = none
  @hovered = none
}

pub fn hover(end: Link?) { @hovered = end }

// Picking a stroke in each drawing, in either order, pairs them.
pub fn pick(end: Link) {
  match (@picked, end) {
    (some(Link { from: some(from), .. }), Link { to: some(to), .. }) => choose(Link { from, to })
    (some(Link { to: some(to), .. }), Link { from: some(from), .. }) => choose(Link { from, to })
    else => {
      @wanted_pick = if @picked == end { none } else { end }
      @picked_at = flipbook.revision
    }
  }
}

pub fn fade_picked() { choose(@picked else return) }

pub fn release_picked() {
  var edited = copy flipbook.book
  edited.release(@span else return, @picked else return)
  flipbook.commit(edited, flipbook.page)
}

fn choose(link: Link) {
  var edited = copy flipbook.book
  edited.choose(@span else return, link)
  flipbook.commit(edited, flipbook.page)
}
