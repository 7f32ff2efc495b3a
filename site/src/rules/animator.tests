// What tests of the rules do to a book and read from it, as an animator would.
import ./book { Book, PageNumber, Span }
import ./drawing { Drawing }
import ./hold { hold_pose }
import ./mark { Mark }
import ./motion { Motion }
import ./new_key { make_key }
import ./pages { marks_on }
import ./pairing { Link }
import ./piece { turned_round }
import ./sketches { through }
import ./stroke { Stroke }

pub const first_span = Span { from: 1, to: 13 }

pub fn two_keys(earlier: [Stroke], later: [Stroke]) -> Book {
  Book([Drawing(earlier), Drawing(later)])
}

pub fn reshape(edit book: Book, page: PageNumber, id: Int, stroke: Stroke) {
  var drawing = book.drawing_or_blank(page)
  drawing.reshape(id, stroke)
  book.put_drawing(page, drawing)
}

pub fn shown(book: Book, page: PageNumber) -> List<Mark> {
  marks_on(book, page, motion: book.span_at(page).map(span => Motion(book, span)))
}

// There are few pages and few kinds of stroke, so that edits often meet and strokes have copies.
pub type Slot = Int where 0 <= it <= 5
pub type SmallId = Int where 0 <= it <= 3
pub type Choices = List<(SmallId?, SmallId?)>

pub type Edit =
  | draw_dot
  | draw_limb(place: SmallId)
  | trace(SmallId)
  | trace_all
  | erase(SmallId)
  | turn_round
  | join(SmallId?, SmallId?)
  | move(Slot)
  | tear_out
  | make_key
  | hold

// Makes an edit on one of six pages, which start at page 1 and are `spacing` apart.
pub fn Edit.apply(self, edit book: Book, slot: Slot, spacing: Int) {
  page = 1 + slot * spacing
  guide = book.key_before(page).map(key => book.drawing_or_blank(key))
  var drawing = book.drawing_or_blank(page)
  match self {
    :draw_dot => drawing.add(through([(page * 9, 9)]))
    :draw_limb(place) => drawing.add(through([(place * 200, 100), (400, 300)]))
    :trace(id) => drawing.trace(guide else return, Set.of([id]))
    :trace_all => {
      whole = guide else return
      drawing.trace(whole, Set.of(whole.strokes.keys()))
    }
    :erase(id) => drawing.erase(id)
    :turn_round => drawing = turned_round(drawing, drawing.strokes.keys())
    :join(from, to) => join(edit book, page, Link { from, to })
    :move(to) => _ = book.move_key(page, 1 + to * spacing)
    :tear_out => book.remove_key(page)
    :make_key => make_key(edit book, page)
    :hold => _ = hold_pose(edit book, page)
  }

  if self is :draw_dot | :draw_limb(_) | :trace(_) | :trace_all | :erase(_) | :turn_round {
    book.put_drawing(page, drawing)
  }
}

// The dialog offers only the strokes that are there.
fn join(edit book: Book, page: PageNumber, link: Link) {
  span = book.span_at(page) else return
  if link.fits(book.drawing_or_blank(span.from), book.drawing_or_blank(span.to)) {
    book.choose(span, link)
  }
}
