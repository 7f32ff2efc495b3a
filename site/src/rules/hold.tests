import json
import ./animator { Edit, Slot, shown }
import ./drawing { Drawing }
import ./mark { Mark }
import ./pairing { Link }
import ./sketches { pair, through }
import ./stroke { Stroke }

// Each page has a dot that's as far across as the page's number.
fn keys_on(pages: [PageNumber]) -> Book {
  var book = Book()
  for page in pages { book.put_drawing(page, Drawing([through([(page, 0)])])) }
  book
}

fn dots(book: Book) -> List<(Int, Int)> {
  book.key_pages().map(page => (Int(page), Int(book.drawing_or_blank(page).strokes[0].points[0].x)))
}

test "later drawings make room, even if they're on the pages that the others move to" {
  var book = keys_on([9, 2, 15, 3, 1, 8])
  expect hold_pose(edit book, 2) == 8
  expect dots(book) == [(1, 1), (2, 2), (8, 2), (9, 3), (14, 8), (15, 9), (21, 15)]
}

test "a hold may fill page 999, and changes nothing if it would go past" {
  (page, last): (PageNumber, PageNumber) =
    each((1, 993), (993, 993), (1, 994), (994, 994), (999, 999))
  before = keys_on([1, last])
  var book = copy before
  if last == 993 {
    expect hold_pose(edit book, page) == page + 6 and dots(book).last() == (999, 993)
  } else {
    expect hold_pose(edit book, page) is none and book == before
  }
}

test "a pose can be held again and again, until the book is full" {
  var book = keys_on([1, 13, 25])
  for _ in 0..162 { expect hold_pose(edit book, 13) == 19 }
  expect hold_pose(edit book, 13) is none
  expect book.key_pages().size == 165 and dots(book).last() == (997, 25)
}

test "a page that isn't a key can't be held, but a key with no strokes can" {
  var book = Book([Drawing(), Drawing()])
  expect hold_pose(edit book, each(4, 20)) is none and book.key_pages() == [1, 13]
  expect hold_pose(edit book, 1) == 7 and book.key_pages() == [1, 7, 19]
}

test "any drawing stands solid and still until its repeat" (
  held: List<Stroke>,
  next: List<Stroke>,
) {
  var book = Book([Drawing(held), Drawing(next)])
  expect hold_pose(edit book, 1) == 7
  for page in 1..=7 { expect shown(book, page) == held.map(Mark.new) }
}

test "choices made by hand go on from the repeat, and are still there if it's torn out" {
  row = Drawing([100, 400, 900].map(x => through([(x, 50)])))
  var book = Book([row, row])
  choices = [pair(0, 1), Link { from: 2 }, Link { to: 2 }]
  for link in choices { book.choose(Span { from: 1, to: 13 }, link) }
  expect hold_pose(edit book, 1) == 7
  expect book.by_hand(1, 7).links == [] and book.by_hand(7, 19).links == choices
  book.remove_key(7)
  expect book.by_hand(1, 19).links == choices
}

fn edited_book(edits: [(Slot, Edit)]) -> Book {
  limbs =
    [100, 300, 500].map(y => Drawing([300, 600].map(x => through([(x, y), (x + 90, y + 200)]))))
  var book = Book(limbs)
  for (slot, change) in edits { change.apply(edit book, slot, 6) }
  book
}

test "a held book plays just as it did, but for six more pages of the held drawing" (
  edits: List<(Slot, Edit)>,
  choice: Slot,
) {
  set_time_limit(120s)
  before = edited_book(edits)
  keys = before.key_pages()
  last = keys.last() else return
  held = keys[choice % keys.size]
  var book = copy before
  repeat = hold_pose(edit book, held)
  expect if last > 993 { repeat is none and book == before } else { repeat == held + 6 }
  if repeat is none { return }
  expect book.key_pages()
    == keys.filter(key => key <= held) + keys.filter(key => key >= held).map(key => key + 6)
  for page in 1..=min(last + 7, 999) {
    expect shown(book, page) == shown(before, if page <= held { page } else { max(page - 6, held) })
  }

  expect book.by_hand(held, held + 6).links == []
  expect Book.from_copy(json.encode(book)) == book
}

test "a repeat has the strokes, origins and bearings that tracing it all would give" (
  edits: List<(Slot, Edit)>,
) {
  var book = edited_book(edits), traced = Drawing()
  held = book.key_pages().last() else return
  guide = book.drawing_or_blank(held)
  traced.trace(guide, Set.of(guide.strokes.keys()))
  page = hold_pose(edit book, held)
  expect (page is none) == (held > 993)
  repeat = book.drawing_or_blank(page else return)
  expect repeat.strokes.map((id, stroke) => (stroke, repeat.origins.get(id), repeat.bearing(id)))
    == traced.strokes.map((id, stroke) => (stroke, traced.origins.get(id), traced.bearing(id)))
}

test "a drawing from before strokes remembered is held still, and its repeat remembers" {
  strokes = `[[0,{"points":[{"x":100,"y":50}]}],[1,{"points":[{"x":100,"y":50}]}]]`
  saved = `{"keys":[[1,{"id":0,"drawing":{"strokes":STROKES,"next_id":2}}]],"next_id":1}`
  var book = Book.from_copy(saved.replace("STROKES", strokes)) else panic("the book is sound")
  expect hold_pose(edit book, 1) == 7
  for page in 1..=7 {
    expect shown(book, page) == List.filled(2, Mark(through([(100, 50)])))
  }

  expect book.drawing_or_blank(7).origins == book.drawing_or_blank(1).origins
}
