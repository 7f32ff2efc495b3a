// The open flipbook, and the page that it's open at.
import router
import storage
import extra/undo { History }
import ../rules/book { Book, PageNumber, most_pages, usual_spacing }
import ../rules/drawing { Drawing }
import ../rules/hold { hold_pose }
import ../rules/motion { Motion }
import ../rules/new_key
import ../rules/pages { marks_on }
import ../rules/sample { sample_drawings }
import ./gathering
import ./shelf

// The pages where a version of the book was made and where it was next changed. Redo opens the
// first and Undo the second, so that what they do is never out of sight.
data Bookmarks { made_on: PageNumber = 1, changed_on: PageNumber = 1 }
data Version { book: Book, bookmarks: Bookmarks }

pub live sample_book = Book(sample_drawings())

var area = shelf.prepare()

live saved = storage.slot(
  shelf.key,
  @sample_book,
  from_text: Book.from_json,
  area: @area,
  on.outside_change: follow_other_tab(),
)

var history = History<Version>.new(max_steps: 100)
var bookmarks = Bookmarks {}
pub var page: PageNumber = 1

// A blank page that was turned to stays in the strip while someone looks back at the others.
var turned_to: PageNumber = 1

// This goes up whenever the page turns or the book changes. A stroke, a playback or a pick that
// began at an earlier revision has been interrupted.
pub var revision = 0

pub live book = @saved.value
pub live is_sample = @book == @sample_book
pub live is_unreadable = @saved.is_unreadable
pub live key_pages = @book.key_pages()
pub live last_key = @key_pages.last() else 1
pub live page_count = max(@last_key, max(@turned_to, @page))
pub live is_on_key = @book.is_key(@page)
pub live drawing = @book.drawing_or_blank(@page)

// A key page needs no motion, so none is planned while someone is drawing.
pub live span_around = if @is_on_key { none } else { @book.span_at(@page) }
pub live motion = @span_around.map(span => Motion(@book, span))
pub live marks = marks_on(@book, @page, motion: @motion)

// The previous key drawing shows faintly through a page that can be drawn on.
live guide_page = if @span_around is none { @book.key_before(@page) } else { none }
pub live guide = @guide_page.map(number => @book.drawing_or_blank(number)) else Drawing()

pub live can_undo = @history.can_undo()
pub live can_redo = @history.can_redo()
live fresh_page = min(@last_key + usual_spacing, most_pages)
pub live can_turn = not @key_pages.is_empty() and @page < @fresh_page and @last_key < most_pages

task guard_unsaved_work {
  run while @saved.has_failed

  await router.ask_before_leaving("This flipbook couldn't be saved. Leave it anyway?")
}

pub fn open_at(number: PageNumber) {
  if number != @page { gathering.let_go() }
  @page = number
  interrupt()
}

pub fn interrupt() { @revision += 1 }

// Opens a blank page after the last key drawing. It becomes a key once it's drawn on.
pub fn turn_page() {
  if not @can_turn { return }
  @turned_to = @fresh_page
  open_at(@fresh_page)
}

pub fn put_drawing(changed: Drawing) {
  if changed.strokes == @drawing.strokes { return }
  var edited = copy @book
  edited.put_drawing(@page, changed)
  commit(edited, @page)
}

// Returns false if that page already has a key drawing.
pub fn move_key(to: PageNumber) -> Bool {
  var edited = copy @book
  if not edited.move_key(@page, to) { return false }
  commit(edited, to)
  true
}

// Returns false if there's no room for the repeat, or for the later drawings.
pub fn hold() -> Bool {
  var edited = copy @book
  repeat = hold_pose(edit edited, @page) else return false
  commit(edited, repeat)
  true
}

pub fn tear_out() {
  var edited = copy @book
  edited.remove_key(@page)
  commit(edited, @page)
}

pub fn make_key() {
  var edited = copy @book
  new_key.make_key(edit edited, @page)
  commit(edited, @page)
}

// Saves an edited book as one step, and opens it at a page.
pub fn commit(edited: Book, number: PageNumber) {
  if edited != @book {
    @bookmarks.changed_on = @page
    @history.record(current_version())
  }

  show(Version { book: edited, bookmarks: Bookmarks { made_on: number } }, number)
}

pub fn take_back() {
  var version = current_version()
  if @history.undo(edit version) { show(version, version.bookmarks.changed_on) }
}

pub fn redo() {
  var version = current_version()
  if @history.redo(edit version) { show(version, version.bookmarks.made_on) }
}

fn current_version() -> Version { Version { book: @book, bookmarks: @bookmarks } }

fn show(version: Version, number: PageNumber) {
  if version.book != @book { gathering.let_go() }
  @saved.set(version.book)
  @bookmarks = version.bookmarks
  @turned_to = number
  open_at(number)
}

// Undo mustn't erase what was drawn in another tab.
fn follow_other_tab() {
  @history.clear()
  gathering.let_go()
  interrupt()
}
