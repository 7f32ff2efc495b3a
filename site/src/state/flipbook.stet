// The open flipbook, and the page that it's open at.
import storage
import ../rules/book { Book, PageNumber }
import ../rules/drawing { Drawing }
import ../rules/motion { Motion }
import ../rules/pages { marks_on }
import ../rules/sample { sample_drawings }

live saved = storage.slot("flipbook", Book(sample_drawings()), on.outside_change: @revision += 1)

pub var page: PageNumber = 1

// This goes up whenever the page turns or the book changes.
pub var revision = 0

pub live book = @saved.value
pub live key_pages = @book.key_pages()
pub live last_key = @key_pages.last() else 1
pub live drawing = @book.drawing_or_blank(@page)
pub live is_on_key = @book.is_key(@page)

// A key page needs no motion, so none is planned while someone is drawing.
pub live span_around = if @is_on_key { none } else { @book.span_at(@page) }
pub live motion = @span_around.map(span => Motion(@book, span))
pub live marks = marks_on(@book, @page, motion: @motion)

pub fn open_at(number: PageNumber) {
  @page = number
  @revision += 1
}

pub fn put_drawing(changed: Drawing) {
  if changed.strokes == @drawing.strokes { return }
  var edited = copy @book
  edited.put_drawing(@page, changed)
  commit(edited, @page)
}

// Saves an edited book, and opens it at a page.
pub fn commit(edited: Book, number: PageNumber) {
  @saved.set(edited)
  open_at(number)
}
