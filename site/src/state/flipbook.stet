// The open flipbook, and the page that it's open at.
import storage
import ../rules/book { Book, PageNumber }
import ../rules/motion { Motion }
import ../rules/pages { marks_on }
import ../rules/sample { sample_drawings }

live saved = storage.slot("flipbook", Book(sample_drawings()))

pub var page: PageNumber = 1

pub live book = @saved.value
pub live key_pages = @book.key_pages()
pub live last_key = @key_pages.last() else 1
pub live is_on_key = @book.is_key(@page)

// A key page needs no motion, so none is planned while someone is drawing.
pub live span_around = if @is_on_key { none } else { @book.span_at(@page) }
pub live motion = @span_around.map(span => Motion(@book, span))
pub live marks = marks_on(@book, @page, motion: @motion)

pub fn open_at(number: PageNumber) { @page = number }
