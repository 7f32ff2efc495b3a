import ./book { Span }
import ./drawing { Drawing }
import ./sketches { pair, through }
import ./stroke { Stroke }

fn book_of(drawings: [List<Stroke>]) -> Book { Book(drawings.map(strokes => Drawing(strokes))) }

fn frames_in(book: Book) -> List<Text> {
  film_of(book).lines().filter(line => line.contains("<animate")).map(line => Text(line))
}

// Each value that an attribute has in some markup, in order.
fn values(markup: Str, attribute: Str) -> List<Text> {
  markup.split_text(" {attribute}='").list()[1..].map(rest => Text(rest.cut('\'').0))
}

// Where each path in a frame begins.
fn starts(markup: Str) -> Text {
  values(markup, "d").map(path => Text(path.cut('L').0)).join(" ")
}

fn dot(x: Int, y: Int) -> Stroke { through([(x, y)], brush: :line) }

test "a key drawing has its own points, widths and colors, from the bottom stroke up" {
  head = Stroke { ..through([(10, 20)], brush: :body), material: :gold }
  wand = Stroke { ..through([(1, 2), (30, -4), (5, 60)], brush: :line), material: :lapis }
  expect frames_in(book_of([[head, wand], []]))[0].cut_text("/>").1
    == "<g opacity='1.00'>"
      + "<path d='M10,20L10,20' stroke='#7a5210' stroke-width='104.0'/>"
      + "<path d='M10,20L10,20' stroke='#f3c34e' stroke-width='94.0'/>"
      + "</g><g opacity='1.00'>"
      + "<path d='M1,2L1,2 30,-4 5,60' stroke='#233a85' stroke-width='6.0'/>"
      + "</g></g>"
}

test "the film shows the whole paper, and its strokes are round and unfilled" {
  film = film_of(book_of([[dot(1, 1)], []]))
  expect film.lines().filter(line => not line.contains("<animate")) == [
    `<svg xmlns="http://www.w3.org/2000/svg" viewBox="0 0 1200 800">`,
    "<title>The Statues Moved Again</title>",
    `<rect width="1200" height="800" fill="#f6eedb"/>`,
    `<g fill="none" stroke-linecap="round" stroke-linejoin="round">`,
    "</g>",
    "</svg>",
  ]
}

test "each span has its own motion, wherever its keys were moved" {
  var book = book_of([[dot(300, 400)], [dot(100, 100)], [dot(300, 100)]])
  expect book.move_key(1, 9) and book.move_key(13, 3) and book.move_key(25, 5)
  expect frames_in(book).map(markup => starts(markup))
    == ["M100,100", "M200,100", "M300,100", "M300,146.9", "M300,250", "M300,353.1", "M300,400"]
}

test "strokes fade out and in" {
  frames = frames_in(book_of([[dot(100, 100)], [], [dot(900, 700)]]))
  expect [1, 4, 7, 13, 16, 25].map(page => values(frames[page - 1], "opacity"))
    == [["1.00"], ["0.84"], ["0.50"], [], ["0.16"], ["1.00"]]
}

test "a later span follows its pairings made by hand" {
  dots = [dot(100, 50), dot(420, 50)]
  var book = book_of([dots, dots, dots])
  book.choose(Span { from: 13, to: 25 }, pair(0, 1))
  frames = frames_in(book)
  expect starts(frames[3]) == "M100,50 M420,50" and starts(frames[15]) == "M150,50 M370,50"
}

test "one page shows at a time, from the first key to the last, in a film of any length" {
  (first, last) = each((2, 3), (5, 30), (2, 999))
  var book = book_of([[], []])
  expect book.move_key(1, first) and book.move_key(13, last)
  frames = frames_in(book)
  expect frames.size == last - first + 1

  var shown_until = "0.00000"
  for index, markup in frames {
    expect values(markup, "display") == [if index == 0 { "inline" } else { "none" }]
    expect markup.contains("<animate attributeName='display' values='none;inline;none' ")
    expect markup.contains(" calcMode='discrete' repeatCount='indefinite'/>")
    expect values(markup, "dur") == ["{(last - first) * 80 + 800}ms"]
    times = values(markup, "keyTimes")[0].split(';').list().map(time => Text(time))
    expect times.size == 3 and times[0] == "0.00000" and times[1] == shown_until
    expect times[2] > times[1]
    shown_until = times[2]
  }

  expect shown_until == "1.00000"
}
