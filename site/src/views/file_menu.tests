import test_tabs { BrowserTab, open_tab }
import ../rules/book { Span }
import ../rules/drawing { Drawing }
import ../rules/sketches { pair, through }
import ../visitor {
  click_all, counter, drag, expect_own_numbers, move_to, paths, rolling_ball, rows, rows_by_hand,
  striding_statue, tear_out, turn_and_trace,
}

with test_tabs

fn choose(tab: BrowserTab, item: Str) {
  tab.click("File")
  tab.click(item)
}

fn open_copy(tab: BrowserTab, text: Str) {
  tab.add_file("statues.json", "application/json", text.bytes)
  tab.type("Saved copy", "statues.json")
}

test "the sample makes way at once, with the pencil in hand" {
  tab = open_tab("/")
  tab.click("Erase")
  tab.click("Start your own")
  expect counter(tab) == "Page 1 of 1" and paths(tab) == []
  expect tab.attribute("Draw", "aria-pressed") == "true"
  choose(tab, "Open the sample")
  expect counter(tab) == "Page 1 of 49"
}

test "someone's own work is replaced only if they agree, and Undo brings it back" {
  tab = rolling_ball()
  tab.click("Start over")
  tab.click("Cancel")
  expect counter(tab) == "Page 1 of 13"
  tab.click("Start over")
  tab.click("Replace")
  expect counter(tab) == "Page 1 of 1"
  tab.click("Undo")
  expect counter(tab) == "Page 1 of 13"
}

test "a saved copy opens in another browser, and a damaged one changes nothing" {
  tab = rolling_ball()
  choose(tab, "Save a copy")
  saved = tab.downloads()[0].text()
  friend = open_tab("/", browser: "friend")
  open_copy(friend, saved.replace("[13,", "[0,"))
  expect friend.is_visible("That file isn't a flipbook that was saved here.")
  expect counter(friend) == "Page 1 of 49"
  open_copy(friend, saved)
  expect counter(friend) == "Page 1 of 13" and paths(friend) == ["M100,50L100,50"]
}

test "a copy is refused if it has run out of ids, or has a pairing for a drawing that's yet to come" {
  tab = rolling_ball()
  choose(tab, "Save a copy")
  (sound, damaged) = each(
    (`"next_id":2`, `"next_id":9223372036854775807`),
    (`"by_hand":[]`, `"by_hand":[[2,{"links":[{"from":0}]}]]`),
  )
  open_copy(tab, tab.downloads()[0].text().replace(sound, damaged))
  expect tab.is_visible("That file isn't a flipbook that was saved here.")
}

test "a saved copy keeps its page numbers and its pairings made by hand" {
  tab = rolling_ball()
  tab.type("Move to page", "5")
  click_all(tab, ["Move", "Fix pairings", "Stroke 1 on page 5", "Let it fade", "Done"])

  choose(tab, "Save a copy")
  friend = open_tab("/", browser: "friend")
  open_copy(friend, tab.downloads()[0].text())
  expect counter(friend) == "Page 5 of 13"
  friend.click("Fix pairings")
  expect rows_by_hand(friend) == ["1@5"]
}

test "a tracing of a tracing outlasts tearing out, Undo, a reload, a copy and a move" {
  tab = striding_statue()
  turn_and_trace(tab)
  tear_out(tab, 13)
  expect_own_numbers(tab, 1, 25)
  click_all(tab, ["Undo", "Redo"])
  tab.reload()
  expect_own_numbers(tab, 1, 25)

  choose(tab, "Save a copy")
  friend = open_tab("/", browser: "friend")
  open_copy(friend, tab.downloads()[0].text())
  expect_own_numbers(friend, 1, 25)
  move_to(friend, "30")
  expect_own_numbers(friend, 25, 30)
}

test "a book from before strokes remembered knows only what's traced from it now" {
  tab = open_tab("/")
  key = `"drawing":{"strokes":[[0,{"points":[{"x":100,"y":50}]}]],"next_id":1}`
  saved = `{"keys":[[1,{"id":0,KEY}],[13,{"id":1,KEY}]],"next_id":2}`.replace("KEY", key)
  if each(true, false) {
    tab.store(:unsent, "flipbook", saved)
    tab.reload()
  } else {
    open_copy(tab, saved)
  }

  // The exact copy on page 13 isn't traced again, but it's lost once it has gone far enough.
  click_all(tab, ["Key drawing on page 13", "Trace it all"])
  drag(tab, [(100, 50), (1150, 750)])
  turn_and_trace(tab)
  drag(tab, [(1150, 750), (100, 60)])
  tab.click("Fix pairings")
  expect rows(tab) == ["1@13, 1@25"]
  tab.click("1 → 13")
  expect rows(tab) == ["1@1", "1@13"]
}

// The first version could save a pairing for each order of two drawings.
fn old_book() -> Text {
  dots = Drawing(List.filled(3, through([(9, 9)])))
  var book = Book([dots, dots])
  book.choose(Span { from: 1, to: 13 }, pair(0, 0))
  json.encode(book).replace(`"by_hand":[]`, `"by_hand":[[0,{"links":[{"from":2,"to":1}]}]]`)
}

test "in an old book or copy, a new choice keeps those that were made in the other order" {
  tab = open_tab("/")
  if each(true, false) {
    tab.store(:local, "flipbook", old_book())
    tab.reload()
  } else {
    open_copy(tab, old_book())
  }

  click_all(tab, ["Fix pairings", "Stroke 3 on page 1", "Let it fade"])
  expect rows_by_hand(tab) == ["1@1, 1@13", "2@1, 3@13", "3@1"]
}

test "the animation has each page in its turn" {
  tab = rolling_ball()
  choose(tab, "Download the animation")
  film = tab.downloads()[0].text()
  frames = film.lines().filter(line => line.contains("<animate"))
  expect frames.size == 13

  // Twelve pages of 80 ms and a last one of 800 ms make 1,760 ms.
  expect frames[3].contains("d='M150,50L") and frames[3].contains(";0.13636;0.18182' dur='1760ms'")
  expect frames[12].contains("d='M420,50L420,50'") and frames[12].contains(";0.54545;1.00000'")
}
