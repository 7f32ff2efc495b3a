import test_tabs { wait }
import ../rules/sketches { through }
import ../visitor { counter, drag, open_with, paths, rolling_ball }

with test_tabs

test "playing goes to the last key drawing, with no guide, and round again" {
  tab = rolling_ball()
  tab.click("Play")
  wait(540ms)
  expect counter(tab) == "Page 7 of 13"
  wait(700ms)
  expect paths(tab) == ["M420,50L420,50"] and paths(tab, group: "#guide") == []
  wait(660ms)
  tab.click("Play")
  wait(5s)
  expect counter(tab) == "Page 2 of 13"
}

test "playing goes round every page from the first key drawing to the last, and no others" {
  tab = open_with([[], [], [], []])
  tab.click("Tear out")
  tab.set_frame_rate(25)
  tab.click("Play")
  var seen: List<Text> = [counter(tab)]
  for _ in 0..100 {
    wait(40ms)
    if seen.last() != counter(tab) { seen.push(counter(tab)) }
    if seen.size == 26 { break }
  }

  expect seen == List.filled_by(26, index => "Page {13 + index % 25} of 37")
}

test "opening a page stops the playing" {
  tab = rolling_ball()
  tab.click("Play")
  tab.click("Page 4")
  wait(1s)
  expect counter(tab) == "Page 4 of 13" and tab.attribute("Play", "aria-pressed") == "false"
}

test "touching the paper stops the playing, and leaves no mark" {
  tab = rolling_ball()
  tab.click("Play")
  wait(1100ms)
  drag(tab, [(600, 600), (700, 700)])
  wait(1s)
  expect paths(tab) == ["M420,50L420,50"] and tab.is_disabled("Undo")
}

test "one drawing is too few to play" {
  expect open_with([[through([(5, 5)])]]).is_disabled("Play")
}
