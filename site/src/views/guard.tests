import test_tabs { TabStorageArea, css, open_tab, wait }
import ../visitor { counter, drag, open_with, rolling_ball, statue_loop, traced_statue }

with test_tabs

test "the page turns only while the guard's eyes are drawn shut" {
  tab = rolling_ball()
  tab.set_frame_rate(25)
  tab.click("Sneak past the guard")
  var seen: List<Text> = [counter(tab)], was_shut = false
  for _ in 0..200 {
    wait(40ms)
    is_shut = tab.count(css(".open-eye")) == 0 and tab.count(css(".shut-eye")) == 2
    if seen.last() != counter(tab) {
      expect was_shut and is_shut
      seen.push(counter(tab))
    }

    was_shut = is_shut
    if tab.is_visible("The statues moved again!") { break }
  }

  expect seen == List.filled_by(13, index => "Page {index + 1} of 13")
  expect tab.is_visible("The statues moved again!")
}

test "sneaking takes over from playing on the same page, and waits for a blink" {
  tab = rolling_ball()
  tab.click("Play")
  wait(540ms)
  tab.click("Sneak past the guard")
  wait(800ms)
  expect counter(tab) == "Page 7 of 13" and tab.count(css(".open-eye")) == 2
}

test "poking the guard makes him blink at once" {
  tab = open_tab("/")
  tab.click("Make the guard blink")
  wait(300ms)
  expect counter(tab) == "Page 4 of 49"
}

test "the guard talks a beginner through the first two drawings" {
  tab = open_with([])
  remark = css("#remark")
  expect tab.has_text(remark, "Draw me a statue")
  drag(tab, [(300, 300)])
  expect tab.has_text(remark, "turn the page")
  tab.click("Turn the page")
  expect tab.has_text(remark, "Draw it again")
  drag(tab, [(400, 300)])
  expect tab.has_text(remark, "Sneak past the guard")
}

test "the guard and the help teach gathering" {
  tab = traced_statue()
  expect tab.has_text(css("#remark"), "draw a loop round them")
  drag(tab, statue_loop)
  expect tab.has_text(css("#remark"), "move them all")
  tab.resize(390, 740)
  tab.click("How it works")
  expect 0.0 < tab.bounding_box(css("b", text: "Gather strokes")).y < 400.0
  expect tab.is_visible("Gather strokes") and tab.is_visible("Let go of gathered strokes")
}

test "the guard says so if what was saved can't be read" {
  tab = open_tab("/")
  tab.store(each(TabStorageArea.local, :unsent), "flipbook", "rubble")
  tab.reload()
  expect tab.has_text(css("#remark"), "couldn't read") and counter(tab) == "Page 1 of 49"
}
