import test_tabs { becomes_true, css, open_tab }
import ./rules/sketches { through }
import ./visitor { counter, drag, expect_runs, flip_to, open_with, paths, rolling_ball }

with test_tabs

test "a first visit opens the sample" {
  tab = open_tab("/")
  expect counter(tab) == "Page 1 of 49" and paths(tab).size == 17
  expect tab.texts(css(".key")) == ["1", "13", "25", "37", "49"]
}

test "README.md's first animation works as it's shown there" {
  tab = open_tab("/")
  tab.click("Start your own")
  drag(tab, [(600, 400), (800, 400)])
  tab.click("Turn the page")
  expect counter(tab) == "Page 13 of 13"
  expect paths(tab, group: "#guide") == ["M600,400L600,400 800,400"]

  drag(tab, [(600, 400), (600, 200)])
  flip_to(tab, 7)
  expect_runs(tab, 1, (600, 400), (741, 259))
  tab.click("Play")
  expect becomes_true(10s, () => paths(tab) == ["M600,400L600,400 600,200"])
}

test "the strip and the slider open key drawings and the pages between" {
  tab = rolling_ball()
  tab.click("Page 4")
  expect counter(tab) == "Page 4 of 13" and paths(tab)[0].starts_with("M150,50L")
  flip_to(tab, 7)
  expect paths(tab)[0].starts_with("M260,50L")
  tab.click("Key drawing on page 13")
  expect paths(tab) == ["M420,50L420,50"]
  expect paths(tab, group: ".key:first-child") == ["M100,50L100,50"]
}

test "a page in a later span shows that span's motion" {
  tab = open_with([[through([(100, 50)])], [through([(420, 50)])], [through([(420, 370)])]])
  tab.click("Page 16")
  expect paths(tab) is [ball] and ball.starts_with("M420,100L")
}

test "on a phone, the drawing, the guard and the play buttons are all in sight" {
  tab = open_tab("/")
  tab.resize(390, 740)
  expect not tab.overflows_horizontally(css("html"))
  (guard, play) = (tab.bounding_box("Make the guard blink"), tab.bounding_box("Play"))
  expect guard.y + guard.height <= play.y and play.y + play.height <= 740.0
}

test "no run of clicks, keys and reloads breaks the page" {
  set_time_limit(120s)
  open_with([[through([(100, 50), (200, 90)])], [through([(420, 50)])]]).run_random_steps(80)
}

test "each thumbnail is its own drawing, and the guide is the drawing just before" {
  tab = open_with([[through([(1, 1)])], [through([(2, 2)])], [through([(3, 3)])]])
  tab.click("Key drawing on page 25")
  expect paths(tab, group: "#guide") == ["M2,2L2,2"]
  expect [1, 13, 25].flat_map(page => paths(tab, group: "#page-{page}"))
    == ["M1,1L1,1", "M2,2L2,2", "M3,3L3,3"]
}

test "a stroke with no partner is solid on its own page, and half gone halfway" {
  tab = open_with([[through([(1, 1)])], []])
  expect tab.attribute(css("#ink .mark"), "opacity") == "1"
  tab.click("Page 7")
  expect tab.attribute(css("#ink .mark"), "opacity") == "0.5"
}
