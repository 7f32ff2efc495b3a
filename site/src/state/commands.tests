import test_tabs { open_tab }
import ../rules/sketches { through }
import ../visitor { counter, open_with, paths, press_along }

with test_tabs

test "the arrows move by one page, even from the slider, and stop at the ends" {
  tab = open_tab("/")
  tab.press("left")
  tab.press("right")
  expect counter(tab) == "Page 2 of 49"
  tab.press_in("Flip through the pages", "right")
  expect counter(tab) == "Page 3 of 49"
}

test "typing a page number doesn't change the tool" {
  tab = open_tab("/")
  tab.press("3")
  tab.press_in("Move to page", "4")
  expect tab.attribute("Pose", "aria-pressed") == "true"
}

test "a stroke is dropped if the page turns under it, or a dialog opens over it" {
  set_time_limit(120s)
  tab = open_with([[], []])
  press_along(tab, [(100, 100), (200, 200)])
  expect paths(tab).size == 1
  tab.press(each("n", "f"))
  tab.pointer_up()
  tab.press("escape")
  expect paths(tab) == [] and tab.is_disabled("Undo")
}

test "the guide can be hidden, and comes back for tracing" {
  tab = open_with([[through([(5, 5)])]])
  tab.press("n")
  tab.click("Guides")
  expect paths(tab, group: "#guide") == []
  tab.press("2")
  expect paths(tab, group: "#guide") == ["M5,5L5,5"] and tab.is_checked("Guides")
}

test "the help lists the keys" {
  tab = open_tab("/")
  tab.click("How it works")
  expect tab.is_visible("Make him blink")
}
