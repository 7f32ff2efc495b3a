import test_tabs { BrowserTab, css }
import ../visitor { counter, drag, paths, rolling_ball }

with test_tabs

fn move_to(tab: BrowserTab, page: Str) {
  tab.type("Move to page", page)
  tab.click("Move")
}

test "a key drawing moves to the page that's asked for, and the other stays on its own" {
  tab = rolling_ball()
  move_to(tab, "20")
  expect tab.texts(css(".key")) == ["13", "20"] and counter(tab) == "Page 20 of 20"
  expect tab.is_visible("Key drawing 2") and paths(tab) == ["M100,50L100,50"]
}

test "a key drawing can't land on another, or outside the book" {
  tab = rolling_ball()
  move_to(tab, "13")
  expect tab.is_visible("Page 13 already has a key drawing.")
  move_to(tab, "0")
  expect tab.is_visible("Give a page number from 1 to 999.")
  expect tab.texts(css(".key")) == ["1", "13"] and tab.is_disabled("Undo")
  tab.click("Key drawing on page 13")
  expect tab.value("Move to page") == ""
}

test "tearing a drawing out leaves the other on its page, and can be undone" {
  tab = rolling_ball()
  tab.click("Tear out")
  expect tab.texts(css(".key")) == ["13"] and tab.is_visible("A blank page")
  tab.click("Undo")
  expect paths(tab) == ["M100,50L100,50"]
}

test "a filled-in page can be drawn on only once it's been made a key" {
  tab = rolling_ball()
  tab.click("Page 7")
  drag(tab, [(600, 600)])
  expect tab.is_visible("Filled in between 1 and 13") and paths(tab).size == 1
  expect tab.is_visible("This page was filled in. To change it, make it a key drawing.")
  tab.click("Make it a key drawing")
  drag(tab, [(600, 600)])
  expect tab.texts(css(".key")) == ["1", "7", "13"]
  expect paths(tab) is [ball, "M600,600L600,600"] and ball.starts_with("M260,50L")
}
