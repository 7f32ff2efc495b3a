import test_tabs { css, open_tab }
import ../rules/sketches { through }
import ../visitor { counter, drag, flip_to, open_with, paths, turn_and_trace }

with test_tabs

test "an arm that's drawn again over the guide, from the other end, swings through an arc" {
  tab = open_with([])
  expect tab.is_disabled("Turn the page")
  drag(tab, [(300, 300), (500, 300)])
  tab.click("Turn the page")
  expect counter(tab) == "Page 13 of 13" and tab.is_disabled("Turn the page")
  expect paths(tab) == [] and paths(tab, group: "#guide") == ["M300,300L300,300 500,300"]

  drag(tab, [(300, 100), (300, 300)])
  expect paths(tab) == ["M300,100L300,100 300,300"]
  tab.click("Page 7")
  expect paths(tab) is [arm] and arm.starts_with("M300,300L") and arm.ends_with(" 441.4,158.6")
  expect tab.count(css(".trail")) == 1 and paths(tab, group: "#guide") == []
}

test "a blank page waits while the earlier ones are looked at" {
  tab = open_with([[through([(5, 5)])]])
  tab.click("Turn the page")
  flip_to(tab, 6)
  expect counter(tab) == "Page 6 of 13"
}

test "Undo and Redo go to the page that they change" {
  tab = open_with([[], []])
  drag(tab, [(300, 300)])
  tab.click("Key drawing on page 13")
  tab.click("Undo")
  expect counter(tab) == "Page 1 of 13" and paths(tab) == [] and tab.is_disabled("Undo")
  tab.click("Key drawing on page 13")
  tab.click("Redo")
  expect paths(tab) == ["M300,300L300,300"] and tab.is_disabled("Redo")
}

test "two tabs draw in one book, and the first can't undo the second's work" {
  first = open_with([])
  second = open_tab("/")
  drag(first, [(100, 100)])
  drag(second, [(200, 200)])
  expect paths(first) == ["M100,100L100,100", "M200,200L200,200"] and first.is_disabled("Undo")
}

test "a drawing outlasts a browser that's killed" {
  tab = open_tab("/")
  on_disk = tab.stored(:local, "flipbook")
  turn_and_trace(tab)

  // A crash takes the last minute of what was put in this area.
  tab.store(:local, "flipbook", on_disk, is_heard: false)
  tab.reload()
  expect counter(tab) == "Page 1 of 61"
}

test "drawing goes on when the browser's storage is full" {
  tab = open_with([])
  tab.set_storage_full(true)
  drag(tab, [(100, 100)])
  drag(tab, [(200, 200)])
  expect paths(tab).size == 2
}

test "the browser asks before leaving, just while there's work that couldn't be saved" {
  has_room_again = each(false, true)
  tab = open_with([[], [], []])
  tab.set_storage_full(true)
  tab.click("Tear out")
  tab.set_storage_full(not has_room_again)
  visitor.tear_out(tab, 25)
  tab.reload()
  expect tab.browser_messages().has("Leave site?") == not has_room_again
}

test "the strip scrolls to a page that's out of sight" {
  tab = open_tab("/")
  tab.resize(390, 800)
  tab.click("Turn the page")
  leaf = tab.bounding_box("Page 61")
  expect 0.0 <= leaf.x and leaf.x + leaf.width <= 390.0
}
