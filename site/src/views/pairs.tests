import test_tabs { BrowserTab, css, open_tab, wait }
import ../rules/sketches { at, through }
import ../visitor {
  click_all, drag, ends_of, expect_own_numbers, move_to, open_with, paths, rows, rows_by_hand,
  striding_statue,
}

with test_tabs

// Two balls drop straight down, and were drawn in the other order on page 13.
fn open_bench() -> BrowserTab {
  tab = open_with([
    [through([(100, 100)]), through([(500, 100)])],
    [through([(500, 300)]), through([(100, 300)])],
  ])
  tab.click("Fix pairings")
  tab
}

fn cross_over(tab: BrowserTab) {
  tab.click("Stroke 1 on page 13")
  tab.click("Stroke 1 on page 1")
}

fn balls_on(tab: BrowserTab, page: Int) -> List<Text> {
  tab.click("Page {page}")
  paths(tab).map(path => Text(path.cut('L').0))
}

test "a pairing made by hand changes the pages between, and outlasts a reload" {
  tab = open_bench()
  expect rows(tab) == ["1@1, 2@13", "2@1, 1@13"] and not tab.is_visible("by hand")
  cross_over(tab)
  expect rows(tab) == ["1@1, 1@13", "2@1, 2@13"] and tab.texts(css(".links strong")) == ["by hand"]
  tab.reload()
  expect balls_on(tab, 4) == ["M162.5,131.3", "M437.5,131.3"]
}

test "a pairing made by hand isn't overruled by a perfect match, or by moving its drawing" {
  tab = open_bench()
  cross_over(tab)
  tab.click("Done")
  tab.click("Key drawing on page 13")
  drag(tab, [(100, 100)])
  move_to(tab, "9")
  tab.click("Fix pairings")
  expect rows(tab)[0] == "1@1, 1@9"
}

test "a pairing made by hand isn't overruled when its two drawings trade places" {
  tab = open_bench()
  cross_over(tab)
  tab.click("Done")
  move_to(tab, "20")
  tab.click("Fix pairings")
  expect rows(tab) == ["1@13, 1@20", "2@13, 2@20"] and rows_by_hand(tab) == ["1@13, 1@20"]
}

test "a pairing made by hand outlasts posing its stroke, erasing another and tracing" {
  tab = open_bench()
  click_all(tab, ["Stroke 2 on page 1", "Stroke 2 on page 13", "Done"])
  tab.click("Key drawing on page 13")
  tab.click("Pose")
  drag(tab, [(100, 300), (100, 500)])
  tab.click("Erase")
  drag(tab, [(500, 300)])
  tab.click("Trace it all")
  expect balls_on(tab, 7).has("M300,300")
  tab.click("Fix pairings")
  expect rows_by_hand(tab) == ["2@1, 2@13"]
}

test "a pairing made by hand runs on through a page that's made a key, which can be undone" {
  tab = open_bench()
  cross_over(tab)
  click_all(tab, ["Done", "Page 4", "Make it a key drawing", "Fix pairings"])
  expect rows_by_hand(tab) == ["1@1, 1@4", "2@1, 2@4"]
  tab.click("4 → 13")
  expect rows_by_hand(tab) == ["1@4, 1@13", "2@4, 2@13"]
  click_all(tab, ["Done", "Undo", "Fix pairings"])
  expect rows_by_hand(tab) == ["1@1, 1@13"]
}

test "strokes can be picked in the drawings, where partners share a color" {
  tab = open_bench()
  (left, right) = (css(".earlier .stroke:first-of-type"), css(".later .stroke:first-of-type"))
  expect tab.attribute(left, "style") != tab.attribute(right, "style")
  tab.click(left)
  tab.click(right)
  expect rows(tab)[0] == "1@1, 1@13"
    and tab.attribute(left, "style") == tab.attribute(right, "style")
}

test "after a pick, the keyboard still shows which stroke it has got to" {
  tab = open_bench()
  tab.press_in("Stroke 1 on page 1", "enter")
  tab.focus("Stroke 1 on page 13")
  expect tab.count(css(".later .stroke.lit:first-of-type")) == 1
  tab.focus("Let it fade")
  expect tab.count(css(".later .stroke.lit:first-of-type")) == 0
}

test "whatever is picked, each stroke lights up when its button has the focus" {
  tab = open_bench()
  picked_on: Int? = each(none, 1, 13)
  if picked_on is some(page) { tab.press_in("Stroke 2 on page {page}", "enter") }
  for (sheet, page) in [("earlier", 1), ("later", 13)] {
    for number in [1, 2] {
      tab.focus("Stroke {number} on page {page}")
      expect tab.count(css(".{sheet} .stroke.lit:nth-of-type({number})")) == 1
    }
  }
}

test "the preview plays the span again after a change" {
  tab = open_bench()
  wait(2s)
  expect paths(tab, group: "#preview") == ["M500,300L500,300", "M100,300L100,300"]
  cross_over(tab)
  wait(840ms)
  expect paths(tab, group: "#preview").map(path => Text(path.cut('L').0))
    == ["M300,200", "M300,200"]
}

test "the preview of a later span starts at that span's first drawing" {
  tab = open_with([[through([(1, 1)])], [through([(2, 2)])], [through([(3, 3)])]])
  tab.click("Fix pairings")
  tab.click("13 → 25")
  expect paths(tab, group: "#preview") == ["M2,2L2,2"]
  wait(2s)
  expect paths(tab, group: "#preview") == ["M3,3L3,3"]
}

test "a stroke can be told to fade, and then handed back" {
  tab = open_bench()
  tab.click("Stroke 1 on page 1")
  tab.click("Let it fade")
  expect rows(tab) == ["1@1", "2@1, 1@13", "2@13"]
  expect tab.has_text(css(".links li:first-of-type"), "fades out")
  tab.click("Stroke 1 on page 1")
  tab.click("Pair it automatically")
  expect rows(tab) == ["1@1, 2@13", "2@1, 1@13"]
}

test "choices add up, and handing one stroke back keeps the others" {
  balls = [through([(100, 100)]), through([(300, 100)]), through([(500, 100)])]
  tab = open_with([balls, balls])
  tab.click("Fix pairings")
  click_all(tab, ["Stroke 1 on page 1", "Stroke 2 on page 13"])
  click_all(tab, ["Stroke 1 on page 13", "Stroke 2 on page 1"])
  click_all(tab, ["Stroke 3 on page 13", "Let it fade"])
  expect rows_by_hand(tab) == ["1@1, 2@13", "2@1, 1@13", "3@13"]

  tab.click(each("Stroke 2 on page 1", "Stroke 1 on page 13"))
  tab.click("Pair it automatically")
  expect rows_by_hand(tab) == ["1@1, 2@13", "3@13"]
}

test "a stroke whose chosen partner was erased is free, with nothing to hand back" {
  tab = open_bench()
  cross_over(tab)
  click_all(tab, ["Done", "Erase"])
  drag(tab, [(100, 100)])
  click_all(tab, ["Fix pairings", "Stroke 1 on page 13"])
  expect rows(tab) == ["2@1, 1@13", "2@13"] and rows_by_hand(tab) == []
  expect tab.is_visible("Let it fade") and not tab.is_visible("Pair it automatically")
}

test "two tabs with the dialog open keep each other's choices" {
  first = open_bench()
  second = open_tab("/")
  second.click("Fix pairings")
  cross_over(first)
  second.click("Stroke 2 on page 1")
  second.click("Let it fade")
  for tab in [first, second] { expect rows_by_hand(tab) == ["1@1, 1@13", "2@1"] }
}

test "a pick is dropped by picking it again, by closing, or by a change in another tab" {
  tab = open_bench()
  tab.click("Stroke 1 on page 1")
  match each(0, 1, 2) {
    0 => tab.click("Stroke 1 on page 1")
    1 => {
      tab.click("Done")
      tab.click("Fix pairings")
    }
    else => {
      other = open_tab("/")
      other.click("Turn the page")
      other.click("Trace it all")
    }
  }

  tab.click("Stroke 1 on page 13")
  expect not tab.is_visible("by hand")
}

test "the dialog opens at the span that's on show, and can go to the others" {
  tab = open_tab("/")
  tab.click("Page 19")
  tab.click("Fix pairings")
  expect tab.texts(css(".sheet figcaption")) == ["Page 13", "Page 25"]
  tab.click("37 → 49")
  expect tab.texts(css(".sheet figcaption")) == ["Page 37", "Page 49"]
}

test "the dialog closes for good if another tab tears out one of its drawings" {
  tab = open_bench()
  other = open_tab("/")
  expect tab.is_visible("Done")
  other.click("Tear out")
  other.click("Undo")
  expect not tab.is_visible("Done")
}

test "each sheet shows its own drawing, and partners have the same number" {
  earlier = [through([(100, 100), (100, 300)]), through([(500, 100), (500, 300)])]
  later = [through([(500, 100), (560, 290)]), through([(100, 100), (40, 290)])]
  tab = open_with([earlier, later])
  tab.click("Fix pairings")
  expect tab.attribute(css(".earlier .stroke:first-of-type .rim"), "d")
    == "M100,100L100,100 100,300"
  expect tab.attribute(css(".later .stroke:first-of-type .rim"), "d") == "M500,100L500,100 560,290"
  expect tab.texts(css(".earlier text")) == ["1", "2"]
    and tab.texts(css(".later text")) == ["2", "1"]
}

test "traced legs keep their partners through a stride, unless the hand says otherwise" {
  tab = striding_statue()
  expect [5, 6].map(leg => ends_of(tab, leg).1) == [at(458, 588), at(142, 588)]
  expect_own_numbers(tab, 1, 13)
  tab.click("Page 7")
  expect ends_of(tab, 5).1.distance(at(350, 661)) <= 2.0
  expect ends_of(tab, 6).1.distance(at(250, 661)) <= 2.0

  (choice, chosen) = each(("Stroke 6 on page 13", "5@1, 6@13"), ("Let it fade", "5@1"))
  click_all(tab, ["Fix pairings", "Stroke 5 on page 1", choice])
  expect rows_by_hand(tab) == [chosen]
  click_all(tab, ["Stroke 5 on page 1", "Pair it automatically", "Done"])
  expect_own_numbers(tab, 1, 13)
}
