import test_tabs { BrowserTab, css }
import ../rules/sketches { through }
import ../visitor {
  attributes, choices, click_all, counter, drag, flip_to, make_key_on, move_to, opacities,
  open_with, paths, rolling_ball, rows, rows_by_hand,
}

with test_tabs

test "a key drawing moves to the page that's asked for, and the other stays on its own" {
  tab = rolling_ball()
  move_to(tab, "20")
  expect tab.texts(css(".key")) == ["13", "20"] and counter(tab) == "Page 20 of 20"
  expect tab.is_visible("Key drawing 2") and paths(tab) == ["M100,50L100,50"]
}

test "a key drawing can't land on another, or outside the book" {
  tab = rolling_ball()
  move_to(tab, "13")
  expect tab.is_visible("Page 13 already has a key drawing.")
  move_to(tab, "0")
  expect tab.is_visible("Give a page number from 1 to 999.")
  expect tab.texts(css(".key")) == ["1", "13"] and tab.is_disabled("Undo")
  tab.click("Key drawing on page 13")
  expect tab.value("Move to page") == ""
}

test "a filled-in page can be drawn on only once it's been made a key" {
  tab = rolling_ball()
  tab.click("Page 7")
  drag(tab, [(600, 600)])
  expect tab.is_visible("Filled in between 1 and 13") and paths(tab).size == 1
  expect tab.is_visible("This page was filled in. To change it, make it a key drawing.")
  tab.click("Make it a key drawing")
  drag(tab, [(600, 600)])
  expect tab.texts(css(".key")) == ["1", "7", "13"]
  expect paths(tab) is [ball, "M600,600L600,600"] and ball.starts_with("M260,50L")
}

const square = through([(800, 100), (1100, 100), (1100, 300), (800, 300), (800, 100)], brush: :line)
const limb_bar = through([(300, 300), (300, 500)])
const body_bar = through([(340, 300), (340, 500)], brush: :body)

fn widths(tab: BrowserTab) -> List<Text> { attributes(tab, "stroke-width", part: ".edge") }

fn is_bar_at(path: Str, x: Int) -> Bool {
  path.starts_with("M{x},300L")
    and path.ends_with(" {x},500")
    and path.split(' ').list()[1..].all(spot => spot.starts_with("{x},"))
}

// How solid the square is on the open page, if it's there with its very points.
fn square_opacity(tab: BrowserTab) -> Text? {
  at = try paths(tab).find("M800,100L800,100 1100,100 1100,300 800,300 800,100")
  opacities(tab)[at]
}

fn expect_square_fading(tab: BrowserTab, from: Int, to: Int) {
  for page in from..=to {
    tab.click("Page {page}")
    expect square_opacity(tab)?.to_float() is some(opacity) and 0.0 < opacity < 1.0
  }
}

test "a key that's made near the earlier drawing keeps its scenery, and is one step of Undo" {
  tab = open_with([[limb_bar, square], [body_bar]])
  make_key_on(tab, 2)
  expect widths(tab) == ["44", "6"] and is_bar_at(paths(tab)[0], 301)
  expect square_opacity(tab) == "1"
  expect_square_fading(tab, 3, 12)
  tab.click("Undo")
  expect counter(tab) == "Page 2 of 13" and tab.is_visible("Filled in between 1 and 13")
  expect tab.is_disabled("Undo")
}

test "a key that's made near the later drawing takes its brush" {
  tab = open_with([[limb_bar, square], [body_bar]])
  make_key_on(tab, 12)
  expect widths(tab) == ["104"] and is_bar_at(paths(tab)[0], 339)
}

test "a key that's made exactly halfway follows the later drawing" {
  tab = open_with([[limb_bar, square], [body_bar]])
  make_key_on(tab, 7)
  expect widths(tab) == ["104"] and is_bar_at(paths(tab)[0], 320)
  expect_square_fading(tab, 2, 6)
  for page in 8..=13 {
    flip_to(tab, page)
    expect widths(tab) == ["104"]
  }
}

test "scenery that was told to fade in does so before a key that keeps it, and then stands still" {
  tab = open_with([[limb_bar], [body_bar, square]])
  click_all(tab, ["Fix pairings", "Stroke 2 on page 13", "Let it fade", "Done"])
  make_key_on(tab, 7)
  expect widths(tab) == ["104", "6"] and is_bar_at(paths(tab)[0], 320)
  tab.click("Fix pairings")
  expect rows_by_hand(tab).has("2@7")
  tab.click("Done")
  expect_square_fading(tab, 2, 6)
  for page in 7..=13 {
    flip_to(tab, page)
    expect square_opacity(tab) == "1"
  }
}

// If these were matched afresh from page 4, they'd trade partners.
fn crossing_bars() -> BrowserTab {
  open_with([
    [through([(600, 500), (400, 500)]), through([(300, 500), (300, 600)])],
    [through([(600, 400), (400, 400)]), through([(600, 500), (600, 300)])],
  ])
}

test "automatic pairs run on through a new key as if made by hand, and outlast Pose" {
  tab = crossing_bars()
  tab.click("Fix pairings")
  expect rows(tab) == ["1@1, 1@13", "2@1, 2@13"] and rows_by_hand(tab) == []
  tab.click("Done")
  make_key_on(tab, 4)

  // These are the middles of the two strokes.
  gripped: (Int, Int)? = each(none, (500, 484), (347, 527))
  if gripped is some((x, y)) {
    before = paths(tab)
    tab.click("Pose")
    drag(tab, [(x, y), (x + 400, y - 300)])
    expect paths(tab).count(path => before.has(path)) == 1
  }

  expect choices(tab, 4, 13) == ["1@4, 1@13", "2@4, 2@13"]
  expect choices(tab, 1, 4) == ["1@1, 1@4", "2@1, 2@4"]
}

test "half of a pair that runs through a new key can be handed back" {
  tab = crossing_bars()
  make_key_on(tab, 4)
  click_all(tab, ["Fix pairings", "Stroke 1 on page 4", "Pair it automatically", "Done"])

  expect choices(tab, 1, 4) == ["2@1, 2@4"]
  expect choices(tab, 4, 13) == ["1@4, 1@13", "2@4, 2@13"]
}
