// A statue holds a pose, and the pages are read back.
import test_tabs { BrowserTab, css, open_tab }
import ./rules/sketches { through }
import ./visitor {
  click_all, counter, drag, expect_runs, flip_to, hold, move_to, new_book, opacities, open_with,
  paths, rows, rows_by_hand, tear_out, turn_and_trace,
}

with test_tabs

const level_limb = "M300,400L300,400 500,400"
const dot = "M800,300L800,300"
const no_room = "There's no room to hold this pose."

// A level limb rises from page 1 to page 13 while a dot fades, and then slides along to page 25.
fn rising_arm() -> BrowserTab {
  tab = new_book()
  drag(tab, [(300, 400), (500, 400)])
  tab.click("Body")
  drag(tab, [(800, 300)])
  click_all(tab, ["Turn the page", "Limb"])
  drag(tab, [(300, 400), (300, 200)])
  turn_and_trace(tab)
  drag(tab, [(300, 300), (700, 300)])
  tab
}

fn keys(tab: BrowserTab) -> Text { tab.texts(css(".key")).join(" ") }

fn expect_limb(tab: BrowserTab, page: Int, from: (Int, Int), to: (Int, Int)) {
  flip_to(tab, page)
  expect_runs(tab, 1, from, to)
}

fn expect_rising_arm(tab: BrowserTab, page: Int) {
  expect_limb(tab, page, (300, 400), (441, 259))
  expect paths(tab)[1] == dot and opacities(tab) == ["1", "0.5"]
}

fn expect_first_pose(tab: BrowserTab, page: Int) {
  flip_to(tab, page)
  expect paths(tab) == [level_limb, dot] and opacities(tab) == ["1", "1"]
}

fn expect_first_pose_held(tab: BrowserTab) {
  expect keys(tab) == "1 7 19 31"
  for page in 1..=7 { expect_first_pose(tab, page) }
  expect_rising_arm(tab, 13)
  tab.click("Fix pairings")
  for span in ["19 → 31", "7 → 19", "1 → 7"] {
    tab.click(span)
    expect rows_by_hand(tab) == []
  }

  expect rows(tab) == ["1@1, 1@7", "2@1, 2@7"]
}

test "the first pose stands still for six pages, and then moves as it did" {
  tab = rising_arm()
  expect_rising_arm(tab, 7)
  hold(tab, 1)
  expect counter(tab) == "Page 7 of 31" and not tab.is_visible(no_room)
  expect_first_pose_held(tab)
}

test "holding a pose in the middle leaves the earlier pages where they are" {
  tab = rising_arm()
  hold(tab, 13)
  expect keys(tab) == "1 13 19 31"
  expect_rising_arm(tab, 7)
  expect_limb(tab, 16, (300, 400), (300, 200))
  expect_limb(tab, 25, (500, 400), (500, 200))
}

test "pressing again holds the last pose longer, in the download too" {
  tab = rising_arm()
  hold(tab, 25)
  expect tab.is_focused("Hold this pose")
  click_all(tab, ["Hold this pose", "File", "Download the animation"])
  expect keys(tab) == "1 13 25 31 37"
  expect tab.downloads()[0].text().lines().count(line => line.contains("<animate")) == 37
}

test "a hold is one step of Undo, and is saved" {
  tab = rising_arm()
  hold(tab, 1)
  tab.click("Undo")
  expect keys(tab) == "1 13 25" and counter(tab) == "Page 1 of 25"
  tab.click("Redo")
  expect counter(tab) == "Page 7 of 31"
  tab.reload()
  expect_first_pose_held(tab)
}

test "a repeat can be changed or torn out, and the original stays as it was" {
  tab = rising_arm()
  hold(tab, 1)
  tab.click("Erase")
  drag(tab, [(800, 300)])
  expect paths(tab) == [level_limb]
  expect_first_pose(tab, 1)
  flip_to(tab, 4)
  expect paths(tab) == [level_limb, dot] and opacities(tab) == ["1", "0.5"]
  tear_out(tab, 7)
  expect keys(tab) == "1 19 31"
  expect_rising_arm(tab, 10)
}

test "a drawing on the very next page makes room too" {
  tab = rising_arm()
  flip_to(tab, 13)
  move_to(tab, "2")
  hold(tab, 1)
  expect keys(tab) == "1 7 8 31"
  expect_first_pose(tab, 2)
  flip_to(tab, 8)
  expect paths(tab) == ["M300,400L300,400 300,200"]
}

test "a hold that would go past page 999 is refused, and is no step of Undo" {
  tab = rising_arm()
  move_to(tab, "993")
  hold(tab, 1)
  expect keys(tab) == "1 7 19 999"
  saved = tab.stored(:unsent, "flipbook")
  tab.click("Hold this pose")
  expect tab.is_visible(no_room) and counter(tab) == "Page 7 of 999"
  expect keys(tab) == "1 7 19 999" and tab.stored(:unsent, "flipbook") == saved
  tab.click("Undo")
  expect keys(tab) == "1 13 993"
}

test "only a key drawing that isn't playing can be held" {
  tab = rising_arm()
  flip_to(tab, 1)
  expect tab.is_visible("Hold this pose")
  tab.click(each("Page 4", "Turn the page", "Play", "Sneak past the guard"))
  expect not tab.is_visible("Hold this pose")
}

test "a pairing made by hand isn't overruled by a hold, however long" {
  row = [100, 420, 900].map(x => through([(x, 50)]))
  tab = open_with([row, row])
  click_all(tab, [
    "Fix pairings", "Stroke 1 on page 1", "Stroke 2 on page 13", "Stroke 3 on page 1",
    "Let it fade", "Done",
  ])

  flip_to(tab, 4)
  before = (paths(tab), opacities(tab))
  for page in [1, 7] { hold(tab, page) }
  flip_to(tab, 16)
  expect (paths(tab), opacities(tab)) == before and paths(tab)[0].starts_with("M150,50L")
  tab.click("Fix pairings")
  expect rows_by_hand(tab) == ["1@13, 2@25", "3@13"]
  tab.click("7 → 13")
  expect rows(tab) == ["1@7, 1@13", "2@7, 2@13", "3@7, 3@13"] and rows_by_hand(tab) == []
}

test "two tabs hold poses in one book" {
  first = open_with([[through([(1, 1)])], [through([(2, 2)])]])
  second = open_tab("/")
  hold(first, 1)
  hold(second, 19)
  expect keys(first) == "1 7 19 25" and keys(second) == "1 7 19 25"
}

test "all of a key drawing's label is in sight, and takes no more room than another page's" {
  tab = open_tab("/")
  width = each(390, 600, 1024, 1280)
  tab.resize(width, 740)
  expect not tab.overflows_horizontally(css("html"))
  label = tab.bounding_box(css(".plaque"))
  expect label.y + label.height <= tab.bounding_box("Play").y
  parts = ["Hold this pose", "Move", "Tear out"].map(name => tab.bounding_box(name))
    + [tab.bounding_box(css(".plaque h2")), tab.bounding_box(css(".plaque label"))]
  for part in parts { expect 0.0 <= part.x and part.x + part.width <= F64(width) }

  flip_to(tab, 4)
  expect tab.bounding_box(css(".plaque")) == label
}

test "How it works tells of holding a pose" {
  tab = open_tab("/")
  tab.click("How it works")
  expect tab.has_text(css(".help ol"), "Hold this pose")
}
