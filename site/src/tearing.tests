// A key drawing is torn out, and the choices made by hand are read back.
import test_tabs { BrowserTab, css }
import ./rules/sketches { through }
import ./visitor {
  choices, click_all, drag, fix_pairings, hold, move_to, new_book, open_with, pair_by_hand, paths,
  rolling_ball, rows, rows_by_hand, tear_out,
}

with test_tabs

test "tearing a drawing out leaves the other on its page, and can be undone" {
  tab = rolling_ball()
  tab.click("Tear out")
  expect tab.texts(css(".key")) == ["13"] and tab.is_visible("A blank page")
  tab.click("Undo")
  expect paths(tab) == ["M100,50L100,50"]
}

// Two bars fall down pages 1, 13 and 25.
fn falling_bars() -> BrowserTab {
  open_with([100, 300, 500].map(y => [300, 600].map(x => through([(x, y), (x, y + 200)]))))
}

fn choose_route(tab: BrowserTab) {
  pair_by_hand(tab, (1, 1), (2, 13))
  pair_by_hand(tab, (2, 13), (2, 25))
}

test "a route chosen by hand is joined up when its middle is torn out, in one step of Undo" {
  tab = falling_bars()
  choose_route(tab)
  tear_out(tab, 13)
  expect choices(tab, 1, 25) == ["1@1, 2@25"]

  tab.click("Undo")
  expect choices(tab, 1, 13) == ["1@1, 2@13"]
  expect choices(tab, 13, 25) == ["2@13, 2@25"]

  tab.click("Redo")
  tab.reload()
  tab.click("Fix pairings")
  expect rows(tab) == ["1@1, 2@25", "2@1, 1@25"] and rows_by_hand(tab) == ["1@1, 2@25"]
}

test "a route that was only half chosen by hand isn't joined up" {
  tab = falling_bars()
  pair_by_hand(tab, (1, 1), (2, 13))
  tear_out(tab, 13)
  tab.click("Fix pairings")
  expect rows(tab) == ["1@1, 1@25", "2@1, 2@25"] and rows_by_hand(tab) == []
}

test "a choice that was waiting stands, in place of a route through the drawing that's torn out" {
  tab = falling_bars()
  tab.click("Key drawing on page 13")
  move_to(tab, "30")
  pair_by_hand(tab, (1, 1), (1, 25))
  move_to(tab, "13")
  choose_route(tab)
  tear_out(tab, 13)
  tab.click("Fix pairings")
  expect rows(tab) == ["1@1, 1@25", "2@1, 2@25"] and rows_by_hand(tab) == ["1@1, 1@25"]
}

fn first_pose() -> BrowserTab {
  tab = new_book()
  for y in [200, 500] { drag(tab, [(300, y), (500, y)]) }
  tab
}

fn draw_second_pose(tab: BrowserTab) {
  tab.click("Turn the page")
  for y in [220, 520] { drag(tab, [(320, y), (520, y)]) }
}

// Pages 1 and 13 each have two level limbs, drawn afresh.
fn two_poses() -> BrowserTab {
  tab = first_pose()
  draw_second_pose(tab)
  tab
}

test "a pairing made after a hold outlasts the repeat, and a reload, and Undo takes that back" {
  tab = two_poses()
  hold(tab, 1)
  pair_by_hand(tab, (1, 7), (2, 19))
  tear_out(tab, 7)
  expect choices(tab, 1, 19) == ["1@1, 2@19"]
  tab.click("Undo")
  expect choices(tab, 7, 19) == ["1@7, 2@19"]
  tab.click("Redo")
  tab.reload()
  expect choices(tab, 1, 19) == ["1@1, 2@19"]
}

test "a pairing outlasts shortening a hold" {
  tab = two_poses()
  for page in [1, 7] { hold(tab, page) }
  pair_by_hand(tab, (1, 13), (2, 25))
  tear_out(tab, 13)
  expect choices(tab, 7, 25) == ["1@7, 2@25"]
}

test "a pairing that leads into a hold outlasts the original" {
  tab = two_poses()
  pair_by_hand(tab, (1, 1), (2, 13))
  hold(tab, 13)
  tear_out(tab, 13)
  expect choices(tab, 1, 19) == ["1@1, 2@19"]
}

test "a stroke that was told to fade after a hold still does without the repeat" {
  tab = two_poses()
  hold(tab, 1)
  fix_pairings(tab, 7, 19, ["Stroke 2 on page 19", "Let it fade"])
  tear_out(tab, 7)
  expect choices(tab, 1, 19) == ["2@19"]
}

fn change_of_mind() -> BrowserTab {
  tab = two_poses()
  pair_by_hand(tab, (1, 1), (2, 13))
  hold(tab, 1)
  pair_by_hand(tab, (1, 7), (1, 19))
  tab
}

test "a choice made after a hold replaces the one that was waiting" {
  tab = change_of_mind()
  tear_out(tab, 7)
  expect choices(tab, 1, 19) == ["1@1, 1@19"]
}

test "a repeat that's been posed is no twin, so the choice that was waiting counts again" {
  tab = change_of_mind()
  tab.click("Pose")
  drag(tab, [(400, 500), (400, 560)])
  tear_out(tab, 7)
  expect choices(tab, 1, 19) == ["1@1, 2@19"]
}

test "a waiting choice counts again, though its copy was handed back after the hold" {
  tab = two_poses()
  pair_by_hand(tab, (1, 1), (2, 13))
  hold(tab, 1)
  fix_pairings(tab, 7, 19, ["Stroke 1 on page 7", "Pair it automatically"])
  expect choices(tab, 7, 19) == []
  tear_out(tab, 7)
  expect choices(tab, 1, 19) == ["1@1, 2@19"]
}

test "a twin that was traced in another order gets the choice for its own stroke" {
  tab = first_pose()
  click_all(tab, ["Turn the page", "Trace"])
  for y in [500, 200] { drag(tab, [(400, y)]) }
  tab.click("Draw")
  draw_second_pose(tab)
  pair_by_hand(tab, (1, 13), (1, 25))
  tear_out(tab, 13)
  expect choices(tab, 1, 25) == ["2@1, 1@25"]
}

test "a drawing with a twin on each side passes its choices to both" {
  tab = two_poses()
  for page in [1, 7] { hold(tab, page) }
  pair_by_hand(tab, (1, 1), (1, 7))
  pair_by_hand(tab, (2, 7), (2, 13))
  tear_out(tab, 7)
  expect choices(tab, 1, 13) == ["1@1, 1@13", "2@1, 2@13"]
}

test "a repeat is no twin if a stroke was told to fade on the way to it" {
  tab = two_poses()
  hold(tab, 1)
  fix_pairings(tab, 1, 7, ["Stroke 1 on page 1", "Let it fade"])
  pair_by_hand(tab, (1, 7), (2, 19))
  tear_out(tab, 7)
  expect choices(tab, 1, 19) == []
}
