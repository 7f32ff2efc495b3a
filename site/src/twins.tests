// A hold is taken out again, and the choices made by hand are read back.
import test_tabs { BrowserTab }
import ./visitor { click_all, drag, hold, new_book, rows_by_hand }

with test_tabs

// Pages 1 and 13 each have two level limbs, drawn afresh.
fn two_poses() -> BrowserTab {
  tab = new_book()
  for y in [200, 500] { drag(tab, [(300, y), (500, y)]) }
  tab.click("Turn the page")
  for y in [220, 520] { drag(tab, [(320, y), (520, y)]) }
  tab
}

fn choose(tab: BrowserTab, from: Int, to: Int, picks: [Str; 2]) {
  click_all(tab, ["Fix pairings", "{from} → {to}", picks[0], picks[1], "Done"])
}

fn cross(tab: BrowserTab, from: Int, to: Int) {
  choose(tab, from, to, ["Stroke 1 on page {from}", "Stroke 2 on page {to}"])
}

fn tear_out(tab: BrowserTab, page: Int) {
  click_all(tab, ["Key drawing on page {page}", "Tear out"])
}

fn choices(tab: BrowserTab, from: Int, to: Int) -> List<Text> {
  click_all(tab, ["Fix pairings", "{from} → {to}"])
  found = rows_by_hand(tab)
  tab.click("Done")
  found
}

test "a pairing made after a hold outlasts the repeat, and a reload, and Undo takes that back" {
  tab = two_poses()
  hold(tab, 1)
  cross(tab, 7, 19)
  tear_out(tab, 7)
  expect choices(tab, 1, 19) == ["1@1, 2@19"]
  tab.click("Undo")
  expect choices(tab, 7, 19) == ["1@7, 2@19"]
  tab.click("Redo")
  tab.reload()
  expect choices(tab, 1, 19) == ["1@1, 2@19"]
}

test "a pairing outlasts shortening a hold" {
  tab = two_poses()
  for page in [1, 7] { hold(tab, page) }
  cross(tab, 13, 25)
  tear_out(tab, 13)
  expect choices(tab, 7, 25) == ["1@7, 2@25"]
}

test "a pairing that leads into a hold outlasts the original" {
  tab = two_poses()
  cross(tab, 1, 13)
  hold(tab, 13)
  tear_out(tab, 13)
  expect choices(tab, 1, 19) == ["1@1, 2@19"]
}

test "a stroke that was told to fade after a hold still does without the repeat" {
  tab = two_poses()
  hold(tab, 1)
  choose(tab, 7, 19, ["Stroke 2 on page 19", "Let it fade"])
  tear_out(tab, 7)
  expect choices(tab, 1, 19) == ["2@19"]
}

fn change_of_mind() -> BrowserTab {
  tab = two_poses()
  cross(tab, 1, 13)
  hold(tab, 1)
  choose(tab, 7, 19, ["Stroke 1 on page 7", "Stroke 1 on page 19"])
  tab
}

test "a choice made after a hold replaces the one that was waiting" {
  tab = change_of_mind()
  tear_out(tab, 7)
  expect choices(tab, 1, 19) == ["1@1, 1@19"]
}

test "a repeat that's been posed is no twin, so the choice that was waiting counts again" {
  tab = change_of_mind()
  tab.click("Pose")
  drag(tab, [(400, 500), (400, 560)])
  tear_out(tab, 7)
  expect choices(tab, 1, 19) == ["1@1, 2@19"]
}

test "a waiting choice counts again, though its copy was handed back after the hold" {
  tab = two_poses()
  cross(tab, 1, 13)
  hold(tab, 1)
  choose(tab, 7, 19, ["Stroke 1 on page 7", "Pair it automatically"])
  expect choices(tab, 7, 19) == []
  tear_out(tab, 7)
  expect choices(tab, 1, 19) == ["1@1, 2@19"]
}
