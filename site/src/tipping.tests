// A traced statue is tipped over, and the pages between are read back.
import test_tabs { BrowserTab, css, open_tab }
import ./rules/sketches { at, hatted_statue, through }
import ./visitor {
  choices, click_all, drag, ends_of, expect_ends, flip_to, has_end_at, line_of, make_key_on,
  move_to, new_book, open_with, paths, tear_out, turn_and_trace,
}

with test_tabs

fn trace_and_gather(tab: BrowserTab) {
  turn_and_trace(tab)
  gather(tab)
}

fn gather(tab: BrowserTab) { drag(tab, [(200, 50), (1000, 50), (1000, 750), (200, 750)]) }
fn tip(tab: BrowserTab) { drag(tab, [(600, 290), (740, 430)]) }

fn tipped_statue() -> BrowserTab {
  tab = open_with([hatted_statue])
  trace_and_gather(tab)
  tip(tab)
  tab
}

fn expect_leaning(tab: BrowserTab, page: Int) {
  flip_to(tab, page)
  expect_ends(tab, 1, (699, 331), (600, 430))
  expect_ends(tab, 2, (773, 257), (773, 257))
  expect_ends(tab, 4, (671, 310), (505, 327))
  expect_ends(tab, 5, (720, 359), (710, 448))
  expect_ends(tab, 6, (710, 448), (695, 533))
  expect_ends(tab, 7, (568, 434), (391, 497))
  expect_ends(tab, 8, (596, 462), (533, 639))
  brim = ends_of(tab, 3)
  slope = brim.1.minus(brim.0)
  expect (slope.y / slope.x).is_near(1.0, 0.01)
}

test "a statue that's tipped over leans in one piece, and still does after a reload and in a copy" {
  tab = tipped_statue()
  expect paths(tab)[3] == "M735,395L735,395 605,290"
  expect_leaning(tab, 7)
  tab.reload()
  expect_leaning(tab, 7)

  click_all(tab, ["File", "Save a copy"])
  friend = open_tab("/", browser: "friend")
  friend.add_file("statues.json", "application/json", tab.downloads()[0].text().bytes)
  friend.type("Saved copy", "statues.json")
  expect_leaning(friend, 7)
}

test "a tipped statue gets up in one piece when its drawings trade places" {
  tab = tipped_statue()
  tab.click("Key drawing on page 1")
  move_to(tab, "25")
  expect_leaning(tab, 19)
}

test "a statue falls in one piece through a made key, and by hand once that's torn out" {
  tab = tipped_statue()
  make_key_on(tab, 3)
  flip_to(tab, 8)
  expect_ends(tab, 4, (678, 314), (511, 322))
  expect_ends(tab, 5, (724, 366), (708, 454))

  tear_out(tab, 3)
  expect choices(tab, 1, 13).size == 8
  expect_leaning(tab, 7)
}

test "a level brim doesn't spin when its statue turns round" {
  tab = open_with([hatted_statue])
  trace_and_gather(tab)
  tab.click("Turn it round")
  flip_to(tab, 7)
  expect_ends(tab, 3, (530, 135), (670, 135))
}

test "a statue that was turned round, and then traced, falls in one piece" {
  tab = open_with([hatted_statue])
  trace_and_gather(tab)
  tab.click("Turn it round")
  trace_and_gather(tab)
  tip(tab)
  flip_to(tab, 19)
  expect_ends(tab, 4, (720, 359), (703, 525))
  expect_ends(tab, 5, (671, 310), (582, 320))
  expect_ends(tab, 6, (582, 320), (497, 335))
}

test "a statue faces its old way again if it's turned round twice, or that's undone or traced anew" {
  tab = open_with([hatted_statue])
  trace_and_gather(tab)
  targets = each(
    ["Turn it round", "Turn it round", "Pose"],
    ["Turn it round", "Undo", "Pose"],
    ["Turn it round", "Tear out", "Trace it all"],
  )

  click_all(tab, targets)
  gather(tab)
  tip(tab)
  expect_leaning(tab, 7)
}

test "turning round a stroke that looks no different for it is no step of Undo" {
  tab = open_with([[through([(600, 290), (600, 430)])]])
  trace_and_gather(tab)
  click_all(tab, ["Turn it round", "Undo"])
  expect paths(tab) == []
}

test "a key that's made between two limbs that were drawn opposite ways sets neither spinning" {
  tab = new_book()
  drag(tab, [(300, 400), (500, 400)])
  tab.click("Turn the page")
  drag(tab, [(300, 200), (300, 400)])
  make_key_on(tab, 10)
  for page in [5, 11, 12] {
    flip_to(tab, page)
    expect has_end_at(ends_of(tab, 1), (300, 400))
  }
}

test "a flag that's swung on its pole keeps its corners" {
  tab = new_book()
  drag(tab, [(600, 430), (600, 290)])
  tab.click("Slim")
  drag(tab, [(600, 290), (600, 190), (700, 190), (700, 290), (600, 290)])
  trace_and_gather(tab)
  drag(tab, [(600, 310), (720, 430)])
  flip_to(tab, 7)
  flag = line_of(tab, 2)
  for quarter, (x, y) in [(699, 331), (770, 260), (840, 331), (770, 402), (699, 331)] {
    expect flag[quarter * (flag.size - 1) / 4].distance(at(x, y)) <= 5.0
  }
}
