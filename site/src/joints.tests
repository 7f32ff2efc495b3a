// Statues are drawn and posed, and the page halfway is read back.
import test_tabs { BrowserTab }
import ./visitor { drag, draw, expect_ends, expect_runs, flip_to, new_book, turn_and_trace }

with test_tabs

fn draw_bust(tab: BrowserTab, limbs: [List<(Int, Int)>]) {
  draw(tab, "Body", [[(600, 290), (600, 430)], [(600, 185)]])
  draw(tab, "Limb", limbs)
}

fn bust_with_arms() -> BrowserTab {
  tab = new_book()
  draw_bust(tab, [[(560, 295), (500, 445)], [(640, 295), (700, 445)]])
  tab
}

test "both shoulders stay put as both arms are raised, whether they're traced or drawn afresh" {
  tab = bust_with_arms()
  if each(true, false) {
    turn_and_trace(tab)
    for x in [500, 700] { drag(tab, [(x, 445), (x, 145)]) }
  } else {
    tab.click("Turn the page")
    draw_bust(tab, [[(560, 295), (500, 145)], [(640, 295), (700, 145)]])
  }

  flip_to(tab, 7)
  expect_ends(tab, 3, (560, 295), (398, 295))
  expect_ends(tab, 4, (640, 295), (802, 295))
}

test "a head that's slid a little stays level while an arm is raised" {
  tab = bust_with_arms()
  turn_and_trace(tab)
  drag(tab, [(500, 445), (500, 145)])
  drag(tab, [(600, 185), (575, 185)])
  flip_to(tab, 7)
  expect_ends(tab, 2, (588, 185), (588, 185))
  expect_ends(tab, 3, (560, 295), (398, 295))
}

test "a forearm follows its elbow, though it starts beside a still torso" {
  tab = new_book()
  draw_bust(tab, [[(640, 295), (640, 395)], [(640, 395), (640, 495)]])
  turn_and_trace(tab)
  for y in [330, 470] { drag(tab, [(640, y)]) }
  drag(tab, [(640, 370), (715, 295)])
  flip_to(tab, 7)
  expect_ends(tab, 3, (640, 295), (711, 366))
  expect_ends(tab, 4, (711, 366), (781, 436))
}

test "a statue that steps forward and bows keeps its feet on the floor" {
  step = each(40, 300, 0)
  tab = new_book()
  draw(tab, "Body", [[(300, 300), (300, 470)], [(300, 195)]])
  draw(tab, "Limb", [[(300, 470), (240, 680)], [(300, 470), (360, 680)]])
  turn_and_trace(tab)
  if step > 0 {
    drag(tab, [(150, 100), (600, 100), (600, 750), (150, 750)])
    drag(tab, [(300, 385), (300 + step, 385)])
    tab.press("escape")
  }

  for y in [385, 195] { drag(tab, [(300 + step, y)]) }
  drag(tab, [(300 + step, 300), (470 + step, 470)])
  flip_to(tab, 7)
  x = 300 + step / 2
  expect_ends(tab, 1, (x, 470), (x + 120, 350))
  expect_ends(tab, 2, (x + 194, 276), (x + 194, 276))
  expect_ends(tab, 3, (x, 470), (x - 60, 680))
  expect_ends(tab, 4, (x, 470), (x + 60, 680))
}

test "a face keeps its place in an outlined head that's tipped over, even if that isn't closed" {
  end = each(400, 415)
  tab = new_book()
  draw(tab, "Limb", [[(400, 700), (400, 400)]])
  draw(tab, "Line", [
    [(400, 400), (300, 400), (300, 200), (500, 200), (500, 400), (end, 400)],
    [(375, 280)],
    [(425, 280)],
    [(375, 330), (425, 330)],
  ])

  turn_and_trace(tab)
  drag(tab, [(200, 100), (600, 100), (600, 780), (200, 780)])
  drag(tab, [(400, 450), (650, 700)])
  flip_to(tab, 7)
  expect_ends(tab, 3, (679, 385), (679, 385))
  expect_ends(tab, 4, (715, 421), (715, 421))
  expect_ends(tab, 5, (644, 421), (679, 456))
}

test "a dot goes round with a jar that has a narrow mouth, and straight if the jar is wide open" {
  jar: List<(Int, Int)> = [(340, 200), (300, 200), (300, 400), (500, 400), (500, 200), (460, 200)]
  (left_out, due) = each((0, (697, 403)), (1, (610, 490)))
  tab = new_book()
  draw(tab, "Limb", [[(400, 700), (400, 400)]])
  draw(tab, "Line", [jar[left_out..jar.size - left_out], [(400, 280)]])
  turn_and_trace(tab)
  drag(tab, [(200, 100), (600, 100), (600, 780), (200, 780)])
  drag(tab, [(400, 450), (650, 700)])
  flip_to(tab, 7)
  expect_runs(tab, 3, due, due)
}
