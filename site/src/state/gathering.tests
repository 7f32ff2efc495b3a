import test_tabs { BrowserTab, css, open_tab }
import ../rules/sketches { shifted, statue, through }
import ../rules/stroke { Point, Stroke }
import ../visitor {
  click_all, drag, draw, ends_of, expect_own_numbers, gathered, new_book, paths, paths_of, point,
  press_along, rows_by_hand, statue_loop, traced_statue,
}

with test_tabs

const whole_statue: List<Int> = [1, 2, 3, 4, 5, 6]

test "a loop gathers what's wholly inside in place of the rest, and a tap adds or drops a stroke" {
  tab = traced_statue()
  saved = tab.stored(:unsent, "flipbook")
  press_along(tab, statue_loop)
  expect tab.attribute(css("#lasso"), "d") is some(path) and path.ends_with(" 560,740 150,740Z")
  tab.pointer_up()
  expect gathered(tab) == whole_statue and tab.count(css("#lasso")) == 0
  expect tab.count(css("#page-13 path")) == tab.count(css("#page-1 path"))

  drag(tab, [(240, 605), (243, 602)])
  drag(tab, [(900, 690)])
  expect gathered(tab) == [1, 2, 3, 4, 6, 7]
  drag(tab, [(200, 100), (400, 100), (400, 250), (200, 250)])
  expect gathered(tab) == [2, 3]

  // None of that moved anything, was saved, or was a step of Undo.
  expect paths(tab) == paths_of(statue) and tab.stored(:unsent, "flipbook") == saved
  tab.click("Undo")
  expect paths(tab) == []
}

test "a press that strays and comes back is a drag, which can nudge a stroke" {
  tab = traced_statue()
  drag(tab, [(700, 690), (700, 600), (702, 690)])
  expect paths(tab)[6] == "M102,690L102,690 1102,690" and gathered(tab) == []
}

test "gathering ends when the animator goes on to something else" {
  set_time_limit(120s)
  tab = traced_statue()
  drag(tab, [(700, 690), (700, 720)])
  drag(tab, [(700, 720), (700, 750)])
  tab.click("Undo")
  for way in 0..11 {
    drag(tab, statue_loop)
    expect gathered(tab) == whole_statue
    match way {
      0 => drag(tab, [(900, 200), (902, 203)])
      1 => tab.press("escape")
      2 => click_all(tab, ["Erase", "Pose"])
      3 => click_all(tab, ["Gold", "Pose"])
      4 => click_all(tab, ["Key drawing on page 1", "Key drawing on page 13"])
      5 => tab.click("Redo")
      6 => tab.click("Undo")
      7 => click_all(tab, ["Fix pairings", "Stroke 1 on page 1", "Let it fade", "Done"])
      8 => click_all(tab, ["Tear out", "Trace it all"])
      9 => click_all(open_tab("/"), ["Key drawing on page 13", "Turn the page", "Trace it all"])
      else => click_all(tab, ["Sneak past the guard", "Sneak past the guard"])
    }

    expect gathered(tab) == []
  }
}

test "gathering outlasts whatever leaves the tool, the page and the book as they were" {
  tab = traced_statue()
  drag(tab, statue_loop)
  click_all(tab, ["Pose", "Trace it all", "Guides", "Key drawing on page 13", "Fix pairings"])
  tab.press("escape")
  drag(tab, [(700, 690), (700, 750)])
  expect gathered(tab) == whole_statue and paths(tab)[6] == "M100,750L100,750 1100,750"
}

test "a loop that's under way gathers nothing after Escape, or with another tool" {
  tab = traced_statue()
  for key in ["escape", "1"] {
    press_along(tab, statue_loop)
    tab.press(key)
    tab.pointer_up()
    expect gathered(tab) == [] and paths(tab) == paths_of(statue)
  }
}

test "Escape still closes the File menu" {
  tab = traced_statue()
  drag(tab, statue_loop)
  tab.click("File")
  expect tab.is_visible("Save a copy")
  tab.press("escape")
  expect not tab.is_visible("Save a copy")
}

test "on a phone, a finger draws a loop and taps with a wobble, and a second one is ignored" {
  tab = traced_statue()
  tab.resize(390, 740)
  paper = css("#paper")
  tab.finger_down(paper, 150.0, 100.0)
  tab.finger_down(paper, 900.0, 200.0, finger: 2)
  tab.finger_up(finger: 2)
  for (x, y) in statue_loop[1..] { tab.finger_move(paper, F64(x), F64(y)) }
  tab.finger_up()
  expect gathered(tab) == whole_statue

  // This strays by about eight pixels.
  tab.finger_down(paper, 440.0, 310.0)
  tab.finger_move(paper, 460.0, 330.0)
  tab.finger_up()
  expect gathered(tab) == [1, 2, 3, 5, 6] and paths(tab) == paths_of(statue)

  tab.finger_down(paper, 300.0, 375.0)
  tab.finger_move(paper, 700.0, 375.0)
  tab.finger_up()
  expect paths(tab)[..6].filter(path => paths_of(statue).has(path)) == paths_of([statue[3]])
}

test "a gathered statue slides as one, in one step of Undo" {
  tab = traced_statue()
  drag(tab, statue_loop)
  press_along(tab, [(300, 375), (500, 375)])
  expect gathered(tab) == whole_statue
  point(tab, 700, 375)
  tab.pointer_up()
  expect paths(tab) == paths_of(shifted(statue[..6], 400, 0) + [statue[6]])
  expect gathered(tab) == whole_statue and paths(tab, group: "#page-1") == paths_of(statue)

  // A moving stroke is cut into many short steps, so only its ends are compared.
  tab.click("Page 7")
  expect paths(tab).size == 7
  for index, stroke in shifted(statue[..6], 200, 0) + [statue[6]] {
    due = stroke.line()
    expect ends_of(tab, index + 1) == (due[0], due[due.size - 1])
  }

  expect tab.count(css("#ink .mark[opacity='1']")) == 7
  tab.click("Undo")
  expect paths(tab) == paths_of(statue)
  tab.click("Undo")
  expect paths(tab) == []
}

test "a statue bows from the hip once its legs are dropped" {
  tab = traced_statue()
  for spots in [statue_loop, [(240, 605)], [(360, 605)], [(300, 300), (450, 450)]] {
    drag(tab, spots)
  }

  bowed = [
    through([(450, 450), (300, 450)]),
    through([(555, 450)]),
    through([(565, 465), (555, 465)]),
    through([(440, 480), (440, 630)]),
  ]
  expect paths(tab) == paths_of(bowed + statue[4..])
}

test "a statue that's dragged to the edge stops where even its eye is in sight" {
  tab = traced_statue()
  drag(tab, statue_loop)
  drag(tab, [(300, 375), (1199, 375)])
  expect paths(tab) == paths_of(shifted(statue[..6], 885, 0) + [statue[6]])
}

test "at the edge, a lone head loses its eye off the paper, and a gathered one keeps it in sight" {
  tab = new_book()
  draw(tab, "Body", [[(600, 300)]])
  draw(tab, "Line", [[(630, 290)]])
  tab.click("Pose")
  drag(tab, [(580, 320), (1199, 320)])
  expect paths(tab) == ["M1219,300L1219,300", "M1249,290L1249,290"]

  tab.click("Undo")
  drag(tab, [(580, 320)])
  drag(tab, [(580, 320), (1199, 320)])
  expect paths(tab) == ["M1170,300L1170,300", "M1200,290L1200,290"]
}

test "tapped strokes move with their details, until another tool is chosen" {
  tab = traced_statue()
  for spots in [[(270, 195)], [(440, 310)]] { drag(tab, spots) }
  drag(tab, [(270, 195), (270, 95)])
  raised = shifted(statue[1..4], 0, -100)
  expect paths(tab) == paths_of(statue[..1] + raised + statue[4..]) and gathered(tab) == [2, 4]
  click_all(tab, ["Draw", "Pose"])
  drag(tab, [(270, 95), (370, 95)])
  expect paths(tab)
    == paths_of(statue[..1] + shifted(raised[..2], 100, 0) + raised[2..] + statue[4..])
}

test "a statue turns round and back, and each stroke keeps its partner" {
  tab = traced_statue()
  expect tab.is_disabled("Turn it round")
  drag(tab, statue_loop)
  tab.click("Turn it round")
  turned = paths_of(
    statue[..6].map(stroke => {
      Stroke { ..stroke, points: stroke.points.map(point => Point { ..point, x: 700 - point.x }) }
    }) + [statue[6]]
  )

  expect paths(tab) == turned and turned[3] == "M370,310L370,310 220,310"
  expect_own_numbers(tab, 1, 13)
  tab.click("Turn it round")
  expect paths(tab) == paths_of(statue) and gathered(tab) == whole_statue
  tab.press("escape")
  expect tab.is_disabled("Turn it round")
  tab.click("Undo")
  expect paths(tab) == turned
}

test "a face turns round with its head, and a pairing made by hand stays" {
  tab = traced_statue()
  click_all(tab, ["Fix pairings", "Stroke 3 on page 1", "Stroke 4 on page 13", "Done"])
  drag(tab, [(270, 195)])
  tab.click("Turn it round")
  expect paths(tab)[1..3] == ["M315,195L315,195", "M300,185L300,185 300,195"]
  tab.click("Fix pairings")
  expect rows_by_hand(tab) == ["3@1, 4@13"]
}
