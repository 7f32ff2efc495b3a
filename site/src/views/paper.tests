import test_tabs { BrowserTab, css }
import ../rules/sketches { through }
import ../rules/stroke { Stroke }
import ../visitor { click_all, drag, draw, new_book, open_with, paths, paths_of, point }

with test_tabs

test "strokes appear exactly as drawn, and are still there after a reload" {
  tab = open_with([])
  drag(tab, [(100, 200), (300, 250), (320, 600)])
  point(tab, 700, 700)
  tab.click("Body")
  tab.click("Gold")
  drag(tab, [(900, 90)])
  tab.reload()
  expect paths(tab) == ["M100,200L100,200 300,250 320,600", "M900,90L900,90"]
  expect tab.attribute(css("#ink .mark:last-of-type .edge"), "stroke-width") == "104"
  expect tab.attribute(css("#ink .mark:last-of-type .edge + path"), "stroke") == "#f3c34eff"
}

test "each stroke has its own brush's widths and its own material's colors, and isn't filled" {
  arm = Stroke { ..through([(1, 2), (30, 4), (5, 60)], brush: :slim), material: :copper }
  tab = open_with([[arm, Stroke { ..through([(7, 8)], brush: :line), material: :lapis }]])
  layers = ["first-of-type .edge", "first-of-type .edge + path", "last-of-type path"].map(layer => {
    ["d", "stroke", "stroke-width"]
      .map(name => tab.attribute(css("#ink .mark:{layer}"), name) else "")
      .join(" ")
  })

  expect layers == [
    "M1,2L1,2 30,4 5,60 #1f5c50ff 22",
    "M1,2L1,2 30,4 5,60 #7cc7b0ff 13",
    "M7,8L7,8 #233a85ff 6",
  ]
  expect tab.count(css("#ink .mark[fill='none']")) == 2
}

test "a tap leaves a dot that's really painted" {
  tab = open_with([])
  drag(tab, [(300, 300), (301, 301)])

  // This spot is on the mark only if the style sheet rounds its ends.
  tab.point_at(css("#ink .mark"), -6.0, -6.0)
  expect paths(tab).size == 1
}

test "a stroke follows the pointer off the paper and back, on a screen of any size" {
  tab = open_with([])
  tab.resize(each(390, 1600), 900)
  drag(tab, [(100, 100), (-30, 400), (1100, 700), (600, -30)])
  tab.reload()
  expect paths(tab) == ["M100,100L100,100 -30,400 1100,700 600,-30"]
}

test "a right click leaves no mark" {
  tab = open_with([])
  point(tab, 300, 300)
  tab.right_click(css("#paper"))
  expect paths(tab) == []
}

test "the eraser takes the top stroke and leaves the one under it" {
  tab = open_with([[through([(100, 100), (500, 100)]), through([(300, 100)], brush: :body)]])
  tab.click("Erase")
  drag(tab, [(300, 100), (305, 100)])
  expect paths(tab) == ["M100,100L100,100 500,100"]
  drag(tab, [(200, 10), (200, 700)])
  expect paths(tab) == []
}

const face: List<Stroke> = [
  through([(600, 300)], brush: :body),
  through([(580, 290)], brush: :line),
  through([(620, 290)], brush: :line),
]

fn face_on_phone() -> BrowserTab {
  tab = open_with([face])
  tab.resize(390, 740)
  tab
}

// Presses on the first eye, and strays down by some of the screen's pixels.
fn press_eye(tab: BrowserTab, pixels: F64, is_finger: Bool) {
  paper = css("#paper")
  y = 290.0 + pixels * 1200.0 / tab.bounding_box(paper).width
  if is_finger {
    tab.finger_down(paper, 580.0, 290.0)
    tab.finger_move(paper, 580.0, y)
    tab.finger_up()
  } else {
    tab.point_at(paper, 580.0, 290.0)
    tab.pointer_down()
    tab.point_at(paper, 580.0, y)
    tab.pointer_up()
  }
}

test "a tap that wobbles erases or traces just the eye that it landed on" {
  (pixels, is_finger) = each((3.0, true), (9.0, true), (4.0, false))
  tab = face_on_phone()
  click_all(tab, ["Turn the page", "Trace"])
  press_eye(tab, pixels, is_finger)
  expect paths(tab) == paths_of([face[1]])
  click_all(tab, ["Key drawing on page 1", "Erase"])
  press_eye(tab, pixels, is_finger)
  expect paths(tab) == paths_of([face[0], face[2]])
}

test "a drag from an eye erases the head too" {
  (pixels, is_finger) = each((11.0, true), (6.0, false), (33.0, true))
  tab = face_on_phone()
  tab.click("Erase")
  press_eye(tab, pixels, is_finger)
  expect paths(tab) == paths_of([face[2]])
}

// Like `drag`, but with a finger.
fn touch(tab: BrowserTab, spots: [(Int, Int)]) {
  paper = css("#paper")
  tab.finger_down(paper, F64(spots[0].0), F64(spots[0].1))
  for (x, y) in spots[1..] { tab.finger_move(paper, F64(x), F64(y)) }
  tab.finger_up()
}

test "a tap on bare paper erases nothing, though it wobbles onto a line that a drag would take" {
  tab = new_book()
  tab.resize(390, 740)
  draw(tab, "Line", [[(300, 300), (500, 300)]])
  tab.click("Erase")
  touch(tab, [(400, 330), (400, 320)])
  expect paths(tab).size == 1
  touch(tab, [(400, 320)])
  expect paths(tab) == []
  tab.click("Undo")
  expect paths(tab).size == 1
  touch(tab, [(400, 330), (400, 250)])
  expect paths(tab) == []
}

test "erasing on a blank page doesn't make it a key drawing" {
  tab = open_with([])
  tab.click("Erase")
  drag(tab, [(300, 100)])
  expect tab.count(css(".key")) == 0
}

test "a second finger doesn't disturb a stroke, and a canceled touch leaves none" {
  tab = open_with([])
  paper = css("#paper")
  tab.finger_down(paper, 50.0, 50.0)
  dot = paths(tab)
  tab.finger_down(paper, 200.0, 200.0, finger: 2)
  tab.finger_move(paper, 250.0, 200.0, finger: 2)
  tab.finger_up(finger: 2)
  tab.finger_up()
  expect dot.size == 1 and paths(tab) == dot

  tab.finger_down(paper, 150.0, 50.0)
  tab.cancel_touch()
  expect paths(tab) == dot
}

test "tracing copies a stroke of the guide exactly, and only once" {
  tab = open_with([[through([(100, 700), (500, 700)]), through([(300, 100)])]])
  expect tab.is_disabled("Trace it all")
  tab.click("Turn the page")
  tab.click("Trace")
  drag(tab, [(200, 705)])
  drag(tab, [(400, 695)])
  expect paths(tab) == ["M100,700L100,700 500,700"]
  tab.click("Trace it all")
  expect paths(tab) == ["M100,700L100,700 500,700", "M300,100L300,100"]
}

test "a limb swings when it's gripped by an end, and slides when it's gripped by the middle" {
  tab = open_with([[through([(300, 300), (500, 300)])]])
  tab.click("Pose")
  drag(tab, [(490, 300), (300, 50)])
  expect paths(tab) == ["M300,300L300,300 300,100"]
  drag(tab, [(300, 200), (350, 220)])
  expect paths(tab) == ["M350,320L350,320 350,120"]
}

test "a face goes with the head that's posed, and a neighbor stays" {
  eye = through([(280, 290)], brush: :line)
  tab = open_with([[through([(300, 300)], brush: :body), eye, through([(400, 300)], brush: :line)]])
  tab.click("Pose")
  drag(tab, [(320, 320), (620, 320)])
  expect paths(tab) == ["M600,300L600,300", "M580,290L580,290", "M400,300L400,300"]
}
