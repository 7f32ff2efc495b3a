import test_tabs { css }
import ../rules/sketches { through }
import ../visitor { drag, open_with, paths, point }

with test_tabs

test "strokes appear exactly as drawn, and are still there after a reload" {
  tab = open_with([])
  drag(tab, [(100, 200), (300, 250), (320, 600)])
  point(tab, 700, 700)
  tab.click("Body")
  tab.click("Gold")
  drag(tab, [(900, 90)])
  tab.reload()
  expect paths(tab) == ["M100,200L100,200 300,250 320,600", "M900,90L900,90"]
  expect tab.attribute(css("#ink .mark:last-of-type .edge"), "stroke-width") == "104"
  expect tab.attribute(css("#ink .mark:last-of-type .edge + path"), "stroke") == "#f3c34eff"
}

test "the eraser takes the top stroke and leaves the one under it" {
  tab = open_with([[through([(100, 100), (500, 100)]), through([(300, 100)], brush: :body)]])
  tab.click("Erase")
  drag(tab, [(300, 100), (305, 100)])
  expect paths(tab) == ["M100,100L100,100 500,100"]
  drag(tab, [(200, 10), (200, 700)])
  expect paths(tab) == []
}

test "erasing on a blank page doesn't make it a key drawing" {
  tab = open_with([])
  tab.click("Erase")
  drag(tab, [(300, 100)])
  expect tab.count(css(".key")) == 0
}

test "a second finger doesn't disturb a stroke, and a canceled touch leaves none" {
  tab = open_with([])
  paper = css("#paper")
  tab.finger_down(paper, 50.0, 50.0)
  dot = paths(tab)
  tab.finger_down(paper, 200.0, 200.0, finger: 2)
  tab.finger_move(paper, 250.0, 200.0, finger: 2)
  tab.finger_up(finger: 2)
  tab.finger_up()
  expect dot.size == 1 and paths(tab) == dot

  tab.finger_down(paper, 150.0, 50.0)
  tab.cancel_touch()
  expect paths(tab) == dot
}

test "tracing copies a stroke of the guide exactly, and only once" {
  tab = open_with([[through([(100, 700), (500, 700)]), through([(300, 100)])]])
  expect tab.is_disabled("Trace it all")
  tab.click("Turn the page")
  tab.click("Trace")
  drag(tab, [(200, 705)])
  drag(tab, [(400, 695)])
  expect paths(tab) == ["M100,700L100,700 500,700"]
  tab.click("Trace it all")
  expect paths(tab) == ["M100,700L100,700 500,700", "M300,100L300,100"]
}

test "a limb swings when it's held by an end, and slides when it's held by the middle" {
  tab = open_with([[through([(300, 300), (500, 300)])]])
  tab.click("Pose")
  drag(tab, [(490, 300), (300, 50)])
  expect paths(tab) == ["M300,300L300,300 300,100"]
  drag(tab, [(300, 200), (350, 220)])
  expect paths(tab) == ["M350,320L350,320 350,120"]
}

test "a face goes with the head that's posed, and a neighbor stays" {
  eye = through([(280, 290)], brush: :line)
  tab = open_with([[through([(300, 300)], brush: :body), eye, through([(400, 300)], brush: :line)]])
  tab.click("Pose")
  drag(tab, [(320, 320), (620, 320)])
  expect paths(tab) == ["M600,300L600,300", "M580,290L580,290", "M400,300L400,300"]
}
