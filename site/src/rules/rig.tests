import ./sketches { at, through }

fn swing(from: [(Int, Int)], to: [(Int, Int)]) -> Swing { Swing(through(from), through(to)) }
fn tip(line: Line) -> Vector { line[line.size - 1] }

test "a forearm and a ball in the hand follow the elbow round" {
  ball = swing([(720, 500)], [(300, 80)])
  forearm = swing([(500, 500), (700, 500)], [(300, 300), (300, 100)])
  upper_arm = swing([(300, 500), (500, 500)], [(300, 500), (300, 300)])
  lines = Rig([ball, forearm, upper_arm]).lines_at(0.5)
  expect lines[2][0].distance(at(300, 500)) < 0.01
  expect lines[1][0].distance(tip(lines[2])) < 0.01
  expect tip(lines[1]).distance(at(583, 217)) < 1.0
  expect lines[0][0].distance(at(597, 203)) < 1.0
}

test "a stroke that touches nothing goes its own way" {
  arm = swing([(300, 500), (500, 500)], [(300, 500), (300, 300)])
  bird = swing([(900, 100)], [(1000, 200)])
  expect Rig([arm, bird]).lines_at(0.5)[1][0].distance(at(950, 150)) < 0.01
}

test "both feet stay planted while the hips sway" {
  left = swing([(200, 300), (200, 600)], [(400, 300), (200, 600)])
  right = swing([(200, 300), (420, 400), (400, 600)], [(400, 300), (400, 600)])
  lines = Rig([left, right]).lines_at(0.5)
  expect lines[0][0].distance(lines[1][0]) < 0.01
  expect tip(lines[0]).distance(at(200, 600)) < 0.01 and tip(lines[1]).distance(at(400, 600)) < 0.01
}
