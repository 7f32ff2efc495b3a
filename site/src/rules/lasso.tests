import ./sketches { through }

type Place = Int where 0 <= it <= 12

test "a box gathers a stroke just if all of its points are inside, however it was drawn" (
  corners: [(Place, Place); 3],
  laps: Place,
  is_backward: Bool,
) {
  // The box runs from 5 to 17 each way, and the points are even, so none is on its edge.
  lap = through([(5, 5), (17, 5), (17, 17), (5, 17)]).points
  lasso = List.filled(laps + 1, lap).flat_map(points => points)
  stroke = through(corners.map(((x, y)) => (x * 2, y * 2)))
  expect enclosed(Drawing([stroke]), if is_backward { lasso.reversed() } else { lasso }).has(0)
    == stroke.points.all(point => 5 < point.x < 17 and 5 < point.y < 17)
}

test "a loop can go round a stroke in its bay, and a straight line gathers nothing" {
  dots = Drawing([(5, 20), (15, 20), (25, 20), (15, 10)].map(spot => through([spot])))
  horseshoe = through([(0, 0), (30, 0), (30, 30), (20, 30), (18, 12), (12, 12), (10, 30), (0, 30)])
  expect enclosed(dots, horseshoe.points).keys() == [0, 2, 3]
  expect enclosed(dots, through([(15, 0), (15, 90)]).points).is_empty()
}
