fn at(x: F64, y: F64) -> Vector { Vector { x, y } }

test "resampling spaces points evenly, however fast the hand moved" {
  corner: Line = [at(0.0, 0.0), at(4.0, 0.0), at(4.0, 0.0), at(20.0, 0.0), at(20.0, 20.0)]
  expect resample(corner, 4)
    == [at(0.0, 0.0), at(10.0, 0.0), at(20.0, 0.0), at(20.0, 10.0), at(20.0, 20.0)]
}

test "a dot is resampled to the same spot" {
  expect resample([at(3.0, 4.0)], 2) == List.filled(3, at(3.0, 4.0))
}

test "the distance to a line is to its nearest part" {
  line: Line = [at(0.0, 0.0), at(10.0, 0.0)]
  expect at(5.0, 2.0).distance_to_line(line) == 2.0
  expect at(13.0, 4.0).distance_to_line(line) == 5.0
}
