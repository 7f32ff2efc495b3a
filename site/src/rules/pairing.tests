import ./sketches { chosen, pair, through }

fn dots(count: Int) -> Drawing { Drawing(List.filled(count, through([(0, 0)]))) }

test "a new choice takes its strokes from the links that they were in" {
  expect chosen([pair(0, 0), pair(1, 1), pair(2, 2), pair(0, 1)]).links == [pair(2, 2), pair(0, 1)]
}

test "the hand comes first, then close matches in order, and the rest fade" {
  close = [pair(0, 0), pair(1, 1), pair(1, 0), pair(2, 0)]
  expect settle(dots(3), dots(3), chosen([pair(0, 1)]), close).links
    == [pair(0, 1), pair(1, 0), Link { from: 2 }, Link { to: 2 }]
}

test "a stroke that was told to fade isn't paired, however close its match" {
  expect settle(dots(1), dots(1), chosen([Link { from: 0 }]), [pair(0, 0)]).links
    == [Link { from: 0 }, Link { to: 0 }]
}

test "a stroke whose chosen partner was erased is free again" {
  expect settle(dots(1), dots(1), chosen([pair(0, 7)]), [pair(0, 0)]).links == [pair(0, 0)]
}

test "a saved pairing that gives a stroke two partners is refused" {
  expect json.try_decode<Pairing>(`{"links":[{"from":0,"to":0},{"from":1,"to":1}]}`) is not none
  expect json.try_decode<Pairing>(`{"links":[{"from":0,"to":0},{"from":0,"to":1}]}`) is none
}
