// The page after each of some ticks.
fn pages_seen(take playback: Playback, ticks: [Int]) -> List<Int> {
  var pages = List<Int>()
  for elapsed in ticks {
    playback.tick(elapsed, 1000)
    pages.push(playback.page)
  }

  pages
}

test "steady playback rests on the last page, and starts again" {
  playback = Playback(:steady, Span { from: 3, to: 5 }, 3)
  expect pages_seen(playback, [79, 1, 80, 799, 1]) == [3, 4, 5, 5, 3]
}

test "guarded playback waits for a blink, and stops when it's over" {
  playback = Playback(:guarded, Span { from: 1, to: 9 }, 1)
  expect pages_seen(playback, [899, 1, 80, 80, 380, 999, 1, 80]) == [1, 1, 2, 3, 3, 3, 3, 4]
}

test "playing from the last page or a blank one starts at the first key" {
  expect Playback(:steady, Span { from: 3, to: 5 }, each(1, 5, 17)).page == 3
}

test "guarded playback gets to the last page, however slow the frames are" {
  playback = Playback(:guarded, Span { from: 1, to: 20 }, 1)
  expect pages_seen(playback, List.filled(600, each(16, 79, 81, 100))).has(20)
}
