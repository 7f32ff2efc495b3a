import random
import ./sample { sample_drawings }
import ./sketches { at, backward, chosen, pair, ring, through }
import ./stroke { Stroke }
import ./vector { resample }

fn links(earlier: [Stroke], later: [Stroke], by_hand: [Link] = []) -> List<Link> {
  (from, to) = (Drawing(earlier), Drawing(later))
  pairing = match_strokes(from, to, chosen(by_hand), Comparison(from, to))
  pairing.links.sorted_by(link => link.from else 99)
}

fn post(x: Int) -> Stroke { through([(x, 300), (x, 500)]) }

test "a figure that steps sideways keeps its left leg on the left" {
  // The left leg lands as near to where the right one stood as it can without being traced.
  earlier = [post(100), post(200), through([(150, 300), (150, 150)]), ring(at(150, 100), 50.0)]
  later = [post(300), post(201), through([(250, 300), (250, 150)]), ring(at(250, 100), 50.0)]
  expect links(earlier, later) == [pair(0, 1), pair(1, 0), pair(2, 2), pair(3, 3)]
}

test "a stroke with no close match fades, and so does one whose match is taken" {
  expect links([post(100), post(160)], [post(each(100, 101)), ring(at(900, 200), 80.0)])
    == [pair(0, 0), Link { from: 1 }, Link { to: 1 }]
}

test "everything fades beside an empty drawing" {
  expect links([post(100)], []) == [Link { from: 0 }]
  expect links([], [post(100)]) == [Link { to: 0 }]
  expect links([], []) == []
}

test "the strokes that a hand pairing leaves over find each other" {
  posts = [post(100), post(200)]
  expect links(posts, posts, by_hand: [pair(0, 1)]) == [pair(0, 1), pair(1, 0)]
}

test "strokes are scored under their own ids, though others were erased before them" {
  var from = Drawing([post(901), post(101), post(501)])
  var to = Drawing([post(100), post(900), post(500), ring(at(900, 200), 80.0), post(100)])
  from.erase(0)
  for id in [0, 1] { to.erase(id) }
  expect match_strokes(from, to, Pairing(), Comparison(from, to)).links
    == [pair(2, 2), pair(1, 4), Link { to: 3 }]
}

// The stroke as an unsteady hand would copy it, in either direction.
fn redrawn(stroke: Stroke, seed: u64) -> Stroke {
  var rng = random.new(seed)
  shaky = resample(stroke.line(), 12).map(point => point.plus(at(rng.below(2), rng.below(2))))
  if rng.below(2) == 0 { stroke.along(shaky) } else { backward(stroke.along(shaky)) }
}

test "the statue's parts find each other, in any order and direction" (seed: u32) {
  // Every pose has the same 17 parts in the same order, and one has two more strokes after them.
  drawings = sample_drawings()
  index = Int(seed) % 4
  later = drawings[index + 1].strokes.values()
  var rng = random.new(seed), order = List.filled_by(later.size, part => part)
  rng.shuffle(edit order)

  shuffled = order.map(part => redrawn(later[part], u64(seed) + u64(part)))
  pairs = links(drawings[index].strokes.values(), shuffled).filter(link => link.is_pair())
  expect pairs.map(link => (link.from, link.to.map(id => order[id])))
    == List.filled_by(17, part => (some(part), some(part)))
}
