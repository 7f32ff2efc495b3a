// Compares the page with a plain model of its key drawings and the choices made by hand.
import random
import test_tabs { BrowserTab, css }
import ../rules/sketches { through }
import ../visitor { move_to, open_with, paths, rows, rows_by_hand, tear_out }

with test_tabs

// There are three drawings of three dots, and few pages, so that steps often meet.
type Third = Int where 0 <= it <= 2
type Slot = Int where 0 <= it <= 7

type Step =
  | pair(span: Third, from: Third, to: Third)
  | fade(span: Third, dot: Third, is_later: Bool)
  | hand_back(span: Third, dot: Third, is_later: Bool)
  | move(key: Third, to: Slot)
  | tear_out(key: Third, is_undone: Bool)
  | reload

// Steps on a page are slow, so they come from a few seeds and not from hundreds of generated lists.
fn steps_from(seed: u64, count: Int) -> List<Step> {
  var rng = random.new(seed)
  List.filled_by(count, _ => match rng.below(12) {
    0..=2 => Step.pair(rng.below(3), rng.below(3), rng.below(3))
    3..=4 => Step.fade(rng.below(3), rng.below(3), rng.below(2) == 0)
    5..=6 => Step.hand_back(rng.below(3), rng.below(3), rng.below(2) == 0)
    7..=9 => Step.move(rng.below(3), rng.below(8))
    10 => Step.tear_out(rng.below(3), rng.below(3) > 0)
    else => Step.reload
  })
}

data Dot { drawing: Int, number: Int }
data Choice { drawings: List<Int>, dots: List<Dot> }
data Key { page: Int, drawing: Int }
data Model { keys: List<Key>, choices: List<Choice> = [] }

fn Key.dot(self, number: Int) -> Dot { Dot { drawing: @drawing, number } }
fn Key.pick(self, tab: BrowserTab, number: Int) { tab.click("Stroke {number + 1} on page {@page}") }
fn both(one: Key, other: Key) -> List<Int> { [one.drawing, other.drawing].sorted() }

fn Model.open_span(self, tab: BrowserTab, span: Int) -> (Key, Key) {
  at = span % (@keys.size - 1)
  tab.click("Fix pairings")
  tab.click("{@keys[at].page} → {@keys[at + 1].page}")
  (@keys[at], @keys[at + 1])
}

fn Model.forget(edit self, drawings: List<Int>, dots: List<Dot>) {
  @choices.retain(
    choice => choice.drawings != drawings or not choice.dots.any(dot => dots.has(dot))
  )
}

fn Model.choose(edit self, drawings: List<Int>, dots: List<Dot>) {
  @forget(drawings, dots)
  @choices.push(Choice { drawings, dots })
}

// Joins up each route by hand through the middle drawing, unless either end has a choice already.
fn Model.join_up(edit self) {
  (first, middle, last) = (copy @keys[0], copy @keys[1], copy @keys[2])
  for number in 0..3 {
    ends = [first, last].flat_map(key => {
      @choices
        .filter(
          choice => choice.drawings == both(key, middle) and choice.dots.has(middle.dot(number))
        )
        .flat_map(choice => choice.dots.filter(dot => dot.drawing == key.drawing))
    })

    is_taken = @choices.any(
      choice => choice.drawings == both(first, last) and choice.dots.any(dot => ends.has(dot))
    )
    if ends.size == 2 and not is_taken { @choose(both(first, last), ends) }
  }
}

// Takes a step on the page and in the model.
fn Model.follow(edit self, tab: BrowserTab, step: Step) {
  match step {
    :pair(span, from, to) => {
      (earlier, later) = @open_span(tab, span)
      earlier.pick(tab, from)
      later.pick(tab, to)
      tab.click("Done")
      @choose(both(earlier, later), [earlier.dot(from), later.dot(to)])
    }
    :fade(span, number, is_later) | :hand_back(span, number, is_later) => {
      (earlier, later) = @open_span(tab, span)
      key = if is_later { later } else { earlier }
      key.pick(tab, number)
      if step is :fade(_, _, _) {
        tab.click("Let it fade")
        @choose(both(earlier, later), [key.dot(number)])
      } else {
        if tab.is_visible("Pair it automatically") { tab.click("Pair it automatically") }
        @forget(both(earlier, later), [key.dot(number)])
      }

      tab.click("Done")
    }
    :move(key, slot) => {
      (at, page) = (key % @keys.size, 1 + slot * 4)
      tab.click("Key drawing on page {@keys[at].page}")
      move_to(tab, "{page}")
      if @keys.all(other => other.page != page) { @keys[at].page = page }
      @keys.sort_by(other => other.page)
    }
    :tear_out(key, is_undone) => {
      at = key % @keys.size
      tab.click("Key drawing on page {@keys[at].page}")
      tab.click("Tear out")

      // Two drawings always stay, so that there's something to pair.
      if is_undone or @keys.size == 2 {
        tab.click("Undo")
      } else {
        if at == 1 { @join_up() }
        _ = @keys.remove(at)
      }
    }
    :reload => tab.reload()
  }
}

fn Model.check(self, tab: BrowserTab) {
  expect tab.texts(css(".key")) == @keys.map(key => "{key.page}")
  for key in @keys {
    spots = ["100", "200", "300"].map(x => "{x},{key.drawing}")
    expect paths(tab, group: "#page-{key.page}") == spots.map(spot => "M{spot}L{spot}")
  }

  for span in 0..@keys.size - 1 {
    (earlier, later) = @open_span(tab, span)
    choices = @choices.filter(choice => choice.drawings == both(earlier, later))
    expect rows_by_hand(tab).sorted()
      == choices.map(choice => choice.row([earlier, later])).sorted()

    // Each stroke is in just one row.
    expect rows(tab).join(", ").split_text(", ").list().map(name => Text(name)).sorted()
      == [1, 2, 3].flat_map(number => ["{number}@{earlier.page}", "{number}@{later.page}"]).sorted()
    tab.click("Done")
  }
}

fn Choice.row(self, keys: [Key]) -> Text {
  keys
    .flat_map(key => {
      @dots.filter(dot => dot.drawing == key.drawing).map(dot => "{dot.number + 1}@{key.page}")
    })
    .join(", ")
}

fn expect_agreement(steps: [Step]) {
  tab = open_with([0, 1, 2].map(drawing => [100, 200, 300].map(x => through([(x, drawing)]))))
  var model = Model { keys: [0, 1, 2].map(drawing => Key { page: 1 + drawing * 12, drawing }) }
  for index, step in steps {
    model.follow(tab, step)
    if index % 4 == 3 { model.check(tab) }
  }
}

test "drawings and choices made by hand agree with a plain model" {
  set_time_limit(120s)
  expect_agreement(steps_from(u64(each(0..6)), 24))
}

// The seeds seldom make a whole route and then tear out its middle.
test "a route that's joined up agrees with the model, even when its drawings trade places" {
  expect_agreement([
    :pair(0, 0, 1), :pair(1, 1, 2), :pair(0, 1, 0), :fade(1, 0, false),
    :pair(0, 2, 2), :tear_out(1, false), :move(0, 7), :reload,
  ])
}
