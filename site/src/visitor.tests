// What page tests do and read, as a visitor would.
import json
import test_tabs { BrowserTab, css, open_tab }
import ./rules/book { Book }
import ./rules/drawing { Drawing }
import ./rules/mark { path_of }
import ./rules/sketches { at, statue, through }
import ./rules/stroke { Stroke }
import ./rules/vector { Line, Vector }

// Opens the page with key drawings saved on pages 1, 13, 25 and so on.
pub fn open_with(drawings: [List<Stroke>]) -> BrowserTab {
  tab = open_tab("/")
  tab.store(:unsent, "flipbook", json.encode(Book(drawings.map(strokes => Drawing(strokes)))))
  tab.reload()
  tab
}

pub fn click_all(tab: BrowserTab, targets: [Str]) {
  for target in targets { tab.click(target) }
}

pub fn new_book() -> BrowserTab {
  tab = open_tab("/")
  click_all(tab, ["Start your own", "Limb"])
  tab
}

pub fn turn_and_trace(tab: BrowserTab) { click_all(tab, ["Turn the page", "Trace it all"]) }

// A ball goes from x = 100 on page 1 to x = 420 on page 13, by way of 150 on page 4 and 260 on 7.
pub fn rolling_ball() -> BrowserTab { open_with([[through([(100, 50)])], [through([(420, 50)])]]) }

// The statue is on page 1, and has just been traced onto page 13, with Pose in hand.
pub fn traced_statue() -> BrowserTab {
  tab = open_with([statue])
  turn_and_trace(tab)
  tab
}

// What `paths` gives if just these strokes are on show.
pub fn paths_of(strokes: [Stroke]) -> List<Text> { strokes.map(stroke => path_of(stroke.line())) }

// An attribute of each mark in a group, or of a part of each, from the bottom one up.
pub fn attributes(tab: BrowserTab, name: Str, part: Str = "", group: Str = "#ink") -> List<Text> {
  List.filled_by(tab.count(css("{group} .mark")), index => {
    tab.attribute(css("{group} .mark:nth-of-type({index + 1}) {part}"), name)
      else panic("a mark has no {name}")
  })
}

pub fn paths(tab: BrowserTab, group: Str = "#ink") -> List<Text> {
  attributes(tab, "d", part: ".edge", group: group)
}

pub fn opacities(tab: BrowserTab) -> List<Text> { attributes(tab, "opacity") }

// A stroke of the open page, counting up the pile from 1. It has to give back the very same path,
// so comparing its points is as strict as comparing the text.
pub fn line_of(tab: BrowserTab, number: Int) -> Line {
  path = paths(tab)[number - 1]
  steps = path.cut('L').1 else panic("a path has steps")
  line: Line = steps.split(' ').list().map(read_spot)
  expect path_of(line) == path
  line
}

// Where a stroke starts, and where it ends.
pub fn ends_of(tab: BrowserTab, number: Int) -> (Vector, Vector) {
  line = line_of(tab, number)
  (line[0], line[line.size - 1])
}

fn read_spot(text: Str) -> Vector {
  (x, y) = text.cut(',')
  Vector {
    x: x.to_float() else panic("a spot has an x"),
    y: y?.to_float() else panic("a spot has a y"),
  }
}

pub fn has_end_at(ends: (Vector, Vector), spot: (Int, Int)) -> Bool {
  [ends.0, ends.1].any(end => end.distance(at(spot.0, spot.1)) <= 5.0)
}

// The stroke may run either way, and each end may be out by 5.
pub fn expect_ends(tab: BrowserTab, number: Int, one: (Int, Int), other: (Int, Int)) {
  ends = ends_of(tab, number)
  expect has_end_at(ends, one) and has_end_at(ends, other)
}

// This is stricter: the stroke has to run this way, and each end may only be out by 2.
pub fn expect_runs(tab: BrowserTab, number: Int, from: (Int, Int), to: (Int, Int)) {
  (start, end) = ends_of(tab, number)
  expect start.distance(at(from.0, from.1)) <= 2.0
  expect end.distance(at(to.0, to.1)) <= 2.0
}

pub fn flip_to(tab: BrowserTab, page: Int) { tab.type("Flip through the pages", "{page}") }

pub fn move_to(tab: BrowserTab, page: Str) {
  tab.type("Move to page", page)
  tab.click("Move")
}

pub fn hold(tab: BrowserTab, page: Int) {
  click_all(tab, ["Key drawing on page {page}", "Hold this pose"])
}

pub fn make_key_on(tab: BrowserTab, page: Int) {
  click_all(tab, ["Page {page}", "Make it a key drawing"])
}

pub fn tear_out(tab: BrowserTab, page: Int) {
  click_all(tab, ["Key drawing on page {page}", "Tear out"])
}

pub fn counter(tab: BrowserTab) -> Text { tab.texts(css("#counter"))[0] }

// Moves the pointer to a spot that's given in the paper's own units.
pub fn point(tab: BrowserTab, x: Int, y: Int) { tab.point_at(css("#paper"), F64(x), F64(y)) }

// Presses the pointer and moves it through some spots, without lifting it.
pub fn press_along(tab: BrowserTab, spots: [(Int, Int)]) {
  for index, spot in spots {
    point(tab, spot.0, spot.1)
    if index == 0 { tab.pointer_down() }
  }
}

pub fn drag(tab: BrowserTab, spots: [(Int, Int)]) {
  press_along(tab, spots)
  tab.pointer_up()
}

pub fn draw(tab: BrowserTab, brush: Str, strokes: [List<(Int, Int)>]) {
  tab.click(brush)
  for spots in strokes { drag(tab, spots) }
}

// This goes round the whole statue, but not round the floor.
pub const statue_loop: List<(Int, Int)> = [(150, 100), (560, 100), (560, 740), (150, 740)]

// The numbers of the strokes that are marked as gathered, counting up the pile from 1.
pub fn gathered(tab: BrowserTab) -> List<Int> {
  ink = paths(tab)
  List
    .filled_by(tab.count(css("#gathered path")), index => {
      path = tab.attribute(css("#gathered path:nth-of-type({index + 1})"), "d") else ""
      (ink.find(path) else panic("a highlight lies on no stroke")) + 1
    })
    .sorted()
}

// The strokes in each row of the dialog's list. "2@13" is stroke 2 on page 13.
pub fn rows(tab: BrowserTab) -> List<Text> {
  List.filled_by(tab.count(css(".links li")), row => {
    buttons = ".links li:nth-of-type({row + 1}) button"
    names = List.filled_by(
      tab.count(css(buttons)),
      at => tab.name_of(css("{buttons}:nth-of-type({at + 1})")),
    )
    names.join(", ").replace("Stroke ", "").replace(" on page ", "@")
  })
}

// Checks that the traced statue's seven strokes each go to their own number, and none by hand.
pub fn expect_own_numbers(tab: BrowserTab, from: Int, to: Int) {
  tab.click("Fix pairings")
  expect rows(tab) == List.filled_by(7, id => "{id + 1}@{from}, {id + 1}@{to}")
  expect rows_by_hand(tab) == []
  tab.click("Done")
}

// The traced statue's feet cross over, so that each lies nearer to where the other stood.
pub fn striding_statue() -> BrowserTab {
  tab = traced_statue()
  drag(tab, [(220, 650), (460, 590)])
  drag(tab, [(380, 650), (140, 590)])
  tab
}

// The rows that are labeled as made by hand.
pub fn rows_by_hand(tab: BrowserTab) -> List<Text> {
  var found = List<Text>()
  for index, row in rows(tab) {
    if tab.has_text(css(".links li:nth-of-type({index + 1})"), "by hand") { found.push(row) }
  }

  found
}

// Opens the dialog at one span, reads its rows that were made by hand, and closes it.
pub fn choices(tab: BrowserTab, from: Int, to: Int) -> List<Text> {
  click_all(tab, ["Fix pairings", "{from} → {to}"])
  found = rows_by_hand(tab)
  tab.click("Done")
  found
}

// Opens the dialog at one span, presses two of its buttons, and closes it.
pub fn fix_pairings(tab: BrowserTab, from: Int, to: Int, picks: [Str; 2]) {
  click_all(tab, ["Fix pairings", "{from} → {to}", picks[0], picks[1], "Done"])
}

// Each end is a stroke's number and its page.
pub fn pair_by_hand(tab: BrowserTab, from: (Int, Int), to: (Int, Int)) {
  fix_pairings(tab, from.1, to.1, [
    "Stroke {from.0} on page {from.1}",
    "Stroke {to.0} on page {to.1}",
  ])
}
