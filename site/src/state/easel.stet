// The tool that's in hand, and what the pointer is doing with it.
import widgets/toasts
import ../rules/drawing { Drawing, StrokeId }
import ../rules/gesture { Effect, Gesture }
import ../rules/grip { Grip }
import ../rules/mark { Mark }
import ../rules/piece { piece_of, turned_round }
import ../rules/stroke { Brush, Material, Point, Stroke }
import ../rules/vector { Line, Vector }
import ./flipbook
import ./gathering
import ./player

pub table Tool | label: Str {
  draw         | "Draw"
  trace        | "Trace"
  pose         | "Pose"
  erase        | "Erase"
}

type Press { pointer: Int, revision: Int, gesture: Gesture }

pub var tool = Tool.draw
pub var brush = Brush.limb
pub var material = Material.marble
pub var shows_guides = true
var press: Press? = none

live pending: Drawing? = if @press is some(press) and press.revision == flipbook.revision {
  press.gesture.outcome()
} else {
  none
}

pub live marks = if @pending is some(drawing) {
  drawing.strokes.values().map(Mark.new)
} else {
  flipbook.marks
}

// The gathered strokes, which follow the pointer if it's dragging them.
pub live gathered = gathering.ids.filter_map(id => {
  if @pending is some(drawing) { drawing.strokes.get(id) } else { flipbook.drawing.strokes.get(id) }
})

// The loop that's being drawn.
pub live lasso: Line? = if @press is some(press)
    and press.revision == flipbook.revision
    and press.gesture.effect is :gather(points) {
  points.map(point => point.vector())
} else {
  none
}

pub fn choose_tool(choice: Tool) {
  if choice != @tool { let_go() }
  @tool = choice
  if choice == :trace { @shows_guides = true }
}

// A press with Pose is dropped too, or it could gather something as it's lifted.
pub fn let_go() {
  gathering.let_go()
  if @tool == :pose { @press = none }
}

pub fn toggle_guides() { @shows_guides = not @shows_guides }

pub fn choose_brush(choice: Brush) {
  @brush = choice
  choose_tool(:draw)
}

pub fn choose_material(choice: Material) {
  @material = choice
  choose_tool(:draw)
}

// Copies the whole guide, ready to be bent into a new pose.
pub fn trace_all() {
  var traced = copy flipbook.drawing
  traced.trace(flipbook.guide, Set.of(flipbook.guide.strokes.keys()))
  flipbook.put_drawing(traced)
  @tool = :pose
}

pub fn turn_round() {
  piece = piece_of(flipbook.drawing, gathering.ids)
  put_and_gather(turned_round(flipbook.drawing, piece), copy gathering.ids)
}

// Any change to the book lets go of what's gathered, so this gathers again afterward.
fn put_and_gather(drawing: Drawing, ids: Set<StrokeId>) {
  flipbook.put_drawing(drawing)
  gathering.gather(ids)
}

pub fn put_down(pointer: Int, spot: Vector, wobble: F64) {
  if player.is_playing { return player.stop() }

  // A second finger or a resting palm mustn't take over a stroke.
  if @press is some(press) and press.pointer != pointer and is_pressing(press.pointer) { return }
  if flipbook.span_around is not none {
    toasts.show("This page was filled in. To change it, make it a key drawing.")
    return
  }

  gesture = Gesture(flipbook.drawing, effect_at(spot), spot, wobble: wobble)
  @press = Press { pointer, revision: flipbook.revision, gesture }
}

fn effect_at(spot: Vector) -> Effect {
  match @tool {
    :draw => :draw(Stroke { points: [Point.nearest(spot)], brush: @brush, material: @material })
    :trace => :trace(flipbook.guide, Set())
    :pose => match Grip.at(flipbook.drawing, spot, gathered: gathering.ids) {
      some(grip) => :pose(grip)
      none => :gather([Point.nearest(spot)])
    }
    :erase => :erase(Set())
  }
}

// A press lapses if the page turns or the book changes under it.
fn is_pressing(pointer: Int) -> Bool {
  @press is some(press) and press.pointer == pointer and press.revision == flipbook.revision
}

pub fn move_to(pointer: Int, spot: Vector) {
  if is_pressing(pointer) and edit @press is some(press) { press.gesture.move_to(spot) }
}

pub fn lift(pointer: Int) {
  if is_pressing(pointer) and @press.take() is some(press) {
    put_and_gather(press.gesture.outcome(), press.gesture.gathers(gathering.ids))
  }
}

pub fn cancel(pointer: Int) {
  if is_pressing(pointer) { @press = none }
}
