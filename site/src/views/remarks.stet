// What the guard says, which is usually what to do next.
import ../state/easel { Tool }
import ../state/flipbook
import ../state/gathering
import ../state/player

const suspicions: List<Text> = [
  "Nothing moves on my watch. And don't poke me. It makes me blink.",
  "Hm? Was it always standing like that?",
  "I could have sworn…",
  "Thirty years I've worked here.",
  "I must not blink. I must not blink.",
  "It's just a trick of the light.",
  "No more cheese before the night shift.",
]

pub live current = match player.playback {
  some(playing) if playing.mode == :steady => Text("I'll pretend that I didn't see that.")
  some(playing) if playing.is_blinking => Text("…")
  some(playing) if playing.page == flipbook.last_key => Text("The statues moved again!")
  some(playing) => suspicions[playing.blinks % suspicions.size]
  none => @advice
}

live advice: Text = if flipbook.is_unreadable {
  "I couldn't read the flipbook that was saved in this browser, so here's the sample."
} else if flipbook.span_around is not none {
  "Nobody drew this page! If a stroke goes the wrong way, press “Fix pairings”."
} else if flipbook.drawing.strokes.is_empty() and flipbook.guide.strokes.is_empty() {
  "Draw me a statue, with one stroke for each limb. A tap of the Body brush makes a fine head."
} else if not gathering.ids.is_empty() {
  "Drag any pink stroke to move them all, or press “Turn it round”. Tap a stroke to add or drop it, or bare paper to let go."
} else if easel.tool != :draw {
  tool_advice(easel.tool, not flipbook.guide.strokes.is_empty())
} else if flipbook.drawing.strokes.size < flipbook.guide.strokes.size
    and flipbook.page >= flipbook.last_key {
  "Draw it again over the faint guide, in a new pose. Trace whatever stays still."
} else if not player.can_play {
  "Very lifelike. When it's finished, turn the page and draw its next pose."
} else {
  "Statues don't move. Press “Sneak past the guard” if you don't believe me."
}

table tool_advice(tool: Tool, has_guide: Bool) -> Str {
  :trace | true  => "Touch a faint stroke to copy it exactly. That's how to keep a plinth still."
  :trace | false => "There's nothing to trace here. The guide is the drawing before this one."
  :pose  | _     => "Drag a stroke's end to swing it, or its middle to slide it. To gather several, draw a loop round them or tap each."
  _      | _     => "Touch a stroke to rub it out."
}
