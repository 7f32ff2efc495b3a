// The open page, in its frame.
import ../rules/mark { Mark, path_of }
import ../rules/stroke { paper_height, paper_width }
import ../rules/vector { Vector }
import ../state/easel
import ../state/flipbook
import ../state/player
import ./ink { Ink }

// How many of the screen's pixels a tap may stray by.
const mouse_wobble = 5.0
const finger_wobble = 10.0

// How much wider than a gathered stroke its highlight is.
const highlight_margin = 22.0

pub view Paper() {
  live has_guides = easel.shows_guides and not player.is_playing

  <div class="wall">
    <div class="frame">
      <svg
        id="paper"
        viewBox="0 0 {paper_width} {paper_height}"
        role="img"
        aria-label="The drawing on page {flipbook.page}"
        class.editable={flipbook.span_around is none and not player.is_playing}
        on.pointerdown={
          if event.button == 0 { easel.put_down(event.id, spot_of(event), wobble_of(event)) }
        }
        on.pointermove={easel.move_to(event.id, spot_of(event))}
        on.pointerup={easel.lift(event.id)}
        on.pointercancel={easel.cancel(event.id)}
      >
        if @has_guides {
          <g id="guide"><Ink marks={flipbook.guide.strokes.values().map(Mark.new)}/></g>
        }
        <g id="ink"><Ink marks={easel.marks}/></g>
        if @has_guides { <Trails/> }
        <Gathered/>
      </svg>
      if player.mode == :guarded {
        <div class="night" class.unwatched={player.is_blinking}></div>
      }
    </div>
  </div>
}

fn units_per_pixel(event: PointerEvent) -> F64 { F64(paper_width) / max(event.width, 1.0) }

fn spot_of(event: PointerEvent) -> Vector {
  Vector { x: event.x, y: event.y }.times(units_per_pixel(event))
}

fn wobble_of(event: PointerEvent) -> F64 {
  units_per_pixel(event) * (if event.touch or event.pen { finger_wobble } else { mouse_wobble })
}

view Gathered() {
  <g id="gathered">
    for index, stroke in easel.gathered key index {
      <path d={path_of(stroke.line())} stroke-width={stroke.brush.width + highlight_margin}/>
    }
  </g>
  if easel.lasso is some(line) { <path id="lasso" d="{path_of(line)}Z"/> }
}

view Trails() {
  live trails = flipbook.motion?.trails() else []

  for index, trail in @trails key index { <path class="trail" d={path_of(trail)}/> }
}
