// The open page, in its frame.
import ../rules/mark { Mark, path_of }
import ../rules/stroke { paper_height, paper_width }
import ../rules/vector { Vector }
import ../state/easel
import ../state/flipbook
import ../state/player
import ./ink { Ink }

pub view Paper() {
  live has_guides = easel.shows_guides and not player.is_playing

  <div class="wall">
    <div class="frame">
      <svg
        id="paper"
        viewBox="0 0 {paper_width} {paper_height}"
        role="img"
        aria-label="The drawing on page {flipbook.page}"
        class.editable={flipbook.span_around is none and not player.is_playing}
        on.pointerdown={if event.button == 0 { easel.put_down(event.id, spot_of(event)) }}
        on.pointermove={easel.move_to(event.id, spot_of(event))}
        on.pointerup={easel.lift(event.id)}
        on.pointercancel={easel.cancel(event.id)}
      >
        if @has_guides {
          <g id="guide"><Ink marks={flipbook.guide.strokes.values().map(Mark.new)}/></g>
        }
        <g id="ink"><Ink marks={easel.marks}/></g>
        if @has_guides { <Trails/> }
      </svg>
      if player.mode == :guarded {
        <div class="night" class.unwatched={player.is_blinking}></div>
      }
    </div>
  </div>
}

fn spot_of(event: PointerEvent) -> Vector {
  Vector { x: event.x, y: event.y }.times(F64(paper_width) / max(event.width, 1.0))
}

view Trails() {
  live trails = flipbook.motion?.trails() else []

  for index, trail in @trails key index { <path class="trail" d={path_of(trail)}/> }
}
