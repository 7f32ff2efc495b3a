// The open page, in its frame.
import ../rules/mark { path_of }
import ../rules/stroke { paper_height, paper_width }
import ../state/flipbook
import ./ink { Ink }

pub view Paper() {
  <div class="wall">
    <div class="frame">
      <svg
        id="paper"
        viewBox="0 0 {paper_width} {paper_height}"
        role="img"
        aria-label="The drawing on page {flipbook.page}"
      >
        <g id="ink"><Ink marks={flipbook.marks}/></g>
        <Trails/>
      </svg>
    </div>
  </div>
}

view Trails() {
  live trails = flipbook.motion?.trails() else []

  for index, trail in @trails key index { <path class="trail" d={path_of(trail)}/> }
}
