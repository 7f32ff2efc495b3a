import colors { Color }
import ../rules/mark { Mark, path_of }

pub view Ink(marks: [Mark]) {
  for index, mark in marks key index { <InkMark mark={mark}/> }
}

pub view InkMark(mark: Mark) {
  live path = path_of(mark.line)

  <g class="mark" fill="none" opacity={mark.opacity}>
    <path class="edge" d={@path} stroke="{paint(mark.edge)}" stroke-width={mark.width}/>
    if mark.core > 0.0 {
      <path d={@path} stroke="{paint(mark.face)}" stroke-width={mark.core}/>
    }
  </g>
}

pub fn paint(rgb: u32) -> Color {
  colors.rgb(u8.wrap(rgb >> 16), u8.wrap(rgb >> 8), u8.wrap(rgb))
}
