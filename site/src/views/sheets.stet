// Two key drawings with their partners in the same color, and the same links as a list of buttons.
import ../rules/drawing { Drawing, StrokeId }
import ../rules/mark { path_of }
import ../rules/motion { Motion }
import ../rules/pairing { Link }
import ../rules/stroke { Stroke, paper_height, paper_width }
import ../rules/vector { center_of, length_of, resample }
import ../state/flipbook
import ../state/workbench

// A number would hide a stroke that's shorter than this.
const shortest_numbered = 70.0

pub type Side = earlier | later

fn Side.page(self, motion: Motion) -> Int {
  if self == :earlier { motion.span.from } else { motion.span.to }
}

fn Side.end(self, id: StrokeId) -> Link {
  if self == :earlier { Link { from: id } } else { Link { to: id } }
}

// Steps of about the golden angle keep neighboring strokes' hues far apart.
fn hue_of(link: Link) -> Int { (link.from else 0).floor_mod(360) * 137 % 360 }

fn is_lit(link: Link) -> Bool { workbench.lit is some(end) and link.shares_stroke(end) }

pub view Sheet(motion: Motion, side: Side) {
  live drawing = flipbook.book.drawing_or_blank(side.page(motion))

  <figure class="sheet {side.name}">
    <figcaption>"Page {side.page(motion)}"</figcaption>
    <svg viewBox="0 0 {paper_width} {paper_height}" aria-hidden="true">
      for id, stroke in @drawing.strokes key id {
        end = side.end(id)
        link = motion.pairing.links.first_where(other => other.shares_stroke(end)) else continue
        <SheetStroke stroke={stroke} end={end} link={link}/>
      }
    </svg>
  </figure>
}

view SheetStroke(stroke: Stroke, end: Link, link: Link) {
  live path = path_of(stroke.line())
  live middle = resample(stroke.line(), 2)[1]

  // This is for the pointer. The keyboard picks the same strokes from the list.
  <g
    role="presentation"
    class="stroke"
    class.fading={not link.is_pair()}
    class.lit={is_lit(link) or workbench.hovered == end}
    class.picked={workbench.picked == end}
    style.--hue={hue_of(link)}
    on.click={workbench.pick(end)}
    on.pointerenter={workbench.hover(end)}
    on.pointerleave={workbench.hover(none)}
  >
    <path class="halo" d={@path} stroke-width={stroke.brush.width + 22.0}/>
    <path class="rim" d={@path} stroke-width={max(stroke.brush.width, 9.0)}/>
    <path class="core" d={@path} stroke-width={stroke.brush.core}/>
    if link.is_pair() and link.from is some(id) and length_of(stroke.line()) > shortest_numbered {
      <text x={@middle.x} y={@middle.y}>"{id + 1}"</text>
    }
  </g>
}

pub view LinkList(motion: Motion) {
  live earlier = flipbook.book.drawing_or_blank(motion.span.from)
  live later = flipbook.book.drawing_or_blank(motion.span.to)
  live links = motion.pairing.links.sorted_by(link => link.from else Int.max_value())

  <ul class="links" aria-label="Pairings" tabindex="-1">
    for link in @links key (link.from else -1, link.to else -1) {
      is_by_hand = workbench.by_hand.links.has(link)
      <li class.fading={not link.is_pair()} class.lit={is_lit(link)} style.--hue={hue_of(link)}>
        if link.from is some(id) {
          <StrokeButton drawing={@earlier} page={motion.span.from} side={:earlier} id={id}/>
        } else {
          "fades in"
        }
        if link.is_pair() { "→" }
        if link.to is some(id) {
          <StrokeButton drawing={@later} page={motion.span.to} side={:later} id={id}/>
        } else {
          "fades out"
        }
        if is_by_hand { <strong>"by hand"</strong> }
      </li>
    }
  </ul>
}

view StrokeButton(drawing: Drawing, page: Int, side: Side, id: StrokeId) {
  stroke = drawing.strokes.get(id) else return
  line = stroke.line()
  center = center_of(line)
  radius = (line.map(point => point.distance(center)).max() else 0.0) + 20.0

  <button
    class="plain"
    aria-label="Stroke {id + 1} on page {page}"
    aria-pressed={workbench.picked == side.end(id)}
    on.click={workbench.pick(side.end(id))}
    on.pointerenter={workbench.hover(side.end(id))}
    on.pointerleave={workbench.hover(none)}
    on.focus={workbench.hover(side.end(id))}
    on.blur={workbench.hover(none)}
  >
    <svg
      viewBox="{center.x - radius} {center.y - radius} {radius * 2.0} {radius * 2.0}"
      aria-hidden="true"
    >
      <path
        class="rim"
        d={path_of(line)}
        stroke-width={radius * (0.15 + stroke.brush.width / 200.0)}
      />
    </svg>
  </button>
}
