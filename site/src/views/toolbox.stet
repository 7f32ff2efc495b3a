import icons { Icon }
import ../rules/mark { Mark }
import ../rules/stroke { Brush, Material, Point, Stroke }
import ../state/easel { Tool }
import ../state/flipbook
import ../state/gathering
import ../state/player
import ./ink { InkMark, paint }

pub view Toolbox() {
  <aside class="toolbox" aria-label="Toolbox">
    <fieldset>
      <legend>"Tool"</legend>
      <div class="choices">
        for tool in Tool.all { <ToolButton tool={tool}/> }
      </div>
    </fieldset>
    <div class="helpers">
      <button
        disabled={player.is_playing or flipbook.guide.strokes.is_empty()}
        on.click={easel.trace_all()}
      >
        <Icon name={icons.layers_2}/>"Trace it all"
      </button>
      <button disabled={gathering.ids.is_empty()} on.click={easel.turn_round()}>
        <Icon name={icons.flip_vertical_2}/>"Turn it round"
      </button>
    </div>
    <fieldset>
      <legend>"Brush"</legend>
      <div class="choices">
        for brush in Brush.all { <BrushButton brush={brush}/> }
      </div>
    </fieldset>
    <fieldset>
      <legend>"Material"</legend>
      <div class="swatches">
        for material in Material.all { <Swatch material={material}/> }
      </div>
    </fieldset>
    <label>
      <input
        type="checkbox"
        role="switch"
        checked={easel.shows_guides}
        on.change={easel.toggle_guides()}
      />
      "Guides"
    </label>
  </aside>
}

view ToolButton(tool: Tool) {
  <button class="choice" aria-pressed={easel.tool == tool} on.click={easel.choose_tool(tool)}>
    match tool {
      :draw => <Icon name={icons.pencil}/>
      :trace => <Icon name={icons.stamp}/>
      :pose => <Icon name={icons.person_standing}/>
      :erase => <Icon name={icons.eraser}/>
    }
    {tool.label}
  </button>
}

view BrushButton(brush: Brush) {
  live dab = Stroke {
    points: [Point { x: 55, y: 60 }, Point { x: 165, y: 60 }],
    brush,
    material: easel.material,
  }

  <button class="choice" aria-pressed={easel.brush == brush} on.click={easel.choose_brush(brush)}>
    <svg class="dab" viewBox="-15 -5 250 130" aria-hidden="true"><InkMark mark={Mark(@dab)}/></svg>
    {brush.label}
  </button>
}

view Swatch(material: Material) {
  <button
    class="plain swatch"
    aria-label={material.label}
    data-tip={material.label}
    aria-pressed={easel.material == material}
    style.background-color="{paint(material.face)}"
    on.click={easel.choose_material(material)}
  ></button>
}
