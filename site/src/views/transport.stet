// The controls that go through the pages.
import icons { Icon }
import ../rules/playback { Mode }
import ../state/flipbook
import ../state/player
import ../state/workbench

pub view Transport() {
  <div class="transport">
    <PlayButton mode={:steady} label="Play"/>
    <PlayButton mode={:guarded} label="Sneak past the guard"/>
    <input
      type="range"
      aria-label="Flip through the pages"
      min="1"
      max={flipbook.page_count}
      value={flipbook.page}
      on.input={flipbook.open_at(value)}
    />
    <span id="counter">"Page {flipbook.page} of {flipbook.page_count}"</span>
    <button disabled={workbench.spans.is_empty()} on.click={workbench.open()}>
      <Icon name={icons.link}/>"Fix pairings"
    </button>
    <button
      class.primary={not flipbook.is_sample}
      data-tip="Draw the next pose, after the last drawing"
      disabled={not flipbook.can_turn}
      on.click={flipbook.turn_page()}
    >
      "Turn the page" <Icon name={icons.arrow_right}/>
    </button>
  </div>
}

view PlayButton(mode: Mode, label: Str) {
  <button
    class="play"
    aria-pressed={player.mode == mode}
    disabled={not player.can_play}
    on.click={player.toggle(mode)}
  >
    if player.mode == mode {
      <Icon name={icons.pause}/>
    } else if mode == :guarded {
      <Icon name={icons.eye}/>
    } else {
      <Icon name={icons.play}/>
    }
    {label}
  </button>
}
