// The controls that go through the pages.
import icons { Icon }
import ../state/flipbook

pub view Transport() {
  <div class="transport">
    <input
      type="range"
      aria-label="Flip through the pages"
      min="1"
      max={flipbook.page_count}
      value={flipbook.page}
      on.input={flipbook.open_at(value)}
    />
    <span id="counter">"Page {flipbook.page} of {flipbook.page_count}"</span>
    <button class="primary" disabled={not flipbook.can_turn} on.click={flipbook.turn_page()}>
      "Turn the page" <Icon name={icons.arrow_right}/>
    </button>
  </div>
}
