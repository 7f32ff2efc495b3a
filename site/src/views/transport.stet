// The controls that go through the pages.
import ../state/flipbook

pub view Transport() {
  live page_count = max(flipbook.last_key, flipbook.page)

  <div class="transport">
    <input
      type="range"
      aria-label="Flip through the pages"
      min="1"
      max={@page_count}
      value={flipbook.page}
      on.input={flipbook.open_at(value)}
    />
    <span id="counter">"Page {flipbook.page} of {@page_count}"</span>
  </div>
}
