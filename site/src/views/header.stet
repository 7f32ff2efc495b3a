import icons { Icon }
import ../state/flipbook

pub view Header() {
  <header>
    <h1>"The Statues Moved " <em>"Again"</em></h1>
    <div class="row end">
      <button
        class="ghost icon"
        aria-label="Undo"
        data-tip="Undo"
        disabled={not flipbook.can_undo}
        on.click={flipbook.take_back()}
      >
        <Icon name={icons.undo_2}/>
      </button>
      <button
        class="ghost icon"
        aria-label="Redo"
        data-tip="Redo"
        disabled={not flipbook.can_redo}
        on.click={flipbook.redo()}
      >
        <Icon name={icons.redo_2}/>
      </button>
    </div>
  </header>
}
