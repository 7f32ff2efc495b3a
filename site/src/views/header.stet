import icons { Icon }
import ../rules/book { Book }
import ../state/flipbook
import ./file_menu { FileMenu }
import ./help { Help }

pub view Header() {
  <header>
    <h1>"The Statues Moved " <em>"Again"</em></h1>
    <p>"You draw the poses. The flipbook fills in the pages between."</p>
    <div class="row end">
      <button
        class="ghost icon"
        aria-label="Undo"
        data-tip="Undo"
        disabled={not flipbook.can_undo}
        on.click={flipbook.take_back()}
      >
        <Icon name={icons.undo_2}/>
      </button>
      <button
        class="ghost icon"
        aria-label="Redo"
        data-tip="Redo"
        disabled={not flipbook.can_redo}
        on.click={flipbook.redo()}
      >
        <Icon name={icons.redo_2}/>
      </button>
      <Help/>
      <FileMenu/>
      <button
        class.primary={flipbook.is_sample}
        disabled={flipbook.key_pages.is_empty()}
        on.click={file_menu.switch_to(Book())}
      >
        if flipbook.is_sample { "Start your own" } else { "Start over" }
      </button>
    </div>
  </header>
}
