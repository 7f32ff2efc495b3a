// Starting another flipbook, and taking this one away as a file.
import browser
import icons { Icon }
import json
import widgets/dialog
import widgets/menus
import widgets/toasts
import ../rules/book { Book }
import ../rules/film { film_of }
import ../state/easel
import ../state/flipbook
import ../state/player

pub action switch_to(other: Book) {
  skip if running

  if not flipbook.is_sample and not flipbook.key_pages.is_empty() {
    detail = "This browser keeps one at a time. To keep this one, choose “Save a copy” in the File menu first."
    if not await dialog.confirm(
      "Replace this flipbook?",
      detail: detail,
      accept: "Replace",
      is_destructive: true,
    ) {
      return
    }
  }

  flipbook.commit(other, other.key_pages().first() else 1)
  easel.choose_tool(:draw)
}

pub view FileMenu() {
  var files_read = 0

  action open_file(file: File) {
    queue if running

    text = await Files.read_text(file)
    @files_read += 1
    match Book.from_copy(text else "") {
      some(opened) => switch_to(opened)
      none => toasts.show("That file isn't a flipbook that was saved here.", kind: :error)
    }
  }

  <menus.Menu class="ghost">
    view label() { "File" <Icon name={icons.chevron_down}/> }
    <menus.MenuItem
      disabled={not player.can_play}
      on.click={Files.download(File([film_of(flipbook.book)], "statues.svg"))}
    >
      "Download the animation"
    </menus.MenuItem>
    <menus.MenuItem on.click={Files.download(File([json.encode(flipbook.book)], "statues.json"))}>
      "Save a copy"
    </menus.MenuItem>
    <menus.MenuItem on.click={Window.click_match("#chooser", 0)}>
      "Open a saved copy…"
    </menus.MenuItem>
    <menus.MenuItem on.click={switch_to(flipbook.sample_book)}>"Open the sample"</menus.MenuItem>
  </menus.Menu>

  // A new key replaces the field, so that the same file can be chosen again.
  <input
    id="chooser"
    type="file"
    class="sr-only"
    tabindex="-1"
    aria-label="Saved copy"
    accept=".json"
    key={@files_read}
    on.change={for file in event.files { open_file(file) }}
  />
}
