// The label under the frame. It says what kind of page is open, and has that page's controls.
import icons { Icon }
import widgets/toasts
import ../rules/book { PageNumber, most_pages }
import ../state/flipbook
import ../state/player

pub view Plaque() {
  <div class="plaque" tabindex="-1">
    if player.is_playing {
      <h2>"Now showing"</h2>
    } else if flipbook.key_pages.find(flipbook.page) is some(index) {
      <h2>"Key drawing {index + 1}"</h2>
      <button class="ghost small" on.click={hold()}>
        <Icon name={icons.hourglass}/>"Hold this pose"
      </button>
      <div class="placing">
        <MoveForm key={flipbook.page}/>
        <button class="ghost small" on.click={flipbook.tear_out()}>
          <Icon name={icons.trash_2}/>"Tear out"
        </button>
      </div>
    } else if flipbook.span_around is some(span) {
      <h2 class="wide">"Filled in between {span.from} and {span.to}"</h2>
      <button class="ghost small" on.click={flipbook.make_key()}>
        <Icon name={icons.key_round}/>"Make it a key drawing"
      </button>
    } else {
      <h2>"A blank page"</h2>
    }
  </div>
}

fn hold() {
  if not flipbook.hold() {
    toasts.show("There's no room to hold this pose.", kind: :warning)
  }
}

view MoveForm() {
  var wanted = ""

  fn move() {
    number = @wanted.trim().to_int() else 0
    target = PageNumber.of(number) else {
      toasts.show("Give a page number from 1 to {most_pages}.", kind: :warning)
      return
    }

    if target != flipbook.page and not flipbook.move_key(target) {
      toasts.show("Page {target} already has a key drawing.", kind: :warning)
    }
  }

  <form on.submit={move()}>
    <label>
      "Move to page" <input inputmode="numeric" placeholder="{flipbook.page}" value={edit @wanted}/>
    </label>
    <button class="small" disabled={@wanted.is_blank()}>"Move"</button>
  </form>
}
