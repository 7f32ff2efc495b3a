import icons { Icon }
import widgets/dialog
import widgets/shortcuts
import ../state/commands

pub view Help() {
  var is_open = false

  <button
    class="ghost icon"
    aria-label="How it works"
    data-tip="How it works"
    on.click={@is_open = true}
  >
    <Icon name={icons.info}/>
  </button>
  if @is_open {
    <dialog.Dialog class="help" aria-label="How it works" on.close={@is_open = false}>
      // If Close took the focus, a phone would scroll down to it and past the steps.
      <h2 tabindex="-1" autofocus>"How to make a statue move"</h2>
      <ol>
        <li><b>"Draw it,"</b> " with a stroke for each limb."</li>
        <li>
          <b>"Turn the page,"</b>
          " and draw its next pose over the faint guide, in any order. Or trace it all, and swing its limbs with Pose. A traced stroke remembers where it came from."
        </li>
        <li>
          <b>"Gather strokes"</b>
          " to move them as one. With Pose, start on bare paper and draw a loop round them, or tap a stroke to add or drop it. Then drag any of them, or press “Turn it round”. Tap bare paper to let go."
        </li>
        <li>
          <b>"Hold this pose"</b>
          " to freeze a statue for about half a second. It repeats the open key drawing 6 pages on, and the later ones move along to make room. Press it again to hold the pose longer."
        </li>
        <li>
          <b>"Play it,"</b> " or sneak past the guard. The pages between are filled in for you."
        </li>
        <li><b>"Fix pairings"</b> " if an arm turns into a leg. What you choose always stands."</li>
      </ol>
      <shortcuts.Sheet class="keys" commands={commands.all}/>
      <button class="primary" on.click={@is_open = false}>"Close"</button>
    </dialog.Dialog>
  }
}
