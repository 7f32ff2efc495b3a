// The dialog in which wrong pairings are fixed by hand.
import widgets/dialog
import widgets/tabs
import ../rules/motion { Motion }
import ../state/workbench
import ./sheets { LinkList, Sheet }

pub view PairsDialog() {
  motion = workbench.motion else return

  <dialog.Dialog class="pairs" aria-label="Pair strokes" on.close={workbench.show(none)}>
    <div class="top">
      <h2>"Which stroke becomes which?"</h2>
      <tabs.Tabs
        id="spans"
        aria-label="Pages"
        items={workbench.spans}
        selected={motion.span}
        on.select={workbench.show(value)}
      >
        view label(span) { "{span.from} → {span.to}" }
      </tabs.Tabs>
      <button class="primary" on.click={workbench.show(none)}>"Done"</button>
    </div>
    <tabs.Panel id="spans"><Bench motion={motion}/></tabs.Panel>
  </dialog.Dialog>
}

view Bench(motion: Motion) {
  <div class="sheets">
    <Sheet motion={motion} side={:earlier}/>
    <Sheet motion={motion} side={:later}/>
  </div>
  <div class="below">
    <div class="choices">
      <Prompt/>
      <LinkList motion={motion}/>
    </div>
  </div>
}

view Prompt() {
  <div class="prompt" tabindex="-1">
    <p role="status">
      if workbench.picked is none {
        "Partners share a color, and gray strokes fade. To change one, pick it in either drawing."
      } else {
        "Now pick its partner in the other drawing."
      }
    </p>
    if workbench.picked is not none {
      <button class="small" on.click={workbench.fade_picked()}>"Let it fade"</button>
    }
    if workbench.can_release {
      <button class="small" on.click={workbench.release_picked()}>"Pair it automatically"</button>
    }
  </div>
}
