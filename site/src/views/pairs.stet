// The dialog in which wrong pairings are fixed by hand.
import widgets/dialog
import widgets/tabs
import ../rules/motion { Motion }
import ../rules/pages { marks_on }
import ../rules/playback { page_time }
import ../rules/stroke { paper_height, paper_width }
import ../state/flipbook
import ../state/workbench
import ./ink { Ink }
import ./sheets { LinkList, Sheet }

pub view PairsDialog() {
  motion = workbench.motion else return

  <dialog.Dialog class="pairs" aria-label="Pair strokes" on.close={workbench.show(none)}>
    <div class="top">
      <h2>"Which stroke becomes which?"</h2>
      <tabs.Tabs
        id="spans"
        aria-label="Pages"
        items={workbench.spans}
        selected={motion.span}
        on.select={workbench.show(value)}
      >
        view label(span) { "{span.from} → {span.to}" }
      </tabs.Tabs>
      <button class="primary" on.click={workbench.show(none)}>"Done"</button>
    </div>
    <tabs.Panel id="spans"><Bench motion={motion}/></tabs.Panel>
  </dialog.Dialog>
}

view Bench(motion: Motion) {
  <Prompt/>
  <div class="sheets">
    <Sheet motion={motion} side={:earlier}/>
    <Sheet motion={motion} side={:later}/>
  </div>
  <div class="below">
    <Preview motion={motion}/>
    <LinkList motion={motion}/>
  </div>
}

// Plays the span once after each change, and again when it's clicked.
view Preview(motion: Motion) {
  var turned = 0
  var replays = 0
  live page = min(motion.span.from + @turned, motion.span.to)

  task flip {
    restart on motion.span, motion.pairing, @replays

    @turned = 0
    await sleep(400ms)
    while @page < motion.span.to {
      @turned += 1
      await sleep(Duration.from_ms(page_time))
    }
  }

  <button id="preview" class="plain" on.click={@replays += 1}>
    <svg viewBox="0 0 {paper_width} {paper_height}" aria-hidden="true">
      <Ink marks={marks_on(flipbook.book, @page, motion: workbench.motion)}/>
    </svg>
    "Watch it again"
  </button>
}

view Prompt() {
  <div class="prompt" tabindex="-1">
    <p role="status">
      if workbench.picked is none {
        "Partners share a color, and gray strokes fade. To change one, pick it in either drawing."
      } else {
        "Now pick its partner in the other drawing."
      }
    </p>
    if workbench.picked is not none {
      <button class="small" on.click={workbench.fade_picked()}>"Let it fade"</button>
    }
    if workbench.can_release {
      <button class="small" on.click={workbench.release_picked()}>"Pair it automatically"</button>
    }
  </div>
}
