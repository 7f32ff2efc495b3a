// The guard, who gives advice while you draw and keeps watch while the statues creep.
import ../state/player
import ./remarks

pub view Guard() {
  <aside class="post" aria-label="The guard">
    <p id="remark" role="status">{remarks.current}</p>
    <button
      id="guard"
      class="plain"
      class.watching={player.mode == :guarded}
      class.blinking={player.is_blinking}
      aria-label="Make the guard blink"
      disabled={not player.can_play}
      on.click={player.make_guard_blink()}
    >
      <svg viewBox="0 0 220 330" aria-hidden="true">
        <Uniform/>
        <g class="head"><Face/><Cap/></g>
      </svg>
    </button>
  </aside>
}

view Uniform() {
  <ellipse class="shadow" cx="125" cy="320" rx="75" ry="8"/>
  <path class="navy" d="M92 255h72l-4 55h-26l-6-38-6 38h-26z"/>
  <path class="black" d="M123 304v14h-46q0-16 22-14zM133 304v14h46q0-16-22-14z"/>
  <path class="blue" d="M160 150q48 30 42 56-6 18-28 28z"/>
  <path class="blue" d="M95 145h62q36 50 22 118h-104q-14-68 20-118z"/>
  <path class="white" d="M106 146h38l-19 38z"/>
  <path class="black" d="M121 158h8l3 20-7 9-7-9zM72 236q55 12 110 0l-1 14q-54 12-108 0z"/>
  <path class="brass" d="M116 240h20v18h-20zM145 186l10-4 10 4q0 17-10 22-10-5-10-22z"/>
  <circle class="brass" cx="125" cy="202" r="4"/>
  <circle class="brass" cx="125" cy="222" r="4"/>
  <path class="blue" d="M97 152q-18 6-26 38l-20 2 2 26q36 4 42-10l10-30"/>
  <path class="black" d="M24 190h42v15h-42l-14 7v-29z"/>
  <ellipse class="lens" cx="10" cy="197.5" rx="5" ry="15"/>
  <circle class="skin" cx="49" cy="204" r="12"/>
}

view Face() {
  <circle class="skin" cx="176" cy="104" r="11"/>
  <ellipse class="skin" cx="122" cy="104" rx="54" ry="55"/>
  for x in [97, 135] {
    if player.is_blinking {
      <path class="shut-eye" d="M{x - 14} 95q14 13 28 0"/>
    } else {
      <ellipse class="white open-eye" cx={x} cy="94" rx="16" ry="17"/>
      <circle class="black pupil" cx={x - 6} cy="96" r="5"/>
    }
  }
  <path class="whiskers" d="M113 120q-26-4-40 18 22 12 40-4 20 16 44 4-16-22-44-18z"/>
  <ellipse class="nose" cx="112" cy="116" rx="13" ry="10"/>
}

view Cap() {
  <path class="blue" d="M72 56l-14-28q62-38 130 0l-14 30z"/>
  <path class="black" d="M72 50q52-10 102 2v16q-40-8-64 0-32 8-58 2z"/>
  <path class="brass" d="M108 21l10-4 10 4q0 15-10 20-10-5-10-20z"/>
}
