// What the keyboard can do.
import widgets/shortcuts { Command }
import ./easel { Tool }
import ./flipbook
import ./player
import ./workbench

pub type Order =
  | step(Int)
  | take_tool(Tool)
  | let_go
  | turn
  | play
  | sneak
  | blink
  | pair
  | guide
  | undo
  | redo

pub const all: List<Command<Order>> = [
  Command { id: :step(-1), label: "Previous page", keys: "left" },
  Command { id: :step(1), label: "Next page", keys: "right" },
  Command { id: :turn, label: "Turn to a new page", keys: "n" },
  Command { id: :play, label: "Play or pause", keys: "p" },
  Command { id: :sneak, label: "Sneak past the guard", keys: "s" },
  Command { id: :blink, label: "Make him blink", keys: "b" },
  Command { id: :pair, label: "Fix pairings", keys: "f" },
  Command { id: :guide, label: "Show or hide guides", keys: "g" },
  Command { id: :take_tool(:draw), label: "Draw", keys: "1" },
  Command { id: :take_tool(:trace), label: "Trace", keys: "2" },
  Command { id: :take_tool(:pose), label: "Pose", keys: "3" },
  Command { id: :take_tool(:erase), label: "Erase", keys: "4" },
  Command { id: :let_go, label: "Let go of gathered strokes", keys: "escape" },
  Command { id: :undo, label: "Undo", keys: "mod+z" },
  Command { id: :redo, label: "Redo", keys: "mod+shift+z" },
]

pub fn obey(order: Order) {
  match order {
    :step(pages) => flipbook.open_at((flipbook.page + pages).clamp(1, flipbook.page_count))
    :take_tool(tool) => easel.choose_tool(tool)
    :let_go => easel.let_go()
    :turn => flipbook.turn_page()
    :play => player.toggle(:steady)
    :sneak => player.toggle(:guarded)
    :blink => player.make_guard_blink()
    :pair => workbench.open()
    :guide => easel.toggle_guides()
    :undo => flipbook.take_back()
    :redo => flipbook.redo()
  }
}
