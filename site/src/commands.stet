// The keyboard's shortcuts.
import widgets/shortcuts { Command }

import ./clock
import ./game
import ./hand
import ./help
import ./tools { Tool }
import ./viewpoint

pub type Action = pick_up(Tool) | play | next_year | undo | unroll | zoom_in | zoom_out | help

// After the arrival, there's only looking left to do.
pub live all = @during_the_voyage.filter(command => {
  not game.has_arrived or command.id is :pick_up(:look) | :unroll | :zoom_in | :zoom_out | :help
})

live during_the_voyage: List<Command<Action>> = Tool.all.map(tool_command) + [
  Command { id: Action.play, label: "Play or pause", keys: "p" },
  Command { id: Action.next_year, label: "Next year", keys: "n" },
  Command { id: Action.undo, label: "Undo", keys: "mod+z" },
  Command { id: Action.unroll, label: "Unroll or roll up", keys: "u" },
  Command { id: Action.zoom_in, label: "Zoom in", keys: "plus" },
  Command { id: Action.zoom_out, label: "Zoom out", keys: "-" },
  Command { id: Action.help, label: "How to play", keys: "?" },
]

// Many keyboards need Shift to type +, and that counts as another shortcut.
const shifted_plus = Command { id: Action.zoom_in, label: "Zoom in", keys: "shift+plus" }

var listener = shortcuts.Listener()

fn tool_command(tool: Tool) -> Command<Action> {
  Command { id: Action.pick_up(tool), label: tool.label, keys: "{Int(tool) + 1}" }
}

pub fn press(event: KeyEvent) {
  if event.key == "Escape" {
    return if tools.picked is none { hand.pick_up(:look) } else { tools.let_go() }
  }

  match (@listener.press(event, @all + [shifted_plus]) else return) {
    :pick_up(tool) => {
      hand.pick_up(tool)
      Window.focus("land")
    }
    :play => clock.toggle()
    :next_year => clock.next_year()
    :undo => game.undo_last()
    :unroll => viewpoint.toggle_map()
    :zoom_in => viewpoint.zoom_in()
    :zoom_out => viewpoint.zoom_out()
    :help => help.open()
  }
}
