// The keyboard's shortcuts.
import widgets/shortcuts { Command }
import ./bench
import ./legend
import ./toolbox
import ./tools { Tool }

type Action = choose(Tool) | pause | step | back | reverse | next_layers | undo | redo

var listener = shortcuts.Listener()

fn commands() -> List<Command<Action>> {
  Tool.all.map(tool => Command { id: Action.choose(tool), label: tool.label, keys: tool.shortcut })
    + [
      Command { id: Action.pause, label: "Pause or play", keys: "p" },
      Command { id: Action.step, label: "Step", keys: "." },
      Command { id: Action.back, label: "Back", keys: "," },
      Command { id: Action.reverse, label: "Reverse", keys: "r" },
      Command { id: Action.next_layers, label: "Change the overlay", keys: "o" },
      Command { id: Action.undo, label: "Undo", keys: "mod+z" },
      Command { id: Action.redo, label: "Redo", keys: "mod+shift+z" },
    ]
}

pub fn press(event: KeyEvent) {
  wanted = @listener.press(event, commands()) else return

  // Any other key would flicker while it's held, and R would use up the steps that Undo keeps.
  if event.repeat and wanted is not :step | :back | :undo | :redo { return }
  match wanted {
    :choose(tool) => toolbox.choose(tool)
    :pause => bench.toggle_pause()
    :step => bench.step()
    :back => bench.back()
    :reverse => bench.reverse()
    :next_layers => legend.show_next()
    :undo => bench.undo()
    :redo => bench.redo()
  }
}
