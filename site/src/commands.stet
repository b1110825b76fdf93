// The keyboard shortcuts, which both the game and its help are drawn from.
import widgets/shortcuts
import ./trail { Trail }

pub type Command = choose(hiker: Int) | hint | undo | redo | explain

pub fn commands_for(trail: Trail) -> List<shortcuts.Command<Command>> {
  var commands = List<shortcuts.Command<Command>>()
  for hiker, who in trail.hikers {
    commands.push(shortcuts.Command {
      id: Command.choose(hiker),
      label: "Choose {who.color.label}",
      keys: "{hiker + 1}",
    })
  }

  commands + [
    shortcuts.Command { id: Command.hint, label: "Hint", keys: "h" },
    shortcuts.Command { id: Command.undo, label: "Undo", keys: "mod+z" },
    shortcuts.Command { id: Command.redo, label: "Redo", keys: "mod+shift+z" },
    shortcuts.Command { id: Command.explain, label: "How to play", keys: "?" },
  ]
}
