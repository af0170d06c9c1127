// The keyboard. One list feeds both the keys and the help dialog.
import widgets/shortcuts
import ./commands { Command }

pub live bindings: List<shortcuts.Command<Command>> = [
  binding(:next_piglet, "n", "Next piglet"),
  binding(:in_or_out, "i", "Put in or take out"),
  binding(:slide(:left), "left", "Move left"),
  binding(:slide(:right), "right", "Move right"),
  binding(:slide(:up), "up", "Move up"),
  binding(:slide(:down), "down", "Move down"),
  binding(:reshape(:turn_left), "q", "Turn left"),
  binding(:reshape(:turn_right), "e", "Turn right"),
  binding(:reshape(:curl), "c", "Curl or uncurl"),
  binding(:reshape(:roll), "r", "Roll over"),
  binding(:swap, "s", "Swap with another piglet"),
  binding(:pin, "p", "Pin or unpin"),
  binding(:undo, "mod+z", "Undo"),
  binding(:redo, "mod+shift+z", "Redo"),
  binding(:check, "k", "Check"),
  binding(:hint, "h", "Hint"),
  binding(:let_go, "escape", "Cancel a drag or a swap"),
]

var listener = shortcuts.Listener()

fn binding(id: Command, keys: shortcuts.Keys, label: Str) -> shortcuts.Command<Command> {
  shortcuts.Command { id, label, keys }
}

pub fn press(event: KeyEvent) {
  if @listener.press(event, @bindings) is some(command) { commands.run(command) }
}

pub fn binding_of(command: Command) -> shortcuts.Command<Command>? {
  @bindings.first_where(bound => bound.id == command)
}
