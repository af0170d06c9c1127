// The keyboard. One list feeds both the keys and the help dialog.
import widgets/shortcuts
import ./commands { Command }
import ./game

pub live bindings: List<shortcuts.Command<Command>> = [
  binding(:next_piglet, "n", "Next piglet"),
  binding(:in_or_out, "i", "Put in or take out"),
  binding(:slide(:left), "left", "Move left"),
  binding(:slide(:right), "right", "Move right"),
  binding(:slide(:up), "up", "Move up"),
  binding(:slide(:down), "down", "Move down"),
  binding(:turn_left, "q", "Turn left"),
  binding(:turn_right, "e", "Turn right"),
  binding(:curl, "c", "Curl or uncurl"),
  binding(:roll, "r", "Roll over"),
  binding(:swap, "s", "Swap with another piglet"),
  binding(:pin, "p", "Pin or unpin"),
  binding(:undo, "mod+z", "Undo"),
  binding(:redo, "mod+shift+z", "Redo"),
  binding(:check, "k", "Check"),
  binding(:hint, "h", "Hint"),
  binding(:let_go, "escape", "Cancel a drag or a swap"),
]

var listener = shortcuts.Listener()

fn binding(id: Command, keys: shortcuts.Keys, label: Str) -> shortcuts.Command<Command> {
  shortcuts.Command { id, label, keys }
}

pub fn press(event: KeyEvent) {
  command = @listener.press(event, @bindings) else return
  if commands.is_stopped_by_pin(command) { game.refuse_move() }
  if commands.is_available(command) { commands.run(command) } else { game.call_off_swap() }
}

pub fn binding_of(command: Command) -> shortcuts.Command<Command>? {
  @bindings.first_where(bound => bound.id == command)
}
