// The things that a button can ask for.
import ./game
import ./hand
import ./moods
import ./rules/placing

pub type Command =
  | turn_left
  | turn_right
  | curl
  | roll
  | in_or_out
  | undo
  | redo
  | start_over
  | hint

pub live is_selected_outside = game.heap.spot(game.selected) is :outside

pub fn is_available(command: Command) -> Bool {
  match command {
    :turn_left | :turn_right | :curl | :roll => not @is_selected_outside or hand.carried is not none
    :in_or_out => true
    :undo => game.history.can_undo()
    :redo => game.history.can_redo()
    :start_over => game.heap != game.heap.emptied()
    :hint => not moods.is_asleep
  }
}

pub fn run(command: Command) {
  // A piglet can be reshaped in the air, but anything else puts it back first.
  if command is not (:turn_left | :turn_right | :curl | :roll) { hand.cancel() }
  match command {
    :turn_left => hand.reshape(pose => pose.turn(-1))
    :turn_right => hand.reshape(pose => pose.turn(1))
    :curl => hand.reshape(pose => pose.curl())
    :roll => hand.reshape(pose => pose.roll())
    :in_or_out => if @is_selected_outside { send_in() } else { game.put_selected(none) }
    :undo => game.undo_move()
    :redo => game.redo_move()
    :start_over => game.commit(game.heap.emptied())
    :hint => game.take_hint()
  }
}

fn send_in() {
  game.put_selected(placing.anywhere(game.heap, game.selected))
}
