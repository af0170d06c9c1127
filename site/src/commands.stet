// The things that a button or a key can ask for.
import ./game
import ./hand
import ./moods
import ./rules/placing { Arrow }
import ./rules/pose { Pose }

pub type Reshaping = turn_left | turn_right | curl | roll

pub type Command =
  | reshape(Reshaping)
  | in_or_out
  | swap
  | pin
  | undo
  | redo
  | all_out
  | check
  | hint
  | next_piglet
  | slide(Arrow)
  | let_go

pub live is_selected_outside = game.heap.spot(game.selected) is :outside

fn moves_selected(command: Command) -> Bool {
  command is :reshape(_) | :in_or_out | :swap | :slide(_)
}

pub fn is_available(command: Command) -> Bool {
  if game.is_selected_pinned and moves_selected(command) { return false }
  match command {
    :reshape(_) => not @is_selected_outside or hand.carried is not none
    :in_or_out | :next_piglet | :slide(_) | :let_go => true
    :swap => game.litter.any(piglet => game.heap.spot(piglet) is not :outside)
    :pin => hand.heap.lying(game.selected) is not none
    :undo => game.can_undo
    :redo => game.can_redo
    :all_out => game.heap != game.heap.only_pinned()
    :check => not moods.is_asleep and game.litter.any(piglet => game.heap.lying(piglet) is not none)
    :hint => not moods.is_asleep
  }
}

// A key can ask for a command that's unavailable, which then only interrupts.
pub fn run(command: Command) {
  was_swapping = game.is_swapping
  game.interrupt(if moves_selected(command) { :moving_command } else { :other_command })
  if not is_available(command) { return }

  // Mum takes one question at a time.
  if command is :check | :hint and game.question is not none { return }

  // A piglet can be reshaped in the air, but anything else puts it back first.
  if command is not :reshape(_) { hand.cancel() }
  match command {
    :reshape(reshaping) => hand.reshape(pose => reshaped(pose, reshaping))
    :in_or_out => if @is_selected_outside { send_in() } else { game.make(:put(none)) }
    :swap => if not was_swapping { game.begin_swap() }
    :pin => game.make(:toggle_pin)
    :undo => game.undo_move()
    :redo => game.redo_move()
    :all_out => game.make(:all_out)
    :check => game.ask(:check)
    :hint => game.ask(:hint)
    :next_piglet => select_next()
    :slide(arrow) => slide(arrow)
    :let_go => {}
  }
}

fn reshaped(pose: Pose, reshaping: Reshaping) -> Pose {
  match reshaping {
    :turn_left => pose.turn(-1)
    :turn_right => pose.turn(1)
    :curl => pose.curl()
    :roll => pose.roll()
  }
}

fn select_next() {
  position = game.litter.find(game.selected) else panic("the selected piglet isn't in the litter")
  game.select(game.litter[(position + 1) % game.litter.size])
}

fn slide(arrow: Arrow) {
  pose = game.heap.spot(game.selected).pose() else return send_in()
  cell = placing.cell_toward(pose.waist, arrow)
  if game.heap.pen.has(cell) { game.make(:put(pose.at(cell))) }
}

fn send_in() { game.make(:put(placing.anywhere(game.heap, game.selected))) }
