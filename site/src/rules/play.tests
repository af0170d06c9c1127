import json
import ./pose { poses_at }

// The numbers pick a piglet, or a pose with its waist in the pen, as every gesture's has.
type Step =
  | select(u8)
  | put(u8)
  | carry(u8)
  | take_out
  | all_out
  | hint
  | undo
  | redo
  | open(Bool)
  | move_in_another_tab(u8)

fn pose_number(heap: Heap, number: u8) -> Pose {
  poses = heap.pen.flat_map(poses_at)
  poses[Int(number) * 7 % poses.size]
}

test "undo, redo and reopening a level bring back the very heaps that were left" (steps: [Step]) {
  set_time_limit(120s)
  var progress = Progress(), play = Play(:night(5), progress)
  var past = List<Heap>(), future = List<Heap>(), left = Map<Text, Heap>()
  var nudged: Piglet? = none
  for step in steps {
    before = copy play.heap
    match step {
      :select(number) => play.select(before.litter()[Int(number) % before.spots.size])
      :put(number) => play.make(:put(pose_number(before, number)))
      :carry(number) => play.make(:carry(pose_number(before, number)))
      :take_out => play.make(:put(none))
      :all_out => play.make(:all_out)
      :hint => play.make(:hint)
      :undo => {
        expect play.undo() == not past.is_empty()
        if not past.is_empty() { future.push(before) }
        expect play.heap == (past.pop() else before)
      }
      :redo => {
        expect play.redo() == not future.is_empty()
        if not future.is_empty() { past.push(before) }
        expect play.heap == (future.pop() else before)
      }
      :open(is_sixth) => {
        progress = json.decode<Progress>(json.encode(progress))
        play = Play(:night(if is_sixth { 6 } else { 5 }), progress)
        expect play.heap == (left.get(play.level.id()) else play.puzzle.answer.emptied())
        past.clear()
        future.clear()
        nudged = none
      }
      :move_in_another_tab(number) => {
        var other = Play(play.level, progress)
        other.make(:put(pose_number(before, number)))
        other.save_in(edit progress)
        play.catch_up(progress)
        expect play.heap == other.heap
        if play.heap != before {
          past.clear()
          future.clear()
        }
      }
    }

    // Mum is mentioned just when the latest change was hers.
    if play.heap != before {
      nudged = if step is :hint { play.selected } else { none }
    }

    expect play.tucked_in == nudged

    if step is not (:undo | :redo | :open(_) | :move_in_another_tab(_)) and play.heap != before {
      past.push(before)
      future.clear()
    }

    play.save_in(edit progress)
    left[play.level.id()] = play.heap
  }
}

test "a piglet that's carried loses its place to a clamberer, and one that's put doesn't" {
  var play = Play(:night(1), Progress())
  bed = play.puzzle.answer.lying(:otis)
  play.make(:put(bed))
  play.select(:otis)
  play.make(:put(bed))
  play.select(:truffle)
  play.make(:put(bed))
  expect play.heap.lying(:truffle) == bed
  play.make(:carry(bed))
  expect play.heap.lying(:otis) == bed and play.heap.spot(:truffle) is :clambering(_)
}
