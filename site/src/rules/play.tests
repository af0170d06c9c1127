import json
import ./hint { Hint }
import ./pose { poses_at }

// The numbers pick a piglet, or a pose with its waist in the pen, as every gesture's has.
type Step =
  | select(u8)
  | put(u8)
  | carry(u8)
  | begin_swap
  | call_off_swap
  | swap(u8)
  | take_out
  | pin
  | all_out
  | check
  | hint
  | ask
  | answer_late(u8)
  | undo
  | redo
  | open(Bool)
  | move_in_another_tab(u8)

fn hint_in(answer: Answer) -> Hint? {
  if answer.outcome is :hint(given, _) { given } else { none }
}

fn pose_number(heap: Heap, number: u8) -> Pose {
  poses = heap.pen.flat_map(poses_at)
  poses[Int(number) * 7 % poses.size]
}

test "undo, redo and reopening a level bring back the very heaps that were left" (steps: [Step]) {
  set_time_limit(120s)
  var progress = Progress(), play = Play(:night(5), progress)
  var past = List<Heap>(), future = List<Heap>(), left = Map<Text, Heap>()
  var nudged: Piglet? = none, answers = List<Answer>(), is_waiting = false
  var advice: Advice? = none, is_swapping = false
  for step in steps {
    before = copy play.heap
    match step {
      :select(number) => play.select(before.litter()[Int(number) % before.spots.size])
      :put(number) => play.make(:put(pose_number(before, number)))
      :carry(number) => play.make(:carry(pose_number(before, number)))
      :begin_swap => if not before.pins.has(play.selected) {
        play.begin_swap()
        is_swapping = true
      }
      :call_off_swap => play.interrupt(:other_command)
      :swap(number) => {
        (one, other) = (play.selected, before.litter()[Int(number) % before.spots.size])
        play.make(:swap(other))
        is_held = before.pins.has(one) or before.pins.has(other)
        for piglet in before.litter() {
          partner = if piglet == one { other } else if piglet == other { one } else { piglet }
          expect play.heap.spot(piglet) == before.spot(if is_held { piglet } else { partner })
        }
      }
      :take_out => play.make(:put(none))
      :pin => play.make(:toggle_pin)
      :all_out => play.make(:all_out)
      :check | :hint | :ask => {
        play.ask(if step is :check { :check } else { :hint })
        answer = play.question?.answer() else panic("nothing was asked")
        expect (answer.question.request == :check) == (step is :check and not is_waiting)
        answers.push(answer)
        is_waiting = step is :ask
        if step is not :ask {
          play.take_answer(answer)
          if answer.advice() is not none { advice = answer.advice() }
        }

        if answer.question.request == :check { expect play.heap == before }
      }
      :answer_late(number) => if not answers.is_empty() {
        answer = answers[Int(number) % answers.size]
        is_wanted = is_waiting
          and answer.question.request == :hint
          and (answer.question.heap, answer.question.plan) == (before, play.plan)
        play.take_answer(answer)
        expect play.heap == (if is_wanted { hint_in(answer)?.heap else before } else { before })
        if is_wanted {
          if answer.advice() is not none { advice = answer.advice() }
          is_waiting = false
        }
      }
      :undo => {
        expect play.undo() == not past.is_empty()
        if not past.is_empty() { future.push(before) }
        expect play.heap == (past.pop() else before)
      }
      :redo => {
        expect play.redo() == not future.is_empty()
        if not future.is_empty() { past.push(before) }
        expect play.heap == (future.pop() else before)
      }
      :open(is_sixth) => {
        progress = json.decode<Progress>(json.encode(progress))
        play = Play(:night(if is_sixth { 6 } else { 5 }), progress)
        expect play.heap == (left.get(play.level.id()) else play.puzzle.answer.emptied())
        past.clear()
        future.clear()
        nudged = none
        advice = none
        is_waiting = false
      }
      :move_in_another_tab(number) => {
        var other = Play(play.level, progress)
        other.make(if number % 3 == 0 { :toggle_pin } else { :put(pose_number(before, number)) })
        other.save_in(edit progress)
        play.catch_up(progress)
        expect play.heap == other.heap
        if play.heap != before {
          past.clear()
          future.clear()
        }
      }
    }

    // Mum is mentioned just when the latest change was hers, and any change ends her thinking
    // and her advice.
    if play.heap != before {
      nudged = if step is :check | :hint | :answer_late(_) {
        hint_in(answers[answers.size - 1])?.moved
      } else {
        none
      }

      advice = none
      is_waiting = false
    }

    // Any choice or move ends Swap's prompt, as does a change from anywhere.
    is_players_own =
      step is :select(_) | :put(_) | :carry(_) | :swap(_) | :take_out | :pin | :all_out
    if play.heap != before or is_players_own or step is :call_off_swap | :open(_) {
      is_swapping = false
    }

    expect play.is_swapping == is_swapping

    // Nothing moves a pinned piglet, not even Undo, Redo or another tab.
    if step is not :open(_) {
      expect before.pins.all(piglet => play.heap.spot(piglet) == before.spot(piglet))
    }

    expect play.advice() == advice
    expect play.tucked_in == nudged and (play.question is not none) == is_waiting

    if step is not (:undo | :redo | :open(_) | :move_in_another_tab(_)) and play.heap != before {
      past.push(before)
      future.clear()
    }

    play.save_in(edit progress)
    left[play.level.id()] = play.heap
  }
}

test "a piglet that's carried loses its place to a clamberer, and one that's put doesn't" {
  var play = Play(:night(1), Progress())
  bed = play.puzzle.answer.lying(:otis)
  play.make(:put(bed))
  play.select(:otis)
  play.make(:put(bed))
  play.select(:truffle)
  play.make(:put(bed))
  expect play.heap.lying(:truffle) == bed
  play.make(:carry(bed))
  expect play.heap.lying(:otis) == bed and play.heap.spot(:truffle) is :clambering(_)
}

test "a swap with a pinned piglet, chosen or not, moves nobody and says who's pinned" {
  var play = Play(:night(1), Progress())
  play.make(:put(play.puzzle.answer.lying(:truffle)))
  play.make(:toggle_pin)
  before = copy play.heap
  (one, other) = each((Piglet.truffle, Piglet.otis), (Piglet.otis, Piglet.truffle))
  play.select(one)
  play.make(:swap(other))
  expect play.heap == before and play.refused == :truffle and play.selected == one
}
