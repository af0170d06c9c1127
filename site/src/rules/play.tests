// The generated tests all play the same kinds of step, and each holds a small model of one subject.
import json
import ./pose { poses_at }

// The numbers pick a piglet, an earlier answer, or a pose with its waist in the pen, as every
// gesture's has.
type Step =
  // The player's moves.
  | put(u8)
  | carry(u8)
  | swap(u8)
  | take_out
  | pin
  | all_out
  // Other input.
  | select(u8)
  | begin_swap
  | interrupt(Input)
  | undo
  | redo
  // Mum answers the first two at once, and leaves the third waiting for its hint.
  | check
  | hint
  | ask
  | answer_late(u8)
  // These go through the save.
  | open(Bool)
  | move_in_another_tab(u8)

// A step, the game on each side of it, and the answer that Mum worked out or gave in it.
data Turn { step: Step, before: Play, after: Play, answer: Answer? }

fn Turn.changes_heap(self) -> Bool { @after.heap != @before.heap }

fn turns_of(steps: [Step]) -> List<Turn> {
  var session = Session { play: Play(:night(5), Progress()) }, turns = List<Turn>()
  for step in steps {
    before = copy session.play
    answer = session.perform(step)
    session.play.save_in(edit session.progress)
    turns.push(Turn { step, before, after: session.play, answer })
  }

  turns
}

type Session { play: Play, progress: Progress = Progress(), answers: List<Answer> = [] }

fn Session.perform(edit self, step: Step) -> Answer? {
  heap = copy @play.heap
  (can_undo, can_redo) = (@play.history.can_undo(), @play.history.can_redo())
  match step {
    :put(number) => @play.make(:put(pose_number(heap, number)))
    :carry(number) => @play.make(:carry(pose_number(heap, number)))
    :swap(number) => @play.make(:swap(piglet_number(heap, number)))
    :take_out => @play.make(:put(none))
    :pin => @play.make(:toggle_pin)
    :all_out => @play.make(:all_out)
    :select(number) => @play.select(piglet_number(heap, number))
    :begin_swap => if not heap.pins.has(@play.selected) { @play.begin_swap() }
    :interrupt(input) => @play.interrupt(input)
    :undo => expect @play.undo() == can_undo
    :redo => expect @play.redo() == can_redo
    :check => return @deliver(@work_out(:check))
    :hint => return @deliver(@work_out(:hint))
    :ask => return @work_out(:hint)
    :answer_late(number) => if not @answers.is_empty() {
      return @deliver(copy @answers[Int(number) % @answers.size])
    }
    :open(is_sixth) => {
      @progress = json.decode<Progress>(json.encode(@progress))
      @play = Play(:night(if is_sixth { 6 } else { 5 }), @progress)
    }
    :move_in_another_tab(number) => @move_in_another_tab(number)
  }

  none
}

fn Session.work_out(edit self, request: Request) -> Answer {
  @play.ask(request)
  answer = @play.question?.answer() else panic("nothing was asked")
  @answers.push(answer)
  answer
}

fn Session.deliver(edit self, take answer: Answer) -> Answer {
  @play.take_answer(answer)
  answer
}

fn Session.move_in_another_tab(edit self, number: u8) {
  var other = Play(@play.level, @progress)
  other.make(if number % 3 == 0 { :toggle_pin } else { :put(pose_number(@play.heap, number)) })
  other.save_in(edit @progress)
  @play.catch_up(@progress)
  expect @play.heap == other.heap
}

fn piglet_number(heap: Heap, number: u8) -> Piglet { heap.litter()[Int(number) % heap.spots.size] }

fn pose_number(heap: Heap, number: u8) -> Pose {
  poses = heap.pen.flat_map(poses_at)
  poses[Int(number) * 7 % poses.size]
}

test "Undo and Redo retrace the changes since the level opened or another tab moved" (
  steps: [Step],
) {
  set_time_limit(120s)
  var past = List<Heap>(), future = List<Heap>()
  for turn in turns_of(steps) {
    (before, after) = (turn.before.heap, turn.after.heap)
    expect turn.before.history.can_undo() == not past.is_empty()
    expect turn.before.history.can_redo() == not future.is_empty()
    match turn.step {
      :undo => {
        if not past.is_empty() { future.push(before) }
        expect after == (past.pop() else before)
      }
      :redo => {
        if not future.is_empty() { past.push(before) }
        expect after == (future.pop() else before)
      }
      :open(_) | :move_in_another_tab(_) => if turn.step is :open(_) or turn.changes_heap() {
        past.clear()
        future.clear()
      }
      else => if turn.changes_heap() {
        past.push(before)
        future.clear()
      }
    }
  }
}

test "reopening a level brings back the very heap that was left" (steps: [Step]) {
  set_time_limit(120s)
  var left = Map<Text, Heap>()
  for Turn { step, after, .. } in turns_of(steps) {
    if step is :open(_) {
      expect after.heap == (left.get(after.level.id()) else after.puzzle.answer.emptied())
    }

    left[after.level.id()] = after.heap
  }
}

test "nothing moves a pinned piglet, not even Undo, Redo or another tab" (steps: [Step]) {
  set_time_limit(120s)
  for Turn { step, before, after, .. } in turns_of(steps) {
    if step is :open(_) { continue }
    expect before.heap.pins.all(piglet => after.heap.spot(piglet) == before.heap.spot(piglet))
  }
}

test "a swap trades just two spots, unless either piglet is pinned" (steps: [Step]) {
  set_time_limit(120s)
  for Turn { step, before, after, .. } in turns_of(steps) {
    :swap(number) = step else continue
    (one, other) = (before.selected, piglet_number(before.heap, number))
    is_held = before.heap.pins.has(one) or before.heap.pins.has(other)
    for piglet in before.heap.litter() {
      partner = if piglet == one { other } else if piglet == other { one } else { piglet }
      expect after.heap.spot(piglet) == before.heap.spot(if is_held { piglet } else { partner })
    }
  }
}

test "Swap's prompt lasts until an interruption, a choice, a move or any change" (steps: [Step]) {
  set_time_limit(120s)
  var is_swapping = false
  for turn in turns_of(steps) {
    is_swapping = match turn.step {
      :begin_swap => is_swapping or not turn.before.heap.pins.has(turn.before.selected)
      :put(_) | :carry(_) | :swap(_) | :take_out | :pin | :all_out => false
      :select(_) | :interrupt(_) | :open(_) => false
      else => is_swapping and not turn.changes_heap()
    }

    expect turn.after.is_swapping == is_swapping
  }
}

// What the page should be showing of Mum. `nudged` is set just when the latest change was hers.
type MumModel { is_waiting: Bool = false, advice: Advice? = none, nudged: Piglet? = none }

// Gives the answer that should land in this turn. Only a hint is ever left waiting.
fn MumModel.landing_in(self, turn: Turn) -> Answer? {
  answer = try turn.answer
  asked = answer.question
  lands = match turn.step {
    :ask => false
    :answer_late(_) => @is_waiting
      and asked.request == :hint
      and (asked.heap, asked.plan) == (turn.before.heap, turn.before.plan)
    else => true
  }

  if lands { answer } else { none }
}

fn MumModel.follow(edit self, turn: Turn) {
  landing = @landing_in(turn)
  if turn.changes_heap() or turn.step is :open(_) { self = MumModel {} }
  if turn.step is :ask { @is_waiting = true }
  if turn.step is :interrupt(:drag) or landing is not none { @is_waiting = false }
  match landing?.outcome {
    some(:advice(advice)) => @advice = advice
    some(:hint(given, _)) => @nudged = given.moved
    else => {}
  }
}

test "Mum answers only what's awaited, and any change ends her thinking and her advice" (
  steps: [Step],
) {
  set_time_limit(120s)
  var mum = MumModel {}
  for turn in turns_of(steps) {
    if turn.answer is some(answer) {
      if turn.step is not :answer_late(_) {
        expect (answer.question.request == :check) == (turn.step is :check and not mum.is_waiting)
      }

      if mum.landing_in(turn)?.outcome is some(:hint(given, _)) {
        expect answer.question.request == :hint and turn.after.heap == given.heap
      } else {
        expect not turn.changes_heap()
      }
    }

    mum.follow(turn)
    expect turn.after.advice() == mum.advice and turn.after.tucked_in == mum.nudged
    expect (turn.after.question is not none) == mum.is_waiting
  }
}

test "a piglet that's carried loses its place to a clamberer, and one that's put doesn't" {
  var play = Play(:night(1), Progress())
  bed = play.puzzle.answer.lying(:otis)
  play.make(:put(bed))
  play.select(:otis)
  play.make(:put(bed))
  play.select(:truffle)
  play.make(:put(bed))
  expect play.heap.lying(:truffle) == bed
  play.make(:carry(bed))
  expect play.heap.lying(:otis) == bed and play.heap.spot(:truffle) is :clambering(_)
}

test "a swap with a pinned piglet, chosen or not, moves nobody and says who's pinned" {
  var play = Play(:night(1), Progress())
  play.make(:put(play.puzzle.answer.lying(:truffle)))
  play.make(:toggle_pin)
  before = copy play.heap
  (one, other) = each((Piglet.truffle, Piglet.otis), (Piglet.otis, Piglet.truffle))
  play.select(one)
  play.make(:swap(other))
  expect play.heap == before and play.refused == :truffle and play.selected == one
}
