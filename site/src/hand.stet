// What the pointer is doing. A gesture changes the game only as it ends, so one that's interrupted
// leaves everything as it was.
import ./game
import ./rules/heap { Heap }
import ./rules/hex { Cell }
import ./rules/piglet { Piglet }
import ./rules/placing
import ./rules/pose { Pose }
import ./scene/geometry { Point, cell_at, center }

// These are in the scene's units, of which a cell is 100 wide.
const tap_reach = 14.0
const drop_reach = 85.0

// Each gesture is about the selected piglet. `grip` leads from its waist to the pointer. A tap
// becomes a trace once it's dragged off its cell. The last two answer Swap's prompt, unless they
// become a carry or a trace.
type Gesture =
  | carry(held: Pose, grip: Point)
  | tap(Cell)
  | trace(trail: List<Cell>)
  | pick(Piglet)
  | call_off(Cell)

data Press { pointer: Int, gesture: Gesture, start: Point, point: Point, is_drag: Bool = false }

var press: Press? = none

pub live is_pressing = @press is not none

// The pose of the piglet that's in the air, and where its waist is. Another tab may pin it there,
// which puts it back.
pub live carried: (Pose, Point)? = match @press {
  some(Press { gesture: :carry(held, grip), point, is_drag: true, .. })
    if not game.is_selected_pinned => (held, point - grip)
  else => none
}

live is_carrying = @carried is not none

// The heap that's on show, which a piglet in the air is no part of.
pub live heap = if @is_carrying { without_selected() } else { game.heap }

// Where the selected piglet would go if the drag ended now.
pub live target: Pose? = find_target()

fn without_selected() -> Heap {
  var rest = game.heap
  rest.put(game.selected, none)
  rest
}

fn selected_pose() -> Pose? { game.heap.spot(game.selected).pose() }

fn find_target() -> Pose? {
  if game.is_selected_pinned { return none }
  if @carried is some((held, waist)) {
    return placing.landing(@heap, game.selected, held, cells_near(waist))
  }

  some(:trace(trail)) = @press?.gesture else return none
  placing.along(trail, selected_pose() else Pose {})
}

fn cells_near(point: Point) -> List<Cell> {
  game.heap.pen
    .filter(cell => center(cell).distance_to(point) <= drop_reach)
    .sorted_by(cell => center(cell).distance_to(point))
}

pub fn press_piglet(pointer: Int, point: Point, piglet: Piglet) {
  if is_busy_with_another(pointer) { return }
  gesture: Gesture = if game.is_swapping { :pick(piglet) } else { take_hold(piglet, point) }
  @press = Press { pointer, gesture, start: point, point }
}

fn take_hold(piglet: Piglet, point: Point) -> Gesture {
  game.select(piglet)
  grip = if selected_pose() is some(pose) { point - center(pose.waist) } else { Point {} }
  :carry(selected_pose() else Pose {}, grip)
}

// This is for a press that's on nobody's picture or name.
pub fn press_ground(pointer: Int, point: Point) {
  cell = cell_at(point)
  if game.heap.lying_on(cell) is some(piglet) { return press_piglet(pointer, point, piglet) }
  if is_busy_with_another(pointer) or not game.heap.pen.has(cell) { return }
  gesture: Gesture = if game.is_swapping { :call_off(cell) } else { :tap(cell) }
  @press = Press { pointer, gesture, start: point, point }
}

fn is_busy_with_another(pointer: Int) -> Bool { @press is some(press) and press.pointer != pointer }

pub fn move_to(pointer: Int, point: Point) {
  if edit @press is some(press) and press.pointer == pointer {
    if point.distance_to(press.start) > tap_reach { press.is_drag = true }
    if press.gesture is :pick(piglet) and press.is_drag {
      press.gesture = take_hold(piglet, press.start)
    }

    if press.gesture is :tap(cell) | :call_off(cell) and press.is_drag and cell_at(point) != cell {
      press.gesture = :trace([cell])
    }

    // A quick finger can cross several cells between two events.
    if edit press.gesture is :trace(trail) {
      for cell in geometry.cells_along(press.point, point) {
        if game.heap.pen.has(cell) { placing.extend_trail(edit trail, cell) }
      }
    }

    press.point = point
  }

  if @press?.is_drag != true or @press?.gesture is some(:call_off(_)) { return }
  if game.is_swapping { game.call_off_swap() }
  if game.question is not none { game.drop_question() }
  if game.is_selected_pinned and game.refused != game.selected { game.refuse_move() }
}

pub fn release(pointer: Int) {
  ended = @press else return
  if ended.pointer != pointer { return }
  destination = @target
  @press = none
  match ended.gesture {
    :carry(_, _) => if ended.is_drag { game.make(:carry(destination)) }
    :tap(cell) => send_to(cell)
    :trace(_) => if destination is not none { game.make(:put(destination)) }
    :pick(piglet) => choose(piglet)
    :call_off(_) => game.call_off_swap()
  }
}

// A key or another tab may have laid a piglet on the cell since the tap began.
fn send_to(cell: Cell) {
  now = @heap
  if not now.is_covered(cell) { game.make(:put(placing.nestled(now, game.selected, cell))) }
}

pub fn cancel() { @press = none }

pub fn lose(pointer: Int) {
  if not is_busy_with_another(pointer) { cancel() }
}

// Swapping a piglet with itself changes nothing, so that only ends the prompt.
pub fn choose(piglet: Piglet) {
  cancel()
  if game.is_swapping { game.make(:swap(piglet)) } else { game.select(piglet) }
}

// Turns, curls or rolls the selected piglet, whether it's in the pen or in the air.
pub fn reshape(change: fn(Pose) -> Pose) {
  if edit @press is some(press) and edit press.gesture is :carry(held, _) { held = change(held) }
  if not @is_carrying and selected_pose() is some(pose) { game.make(:put(change(pose))) }
}
