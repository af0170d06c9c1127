// What the pointer is doing. A gesture moves nobody until it ends, so one that's canceled leaves
// the heap as it was. On its way it may choose a piglet, and a drag interrupts the game (see
// `Input` in rules/play.stet).
import ./game
import ./rules/heap { Heap }
import ./rules/hex { Cell }
import ./rules/piglet { Piglet }
import ./rules/placing
import ./rules/pose { Pose }
import ./scene/geometry { Point, cell_at, center }

// These are in the scene's units, of which a cell is 100 wide.
const tap_reach = 14.0
const drop_reach = 85.0

type Gesture =
  // These three move the selected piglet. `grip` leads from its waist to the pointer.
  | carry(held: Pose, grip: Point)
  | tap
  | trace(trail: List<Cell>)
  // A press during Swap's prompt picks the other piglet, or on the straw picks nobody.
  | pick(Piglet?)

data Press { pointer: Int, gesture: Gesture, start: Point, point: Point, is_drag: Bool = false }

fn Press.first_cell(self) -> Cell { cell_at(@start) }

var press: Press? = none

pub live is_pressing = @press is not none

// The pose of the piglet that's in the air, and where its waist is. Another tab may pin it there,
// which puts it back.
pub live carried: (Pose, Point)? = match @press {
  some(Press { gesture: :carry(held, grip), point, is_drag: true, .. })
    if not game.is_selected_pinned => (held, point - grip)
  else => none
}

live is_carrying = @carried is not none

// The heap that's on show, which a piglet in the air is no part of.
pub live heap = if @is_carrying { without_selected() } else { game.heap }

// Where the selected piglet would go if the drag ended now.
pub live target: Pose? = find_target()

fn without_selected() -> Heap {
  var rest = game.heap
  rest.put(game.selected, none)
  rest
}

fn selected_pose() -> Pose? { game.heap.spot(game.selected).pose() }

fn find_target() -> Pose? {
  if game.is_selected_pinned { return none }
  if @carried is some((held, waist)) {
    return placing.landing(@heap, game.selected, held, cells_near(waist))
  }

  some(:trace(trail)) = @press?.gesture else return none
  placing.along(trail, selected_pose() else Pose {})
}

fn cells_near(point: Point) -> List<Cell> {
  game.heap.pen
    .filter(cell => center(cell).distance_to(point) <= drop_reach)
    .sorted_by(cell => center(cell).distance_to(point))
}

pub fn press_piglet(pointer: Int, point: Point, piglet: Piglet) {
  if is_busy_with_another(pointer) { return }
  gesture: Gesture = if game.is_swapping { :pick(piglet) } else { take_hold(piglet, point) }
  @press = Press { pointer, gesture, start: point, point }
}

fn take_hold(piglet: Piglet, point: Point) -> Gesture {
  game.select(piglet)
  grip = if selected_pose() is some(pose) { point - center(pose.waist) } else { Point {} }
  :carry(selected_pose() else Pose {}, grip)
}

// This is for a press that's on nobody's picture or name.
pub fn press_ground(pointer: Int, point: Point) {
  cell = cell_at(point)
  if game.heap.lying_on(cell) is some(piglet) { return press_piglet(pointer, point, piglet) }
  if is_busy_with_another(pointer) or not game.heap.pen.has(cell) { return }
  gesture: Gesture = if game.is_swapping { :pick(none) } else { :tap }
  @press = Press { pointer, gesture, start: point, point }
}

fn is_busy_with_another(pointer: Int) -> Bool { @press is some(press) and press.pointer != pointer }

// A pick that has only slipped within its cell is still a pick.
fn is_dragging() -> Bool {
  @press is some(press) and press.is_drag and press.gesture is not :pick(_)
}

pub fn move_to(pointer: Int, point: Point) {
  was_dragging = is_dragging()
  if edit @press is some(press) and press.pointer == pointer { advance(edit press, point) }

  // A drag interrupts the game as it begins, and again if another tab pins its piglet on the way.
  if is_dragging() and (not was_dragging or game.is_selected_pinned) { game.interrupt(:drag) }
}

// A drag turns the pick of a piglet into a carry, and a press that leaves its straw into a trace.
fn advance(edit press: Press, point: Point) {
  if point.distance_to(press.start) > tap_reach { press.is_drag = true }
  if press.is_drag {
    match press.gesture {
      :pick(some(piglet)) => press.gesture = take_hold(piglet, press.start)
      :tap | :pick(none) => if cell_at(point) != press.first_cell() {
        press.gesture = :trace([press.first_cell()])
      }
      :carry(_, _) | :trace(_) => {}
    }
  }

  // A quick finger can cross several cells between two events.
  if edit press.gesture is :trace(trail) {
    for cell in geometry.cells_along(press.point, point) {
      if game.heap.pen.has(cell) { placing.extend_trail(edit trail, cell) }
    }
  }

  press.point = point
}

pub fn release(pointer: Int) {
  ended = @press else return
  if ended.pointer != pointer { return }
  destination = @target
  @press = none
  match ended.gesture {
    :carry(_, _) => if ended.is_drag { game.make(:carry(destination)) }
    :tap => send_to(ended.first_cell())
    :trace(_) => if destination is not none { game.make(:put(destination)) }
    :pick(some(piglet)) => choose(piglet)
    :pick(none) => game.interrupt(:pick_nobody)
  }
}

// A key or another tab may have laid a piglet on the cell since the tap began.
fn send_to(cell: Cell) {
  now = @heap
  if not now.is_covered(cell) { game.make(:put(placing.nestled(now, game.selected, cell))) }
}

pub fn cancel() { @press = none }

pub fn lose(pointer: Int) {
  if not is_busy_with_another(pointer) { cancel() }
}

// Swapping a piglet with itself changes nothing, so that only ends the prompt.
pub fn choose(piglet: Piglet) {
  cancel()
  if game.is_swapping { game.make(:swap(piglet)) } else { game.select(piglet) }
}

// Turns, curls or rolls the selected piglet, whether it's in the pen or in the air.
pub fn reshape(change: fn(Pose) -> Pose) {
  if edit @press is some(press) and edit press.gesture is :carry(held, _) { held = change(held) }
  if not @is_carrying and selected_pose() is some(pose) { game.make(:put(change(pose))) }
}
