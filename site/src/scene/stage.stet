// The scene: the pen, the yard and everyone in them.
import ../game
import ../hand
import ../moods
import ../rules/piglet { Piglet }
import ../rules/pose { Pose }
import ../viewport
import ./actor { Actor, NameTag, Stall }
import ./geometry { Point, cells_path }
import ./layout { Layout }
import ./marks { Badges, Marks, Snores }
import ./pen { Pen }

live frame = if viewport.is_low_and_wide {
  Layout.with_yard_beside(game.puzzle.answer.pen, game.litter.size)
} else {
  Layout(game.puzzle.answer.pen, game.litter.size)
}

// Later piglets are drawn over earlier ones.
live back_to_front =
  game.litter.sorted_by(piglet => { (hand.heap.lying(piglet) is none, piglet == game.selected) })

fn point_of(event: PointerEvent) -> Point {
  @frame.point_at(Point { x: event.x, y: event.y }, Point { x: event.width, y: event.height })
}

pub view Stage() {
  // A press reaches the piglet under it first, and then bubbles to the scene, which knows where it
  // is.
  var pressed: Piglet? = none

  fn begin(event: PointerEvent) {
    under = @pressed.take()
    if event.button != 0 { return }
    match under {
      some(piglet) => hand.press_piglet(event.id, point_of(event), piglet)
      none => hand.press_ground(event.id, point_of(event))
    }
  }

  <svg
    class="stage"
    class.hushed={moods.is_hushed}
    class.yard-beside={viewport.is_low_and_wide}
    style.--units-wide={@frame.size.x}
    style.--units-high={@frame.size.y}
    viewBox={@frame.view_box()}
    role="img"
    aria-label="The pen"
    on.pointerdown={begin(event)}
    on.pointermove={hand.move_to(event.id, point_of(event))}
    on.pointerup={hand.release(event.id)}
    on.pointercancel={hand.lose(event.id)}
  >
    <Pen cells={game.puzzle.answer.pen}/>
    for i, piglet in game.litter key i {
      <Stall piglet={piglet} place={@frame.stalls[i]} on.pointerdown={@pressed = piglet}/>
    }
    for piglet in @back_to_front {
      if footprint_of(piglet) is some(pose) { <Footprint piglet={piglet} pose={pose}/> }
      stall = game.litter.find(piglet) else continue
      <Actor piglet={piglet} stall={@frame.stalls[stall]} on.pointerdown={@pressed = piglet}/>
    }
    <Badges/>
    if moods.is_hushed { <Snores/> } else if not moods.is_asleep { <Marks/> }
    for piglet in @back_to_front {
      stall = game.litter.find(piglet) else continue
      <NameTag piglet={piglet} stall={@frame.stalls[stall]} on.pointerdown={@pressed = piglet}/>
    }
  </svg>
}

// The pose that a piglet is about to take, or is trying to.
fn footprint_of(piglet: Piglet) -> Pose? {
  if piglet == game.selected and hand.target is some(target) { return target }
  if hand.heap.spot(piglet) is :clambering(pose) { pose } else { none }
}

view Footprint(piglet: Piglet, pose: Pose) {
  <path
    class="footprint"
    class.blocked={not hand.heap.has_room(piglet, pose)}
    d={cells_path(pose.cells())}
  />
}
