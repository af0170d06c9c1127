// One piglet in the scene, wherever it is.
import ../game
import ../hand
import ../moods
import ../rules/piglet { Piglet }
import ../rules/pose { Pose }
import ./figure { Figure }
import ./geometry { Point, angle, center, unit_at }
import ./layout { yard_scale }
import ./perch

live perches = perch.perches(hand.heap)

fn in_the_air(piglet: Piglet) -> (Pose, Point)? {
  if piglet == game.selected { hand.carried } else { none }
}

pub view Actor(piglet: Piglet, stall: Point, ...g) {
  live pose = in_the_air(piglet).map(it => it.0) else (hand.heap.spot(piglet).pose() else Pose {})

  <Placed id="piglet-{piglet.name}" class="actor" piglet={piglet} stall={stall} ...>
    <Body piglet={piglet} pose={@pose} scale={scale_of(piglet)}/>
  </Placed>
}

// A name goes wherever its piglet does, but is drawn apart from it, so that nothing covers it.
pub view NameTag(piglet: Piglet, stall: Point, ...g) {
  <Placed id="tag-{piglet.name}" class="tag" piglet={piglet} stall={stall} ...>
    <text class="name" class.faded={moods.is_hushed}>{piglet.label}</text>
  </Placed>
}

// A stall makes a small piglet in the yard easy to pick up. It doesn't glide there with its piglet,
// since it would take presses on the way.
pub view Stall(piglet: Piglet, place: Point, ...rect) {
  <rect
    class="stall"
    class.vacant={hand.heap.spot(piglet) is not :outside or in_the_air(piglet) is not none}
    class.selected={piglet == game.selected}
    x={place.x - 80.0}
    y={place.y - 31.0}
    width="160"
    height="86"
    rx="18"
    ...
  />
}

fn scale_of(piglet: Piglet) -> F64 {
  if in_the_air(piglet) is not none { return 1.0 }
  if hand.heap.spot(piglet) is :outside { yard_scale } else { perch.scale_of(hand.heap, piglet) }
}

view Placed(piglet: Piglet, stall: Point, children: view(), ...g) {
  live spot = hand.heap.spot(piglet)
  live carried = in_the_air(piglet)
  live place = @carried.map(it => it.1) else (@spot.pose().map(it => center(it.waist)) else stall)
  live shift = @perches.get(piglet).map(it => it.y - @place.y) else 0.0

  <g
    class="coat-{piglet.name}"
    class.outside={@spot is :outside and @carried is none}
    class.clambering={@spot is :clambering(_)}
    class.lying={@spot is :lying(_)}
    class.carried={@carried is not none}
    class.selected={piglet == game.selected}
    style.translate="{@place.x.round()}px {@place.y.round()}px"
    ...
  >
    <g class="perching" style.translate="0px {@shift.round()}px">children()</g>
  </g>
}

view Body(piglet: Piglet, pose: Pose, scale: F64) {
  live mood = moods.mood_of(piglet)
  live sore = moods.sore_edges(piglet)
  live shove = @sore.first().map(edge => unit_at(angle(edge.direction)) * 4.0) else Point {}
  live ahead = unit_at(angle(pose.facing)) * scale
  live x = @ahead.x.round_to(3)
  live y = @ahead.y.round_to(3)

  <g
    class="fidget {@mood.name}"
    style.--shove-x="{@shove.x.round()}px"
    style.--shove-y="{@shove.y.round()}px"
  >
    // A browser turns a matrix the short way round, where an angle would unwind from 300° to 0°.
    <g class="turning" style.transform="matrix({@x}, {@y}, {-@y}, {@x}, 0, 0)">
      <g class="rolling" class.rolled={pose.is_rolled}>
        <Figure
          piglet={piglet}
          mood={@mood}
          is_curled={pose.is_curled}
          has_sore_head={@sore.any(edge => edge.cell == pose.head())}
          has_sore_rump={@sore.any(edge => edge.cell == pose.rump())}
        />
      </g>
    </g>
  </g>
}
