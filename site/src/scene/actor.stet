// One piglet in the scene, wherever it is.
import ../game
import ../hand
import ../rules/piglet { Piglet }
import ../rules/pose { Pose }
import ./figure { Figure }
import ./geometry { Point, angle, center, unit_at }
import ./layout { yard_scale }

pub view Actor(piglet: Piglet, stall: Point, ...g) {
  live spot = hand.heap.spot(piglet)
  live carried = if piglet == game.selected { hand.carried } else { none }
  live pose = @carried.map(it => it.0) else (@spot.pose() else Pose {})
  live is_outside = @spot is :outside and @carried is none
  live place = @carried.map(it => it.1) else (if @is_outside { stall } else { center(@pose.waist) })
  live ahead = unit_at(angle(@pose.facing)) * (if @is_outside { yard_scale } else { 1.0 })
  live x = @ahead.x.round_to(3)
  live y = @ahead.y.round_to(3)

  <g
    id="piglet-{piglet.name}"
    class="actor coat-{piglet.name}"
    class.outside={@is_outside}
    class.clambering={@spot is :clambering(_)}
    class.lying={@spot is :lying(_)}
    class.carried={@carried is not none}
    class.selected={piglet == game.selected}
    style.translate="{@place.x.round()}px {@place.y.round()}px"
    ...
  >
    <rect class="stall" x="-80" y="-31" width="160" height="86" rx="18"/>

    // A browser turns a matrix the short way round, where an angle would unwind from 300° to 0°.
    <g class="turning" style.transform="matrix({@x}, {@y}, {-@y}, {@x}, 0, 0)">
      <g class="rolling" class.rolled={@pose.is_rolled}>
        <Figure piglet={piglet} mood={:awake} is_curled={@pose.is_curled}/>
      </g>
    </g>
    <text class="name">{piglet.label}</text>
  </g>
}
