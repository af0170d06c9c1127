// One piglet in the scene, wherever it is.
import ../game
import ../hand
import ../moods
import ../rules/piglet { Piglet }
import ../rules/pose { Pose }
import ./figure { Figure }
import ./geometry { Point, angle, center, unit_at }
import ./layout { yard_scale }

pub view Actor(piglet: Piglet, stall: Point, ...g) {
  live spot = hand.heap.spot(piglet)
  live carried = if piglet == game.selected { hand.carried } else { none }
  live pose = @carried.map(it => it.0) else (@spot.pose() else Pose {})
  live is_outside = @spot is :outside and @carried is none
  live place = @carried.map(it => it.1) else (if @is_outside { stall } else { center(@pose.waist) })

  <g
    id="piglet-{piglet.name}"
    class="actor coat-{piglet.name}"
    class.outside={@is_outside}
    class.clambering={@spot is :clambering(_)}
    class.lying={@spot is :lying(_)}
    class.carried={@carried is not none}
    class.selected={piglet == game.selected}
    style.translate="{@place.x.round()}px {@place.y.round()}px"
    ...
  >
    <rect class="stall" x="-80" y="-31" width="160" height="86" rx="18"/>
    <Body piglet={piglet} pose={@pose} scale={if @is_outside { yard_scale } else { 1.0 }}/>
    <text class="name">{piglet.label}</text>
  </g>
}

view Body(piglet: Piglet, pose: Pose, scale: F64) {
  live mood = moods.mood_of(piglet)
  live sore = moods.sore_edges(piglet)
  live shove = @sore.first().map(edge => unit_at(angle(edge.direction)) * 4.0) else Point {}
  live ahead = unit_at(angle(pose.facing)) * scale
  live x = @ahead.x.round_to(3)
  live y = @ahead.y.round_to(3)

  <g
    class="fidget {@mood.name}"
    style.--shove-x="{@shove.x.round()}px"
    style.--shove-y="{@shove.y.round()}px"
  >
    // A browser turns a matrix the short way round, where an angle would unwind from 300° to 0°.
    <g class="turning" style.transform="matrix({@x}, {@y}, {-@y}, {@x}, 0, 0)">
      <g class="rolling" class.rolled={pose.is_rolled}>
        <Figure
          piglet={piglet}
          mood={@mood}
          is_curled={pose.is_curled}
          has_sore_head={@sore.any(edge => edge.cell == pose.head())}
          has_sore_rump={@sore.any(edge => edge.cell == pose.rump())}
        />
      </g>
    </g>
  </g>
}
