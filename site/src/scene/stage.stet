// The scene: the pen, the yard and everyone in them.
import ../game
import ../rules/piglet { Piglet }
import ../rules/pose { Pose }
import ./figure { Figure }
import ./geometry { angle, center, unit_at }
import ./layout { Layout, yard_scale }
import ./pen { Pen }

live frame = Layout(game.puzzle.answer.pen, game.litter.size)

pub view Stage() {
  <svg class="stage" viewBox={@frame.view_box()} role="img" aria-label="The pen">
    <Pen cells={game.puzzle.answer.pen}/>
    for piglet in game.litter { <Actor piglet={piglet}/> }
  </svg>
}

view Actor(piglet: Piglet) {
  live spot = game.heap.spot(piglet)
  live pose = @spot.pose() else Pose {}
  live stall = @frame.stalls[game.litter.find(piglet) else 0]
  live place = if @spot is :outside { @stall } else { center(@pose.waist) }
  live ahead = unit_at(angle(@pose.facing)) * (if @spot is :outside { yard_scale } else { 1.0 })

  <g
    id="piglet-{piglet.name}"
    class="actor coat-{piglet.name}"
    class.outside={@spot is :outside}
    style.translate="{@place.x.round()}px {@place.y.round()}px"
  >
    // A browser turns a matrix the short way round, where an angle would unwind from 300° to 0°.
    <g
      class="turning"
      style.transform="matrix({@ahead.x}, {@ahead.y}, {-@ahead.y}, {@ahead.x}, 0, 0)"
    >
      <g class="rolling" class.rolled={@pose.is_rolled}>
        <Figure piglet={piglet} mood={:awake} is_curled={@pose.is_curled}/>
      </g>
    </g>
    <text class="name">{piglet.label}</text>
  </g>
}
