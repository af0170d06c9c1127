// The buttons under the pen.
import icons { Icon }
import ../commands { Command }
import ../game
import ../keys
import ../second_click

pub view Toolbar() {
  live is_curled = game.heap.spot(game.selected).pose()?.is_curled else false

  <div class="toolbar">
    <div
      class="tools for-piglet coat-{game.selected.name}"
      role="group"
      aria-label="Move {game.selected.label}"
    >
      <strong>{game.selected.label}</strong>
      <Tool command={:reshape(:turn_left)} label="Left"><Icon name={icons.rotate_ccw}/></Tool>
      <Tool command={:reshape(:turn_right)} label="Right"><Icon name={icons.rotate_cw}/></Tool>
      <Tool command={:reshape(:curl)} label={if @is_curled { "Uncurl" } else { "Curl" }}>
        <Icon name={if @is_curled { icons.move_horizontal } else { icons.spline }}/>
      </Tool>
      <Tool command={:reshape(:roll)} label="Roll over"><Icon name={icons.arrow_up_down}/></Tool>
      <Tool
        command={:in_or_out}
        label={if commands.is_selected_outside { "Put in" } else { "Take out" }}
      >
        <Icon name={if commands.is_selected_outside { icons.log_in } else { icons.log_out }}/>
      </Tool>
      <Tool command={:pin} label={if game.is_selected_pinned { "Unpin" } else { "Pin" }}>
        <Icon name={if game.is_selected_pinned { icons.pin_off } else { icons.pin }}/>
      </Tool>
    </div>
    <div class="tools" role="group" aria-label="The whole heap">
      <Tool command={:swap} label="Swap"><Icon name={icons.shuffle}/></Tool>
      <Tool command={:undo} label="Undo"><Icon name={icons.undo_2}/></Tool>
      <Tool command={:redo} label="Redo"><Icon name={icons.redo_2}/></Tool>
      <Tool command={:all_out} label="All out"><Icon name={icons.door_open}/></Tool>
      <Tool command={:check} label="Check"><Icon name={icons.search_check}/></Tool>
      <Tool command={:hint} label="Hint"><Icon name={icons.lightbulb}/></Tool>
    </div>
  </div>
}

view Tool(command: Command, label: Str, children: view()) {
  live binding = keys.binding_of(command)
  live letter: Text? = if @binding is some(bound) and bound.keys.size == 1 {
    bound.keys.upper_ascii()
  } else {
    none
  }

  // A tooltip would take the Escape that's meant to call a swap off.
  live tooltip: Text? = if game.is_swapping { none } else { @binding?.label }

  <button
    class="tool ghost"
    data-tip={@tooltip}
    data-tip-keys={@letter}
    data-allow-double-press={second_click.allowance}
    disabled={not commands.is_available(command)}
    on.click={commands.run(command)}
  >
    children()
    {label}
  </button>
}
