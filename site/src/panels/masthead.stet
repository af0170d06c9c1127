// The bar along the top, and the dialogs that it opens.
import icons { Icon }
import ../scene/figure { Portrait }
import ./picker { Picker }

pub view Masthead() {
  var is_picking = false

  <header>
    <Portrait piglet={:clover} mood={:content}/>
    <h1>"Piglets in a Heap"</h1>
    <button class="ghost" aria-label="Nights" on.click={@is_picking = true}>
      <Icon name={icons.moon_star}/>
      <span class="wide-only">"Nights"</span>
    </button>
  </header>
  if @is_picking { <Picker on.close={@is_picking = false}/> }
}
