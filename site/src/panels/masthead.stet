// The bar along the top, and the dialogs that it opens.
import icons { Icon }
import ../scene/figure { Portrait }
import ../second_click
import ../sound
import ./help { Help }
import ./picker { Picker }

pub view Masthead() {
  var is_picking = false
  var is_reading = false

  fn close_dialog() {
    second_click.guard()
    @is_picking = false
    @is_reading = false
  }

  <header>
    <Portrait piglet={:clover} mood={:content}/>
    <h1>"Piglets in a Heap"</h1>
    <BarButton aria-label="Nights" on.click={@is_picking = true}>
      <Icon name={icons.moon_star}/>
      <span class="wide-only">"Nights"</span>
    </BarButton>
    <BarButton aria-label="How to play" on.click={@is_reading = true}>
      <Icon name={icons.book_open}/>
      <span class="wide-only">"How to play"</span>
    </BarButton>
    <BarButton aria-label="Sound" aria-pressed={sound.is_on} on.click={sound.toggle()}>
      <Icon name={if sound.is_on { icons.volume_2 } else { icons.volume_x }}/>
    </BarButton>
  </header>
  if @is_reading { <Help on.close={close_dialog()}/> }
  if @is_picking { <Picker on.close={close_dialog()}/> }
}

view BarButton(children: view(), ...button) {
  <button class="ghost" data-allow-double-press={second_click.allowance} ...>children()</button>
}
