// A click that closes a dialog or changes the level leaves something else under the pointer. So a
// second click in the same place is stopped at the window, before any part of the page hears it.
import browser

const within_ms = 500.0
const within_pixels = 20.0

// The pointer's latest release, unless a key has been pressed since.
var release: browser.PointerEvent? = none

// The release that ended such a click, until another click goes through.
var first: browser.PointerEvent? = none
var is_ignoring_press = false

// Stet drops a second press on a button by a wider rule of its own. A button that has this as its
// `data-allow-double-press` goes by just the rule here, while that applies.
pub live allowance: Text? = if @first is none { none } else { "" }

// This is called as a dialog closes or the level changes. It does nothing if a key did that.
pub fn guard() {
  if @release is not none { @first = @release }
}

pub fn listen() {
  window.on_pointerdown(event => begin_press(event), capture: true)
  window.on_pointerup(event => @release = event, capture: true)
  window.on_keydown(_ => @release = none, capture: true)
  window.on_click(event => end_press(event), capture: true)
}

fn begin_press(event: browser.PointerEvent) {
  @is_ignoring_press = @first is some(first)
    and event.time_stamp - first.time_stamp <= within_ms
    and (event.client_x - first.client_x).hypot(event.client_y - first.client_y) <= within_pixels
  if @is_ignoring_press { stop(event) }
}

fn end_press(click: browser.PointerEvent) {
  is_by_key = click.detail == 0
  if is_by_key { return }
  if @is_ignoring_press { stop(click) } else { @first = none }
}

fn stop(event: browser.PointerEvent) {
  event.prevent_default()
  event.stop_propagation()
}
