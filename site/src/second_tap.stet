// A tap on a section scrolls the page, and one on Remove closes up a list. A second tap there would
// hit whatever has slid under the finger, so it's dropped before any control hears of it.
import browser

const held_for = 1500ms
const reach_in_pixels = 20.0

// It's a place in the window, so it stays put when the page scrolls.
data Spot { x: F64, y: F64 }

// The oldest comes first.
var held: List<Spot> = []

// Where the tap that's under way came down. Its click can be elsewhere, since a phone moves that
// onto the nearest control.
var pressed: Spot? = none
var is_second_tap = false

// Call this from a click that moves things. If a key made the click, no spot is held.
pub action hold_spot() {
  overlap if running

  @held.push(@pressed.take() else return)
  await sleep(held_for)
  _ = @held.remove(0)
}

task drop_second_taps {
  window.on_pointerdown(
    event => press(Spot { x: event.client_x, y: event.client_y }),
    capture: true,
  )

  // This is what would put the focus in a field, or open a select.
  window.on_mousedown(event => drop_if_second(event), capture: true)
  window.on_click(event => {
    is_from_key = event.detail == 0
    if is_from_key { @pressed = none } else { drop_if_second(event) }
  }, capture: true)

  await sleep(forever)
}

fn press(spot: Spot) {
  @pressed = spot
  @is_second_tap = @held.any(other => (spot.x - other.x).hypot(spot.y - other.y) <= reach_in_pixels)
}

fn drop_if_second(event: MouseEvent) {
  if not @is_second_tap { return }
  event.prevent_default()
  event.stop_propagation()
}
