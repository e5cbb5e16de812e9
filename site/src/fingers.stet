// What a finger is doing. One that scrolls or zooms mustn't also drag a rower.
import browser

import ./draw/geometry { Point }

// A finger slides a little as it lands, so it hasn't set off until it has gone this many pixels.
const set_off_distance = 15.0

pub type Direction = undecided | upright | sideways

pub fn direction(from: Point, to: Point) -> Direction {
  if from.distance_to(to) < set_off_distance { return :undecided }
  if (to.y - from.y).abs() > (to.x - from.x).abs() { :upright } else { :sideways }
}

// This goes up whenever a finger joins another, anywhere on the page, and any drag should then end.
pub var pinches = 0

task count_pinches {
  window.on_pointerdown(event => hear_press(event), capture: true)
}

fn hear_press(event: browser.PointerEvent) {
  if event.pointer_type != "touch" or event.is_primary { return }
  @pinches += 1

  // No control hears of this finger, so it can't begin a drag of its own.
  event.stop_propagation()
}
