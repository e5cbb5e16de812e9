// Two clicks on the boat give an order: the first picks a rower, and the second whom they watch.
import widgets/toasts

import ./regatta { name_in, rower_in }
import ./rules/boat { Seat, stroke_seat }

pub helper rower_pick() {
  // The seat of the rower who's waiting to be told whom to watch.
  pub var picked: Seat? = none

  // Once the lineup or the heat changes, someone else may be in that seat.
  task forget {
    restart on regatta.crew

    clear()
  }

  pub fn clear() { @picked = none }

  // `clicked` is none for a click that misses the boat.
  pub fn click(clicked: Seat?) {
    match (@picked, clicked) {
      (none, some(seat)) if seat == stroke_seat =>
        toasts.show("{name_in(seat)} has nobody in front to watch, and sets the beat.")
      (none, _) => @picked = clicked
      (some(watcher), some(target)) if watcher != target => {
        clear()
        regatta.watch(rower_in(watcher), rower_in(target))
      }
      else => clear()
    }
  }
}
