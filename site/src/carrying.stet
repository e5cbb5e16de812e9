// A rower who's dragged to another seat of the boat swaps with whoever is there.
import browser
import extra/sortable/dragging

import ./draw/camera { seat_at_start }
import ./draw/geometry { Point, point }
import ./draw/river { Carried }
import ./fingers
import ./regatta { rower_in }
import ./rules/boat { Seat }

// A press that may become a drag. `at` is measured from the corner of the window.
data Press { seat: Seat, at: Point, is_finger: Bool }

// A drag only goes from one of these to the next, or back to idle. A mouse skips the second.
type Drag =
  | idle
  // A finger has moved, but not yet far enough to tell a drag from a scroll.
  | undecided(Press)
  | carrying(Carried)

// `on.lift` comes when a rower leaves their seat, and so never for a click, a scroll or a pinch.
pub helper rower_drag(on.lift) {
  var drag = Drag.idle
  pub live carried = if @drag is :carrying(rower) { rower } else { none }

  // This follows the pointer, and says nothing of a press until it moves.
  live tracker = dragging.drag<Press>(
    on.lift: set_off(value),
    on.follow: move(),
    on.drop: drop(),
    on.cancel: @drag = :idle,
  )

  // A second finger means a zoom, and a new lineup or heat may put someone else in the seat.
  task give_way {
    restart on fingers.pinches, regatta.crew

    call_off()
  }

  pub fn press(seat: Seat, event: PointerEvent) {
    at = point(event.client_x, event.client_y)
    @tracker.begin(Press { seat, at, is_finger: event.touch }, event.handle, on_handle: true)
  }

  fn set_off(start: Press) {
    if start.is_finger { scroll_or_lift(start) } else { lift(start.seat) }
  }

  fn move() {
    match @drag {
      :idle => {}
      :undecided(start) => scroll_or_lift(start)
      :carrying(rower) => carry(rower.from)
    }
  }

  fn drop() {
    if @carried is some(rower) and rower.over is some(seat) {
      regatta.swap(rower_in(rower.from), rower_in(seat))
    }

    @drag = :idle
  }

  fn scroll_or_lift(start: Press) {
    match fingers.direction(start.at, point(@tracker.pointer.x, @tracker.pointer.y)) {
      :undecided => @drag = :undecided(start)
      :upright => call_off()
      :sideways => lift(start.seat)
    }
  }

  fn lift(seat: Seat) {
    on.lift()
    carry(seat)

    // This stops the drop from counting as a click on the canvas.
    if document.query_selector("#dock")?.as<HTMLElement>() is some(frame) {
      @tracker.capture_in(frame)
    }
  }

  fn carry(from: Seat) {
    box = document.query_selector("#river")?.get_bounding_client_rect() else return call_off()
    at = point(@tracker.pointer.x - box.left, @tracker.pointer.y - box.top)
    @drag = :carrying(Carried { from, at, over: seat_at_start(box.width, box.height, at) })
  }

  fn call_off() {
    @tracker.stop()
    @drag = :idle
  }
}
