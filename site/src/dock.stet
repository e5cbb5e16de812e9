// The boat before a race. Two clicks give a rower someone to watch, and a drag swaps two seats.
import browser
import extra/sortable/dragging
import widgets/toasts

import ./draw/camera { Camera }
import ./draw/geometry { Point, point }
import ./draw/pen { Pen, animate }
import ./draw/river { Carried }
import ./fingers
import ./regatta { name_in, rower_in }
import ./rules/boat { Seat, stroke_seat }

fn seat_under(event: PointerEvent) -> Seat? {
  Camera(event.width, event.height, 0.0).seat_at(point(event.x, event.y))
}

// `pointer` is measured from the corner of the window.
fn carry(from: Seat, pointer: dragging.Point) -> Carried? {
  box = (try document.query_selector("#river")).get_bounding_client_rect()
  at = point(pointer.x - box.left, pointer.y - box.top)
  Carried { from, at, over: Camera(box.width, box.height, 0.0).seat_at(at) }
}

// A press that may become a drag. `at` is measured from the corner of the window.
data Press { seat: Seat, at: Point, is_finger: Bool }

pub view Dock() {
  var picked: Seat? = none
  var hovered: Seat? = none
  var carried: Carried? = none

  // A finger that has moved, but not yet far enough to tell a drag from a scroll.
  var unsure: Press? = none

  live drag = dragging.drag<Press>(
    on.lift: stir(value),
    on.follow: follow(),
    on.drop: drop(),
    on.cancel: @carried = none,
  )

  // Once the lineup or the heat changes, someone else may be in the seat where a gesture began.
  task forget_gesture {
    restart on regatta.crew

    @picked = none
    let_go()
  }

  task yield_to_pinch {
    restart on fingers.pinches

    let_go()
  }

  fn let_go() {
    @drag.stop()
    @unsure = none
    @carried = none
  }

  fn press(event: PointerEvent) {
    seat = seat_under(event) else return
    at = point(event.client_x, event.client_y)
    @drag.begin(Press { seat, at, is_finger: event.touch }, event.handle, on_handle: true)
  }

  // A mouse lifts a rower as soon as it moves, but a finger may turn out to be scrolling.
  fn stir(moved: Press) {
    if not moved.is_finger { return lift(moved.seat) }
    @unsure = moved
    follow()
  }

  fn lift(seat: Seat) {
    @picked = none
    @unsure = none
    @carried = carry(seat, @drag.pointer)

    // This stops the drop from counting as a click on the canvas.
    if document.query_selector("#dock")?.as<HTMLElement>() is some(frame) {
      @drag.capture_in(frame)
    }
  }

  fn follow() {
    if @carried is some(carried) { @carried = carry(carried.from, @drag.pointer) }
    held = @unsure else return
    match fingers.direction(held.at, point(@drag.pointer.x, @drag.pointer.y)) {
      :undecided => {}
      :upright => let_go()
      :sideways => lift(held.seat)
    }
  }

  fn drop() {
    if @carried.take() is some(held) and held.over is some(seat) {
      regatta.swap(rower_in(held.from), rower_in(seat))
    }
  }

  fn choose(clicked: Seat?) {
    match (@picked, clicked) {
      (none, some(seat)) if seat == stroke_seat =>
        toasts.show("{name_in(seat)} has nobody in front to watch, and sets the beat.")
      (none, _) => @picked = clicked
      (some(watcher), some(target)) if watcher != target => {
        @picked = none
        regatta.watch(rower_in(watcher), rower_in(target))
      }
      else => @picked = none
    }
  }

  fn paint(pen: Pen) {
    river.draw_start(pen, regatta.crew)
    river.draw_gesture(pen, regatta.crew, @picked, @hovered, @carried)
  }

  <div id="dock" class="panel stage">
    <div
      role="img"
      aria-label="The boat at the start, with an arrow from each rower to the one they watch"
    >
      <canvas
        id="river"
        class.pointing={@hovered is not none}
        role="presentation"
        on.mount={await animate(element, paint)}
        on.click={choose(seat_under(event))}
        on.pointerdown={press(event)}
        on.mousemove={@hovered = seat_under(event)}
        on.pointerleave={@hovered = none}
      ></canvas>
    </div>
    <p class="caption" role="status">
      if @carried is some(carried) {
        "Drop {name_in(carried.from)} on another seat to swap."
      } else if @picked is some(seat) {
        "Whom should {name_in(seat)} watch? Pick someone in the light."
      } else {
        "Pick a rower, then whom they watch. Drag one to swap seats."
      }
    </p>
  </div>
}
