// The boat before a race. Two clicks give a rower someone to watch, and a drag swaps two seats.
import browser

import ./carrying { rower_drag }
import ./draw/camera { seat_at_start }
import ./draw/geometry { point }
import ./draw/pen { Pen, animate }
import ./draw/river
import ./picking { rower_pick }
import ./regatta { name_in }
import ./rules/boat { Seat }

fn seat_under(event: PointerEvent) -> Seat? {
  seat_at_start(event.width, event.height, point(event.x, event.y))
}

pub view Dock() {
  var hovered: Seat? = none

  // A pick and a drag meet only here. Lifting a rower ends a pick, which outlasts a scroll.
  live pick = rower_pick()
  live drag = rower_drag(on.lift: @pick.clear())

  fn paint(pen: Pen) {
    river.draw_start(pen, regatta.crew, @pick.picked, @hovered, @drag.carried)
  }

  <div id="dock" class="panel stage">
    <div
      role="img"
      aria-label="The boat at the start, with an arrow from each rower to the one they watch"
    >
      <canvas
        id="river"
        class.pointing={@hovered is not none}
        role="presentation"
        on.mount={await animate(element, paint)}
        on.click={@pick.click(seat_under(event))}
        on.pointerdown={if seat_under(event) is some(seat) { @drag.press(seat, event) }}
        on.mousemove={@hovered = seat_under(event)}
        on.pointerleave={@hovered = none}
      ></canvas>
    </div>
    <p class="caption" role="status">
      if @drag.carried is some(carried) {
        "Drop {name_in(carried.from)} on another seat to swap."
      } else if @pick.picked is some(seat) {
        "Whom should {name_in(seat)} watch? Pick someone in the light."
      } else {
        "Pick a rower, then whom they watch. Drag one to swap seats."
      }
    </p>
  </div>
}
