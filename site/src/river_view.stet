import browser

import ./draw/pen
import ./draw/river
import ./regatta

fn animate(canvas: HTMLCanvasElement) {
  loop {
    _ = await Window.next_frame()
    river.draw_start(pen.fresh(canvas) else continue, regatta.crew)
  }
}

pub view River() {
  <canvas
    id="river"
    role="img"
    aria-label="The boat on the river"
    on.mount={await animate(element)}
  ></canvas>
}
