// The chart that's shown before a race, which answers each change to the lineup at once.
import browser

import ./draw/chains
import ./draw/geometry { blend }
import ./draw/pen { animate }
import ./regatta
import ./rules/boat { seats }
import ./rules/warm_up
import ./words

// This is the share of the way to its new place that a rower's dot slides in each frame.
const glide = 0.2

live settled = warm_up.settle(regatta.crew)
live clashes = @settled.clashes(regatta.on_show.rig)

fn show_chart(canvas: HTMLCanvasElement) {
  var drawn = seats.map(seat => F64(@settled.lateness(seat)))
  await animate(canvas, pen => {
    for seat in seats {
      drawn[seat] = blend(drawn[seat], F64(@settled.lateness(seat)), glide)
    }

    chains.draw(pen, regatta.crew, drawn, @clashes)
  })
}

fn description() -> Text {
  regatta.crew.map(it => "{it.rower.name} {words.signed(@settled.lateness(it.seat))}").join(", ")
}

pub view WarmUpPanel() {
  <section class="panel" aria-label="Warm-up">
    <header class="toolbar">
      <hgroup>
        <h2>"Warm-up"</h2>
        <p>"Where each catch settles in a level boat, if nobody slips"</p>
      </hgroup>
      if not @clashes.is_empty() { <span class="badge danger">"Oars clash"</span> }
      <span class="badge">"Spread {@settled.spread()} ms"</span>
    </header>
    <canvas
      id="chart"
      role="img"
      aria-label="Milliseconds after the beat: {description()}"
      on.mount={await show_chart(element)}
    ></canvas>
  </section>
}
