// The chart of the crew's rhythms, with the controls that play it.
import browser

import ./draw/colors
import ./draw/geometry { point }
import ./draw/pen { Pen, animate }
import ./draw/rhythms
import ./draw/timeline { Scope, Timeline }
import ./playback
import ./rules/moments
import ./rules/race { Race }
import ./transport { Transport }

var scope = Scope.whole

fn paint(pen: Pen) {
  race = playback.shown else return
  line = Timeline(@scope, race, playback.clock, pen.width)
  known_until = if playback.has_finished { F64(moments.chart_end(race)) } else { playback.clock }
  rhythms.draw(pen, race, line, playback.clock, known_until, playback.traced)
}

fn click(race: Race, event: PointerEvent) {
  line = Timeline(@scope, race, playback.clock, event.width)
  marked = line.clash_at(race, point(event.x, event.y), playback.clash_index)
  if playback.has_finished and marked is some(index) {
    playback.show_clash(index)
  } else {
    playback.seek(line.time_at(event.x))
  }
}

pub view Replay(race: Race) {
  <section class="panel replay" aria-label="Replay">
    <header class="toolbar">
      <Transport/>
      <p class="legend">
        <span style.color={colors.late}>"▲ late"</span>
        <span style.color={colors.early}>"▼ early"</span>
        <span style.color={colors.clash}>"✸ clash"</span>
      </p>
      <div class="segmented" role="group" aria-label="Zoom">
        for choice in Scope.all {
          <button aria-pressed={@scope == choice} on.click={@scope = choice}>{choice.label}</button>
        }
      </div>
    </header>
    <div role="img" aria-label="The eight stroke rhythms, stacked from Stroke to Bow">
      <canvas
        id="chart"
        role="presentation"
        on.mount={await animate(element, paint)}
        on.click={click(race, event)}
      ></canvas>
    </div>
  </section>
}
