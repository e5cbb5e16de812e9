// The boat during a race or its replay.
import browser

import ./draw/colors
import ./draw/pen { Pen, animate }
import ./draw/pose { pose_at }
import ./draw/river
import ./playback
import ./regatta
import ./rules/race { Race }
import ./words

fn paint(pen: Pen) {
  race = playback.shown else return
  river.draw_race(pen, race, regatta.heat, playback.clock, playback.traced)
}

pub view Course(race: Race) {
  live lie = pose_at(race, playback.clock)

  <div class="panel stage">
    <canvas
      id="river"
      role="img"
      aria-label="The boat racing"
      on.mount={await animate(element, paint)}
    ></canvas>
    <p class="readout">
      // The watch stops on the line, though a replay may run a little past it.
      <b role="timer">{words.seconds(min(playback.clock.to_int_clamped(), race.time))}</b>
      <span class="distance">"{@lie.distance.to_fixed(0)} m"</span>
      <SternView roll={@lie.roll}/>
    </p>
  </div>
}

// A roll hardly shows from above, so this is the boat from behind, with its roll doubled.
view SternView(roll: F64) {
  <svg viewBox="-30 -12 60 24" width="60" height="24" aria-hidden="true">
    <path d="M-30 5H30" stroke="#4f9fb3"/>
    <g transform="rotate({2.0 * roll})" stroke-linecap="round" stroke-width="2">
      <path d="M-27 0H0" stroke={colors.of_side(:port)}/>
      <path d="M27 0H0" stroke={colors.of_side(:starboard)}/>
      <path d="M-8-1A8 9 0 0 0 8-1Z" fill="#f3dfb4"/>
      <circle cy="-6" r="3.5" fill="#f3dfb4"/>
    </g>
  </svg>
}
