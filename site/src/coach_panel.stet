// The panel beside the river, which has the briefing, then the commentary, and then the result.
import icons { Icon }

import ./advice_card { AdviceCard }
import ./briefings
import ./clash_card { ClashCard }
import ./draw/colors
import ./playback
import ./regatta
import ./rules/heats { Heat, Medal }
import ./rules/moments
import ./rules/race { Race, course_meters }
import ./words { seconds }

pub view CoachPanel() {
  <section class="panel coach" aria-label="Coach" tabindex="-1">
    match playback.shown {
      none => <Briefing key={regatta.heat}/>
      some(race) if playback.has_finished => <Outcome race={race}/>
      some(race) => <Commentary race={race}/>
    }
  </section>
}

view Briefing() {
  heat = regatta.heat

  <hgroup>
    <p>"Heat {Int(heat) + 1} of {Heat.all.size} · {course_meters} m"</p>
    <h2>{heat.title}</h2>
  </hgroup>
  <p>{briefings.story(heat)}</p>
  <dl>
    for medal in Medal.all {
      <div>
        <dt style.color={colors.of_medal(medal)}>"{medal.label}, under"</dt>
        <dd>{seconds(heat.time_to_beat(medal))}</dd>
      </div>
    }
    if regatta.best_times[heat] is some(best) {
      <div>
        <dt>"Your best"</dt>
        <dd>
          <button
            class="link"
            aria-label="{seconds(best)}, restore this lineup"
            data-tip="Restore this lineup"
            on.click={regatta.restore_fastest()}
          >
            {seconds(best)}
          </button>
        </dd>
      </div>
    }
  </dl>
  <ol class="steps">
    <li>"Seat the crew, and choose whom each of them watches."</li>
    <li>"Race, and trace each clash to its first late catch."</li>
  </ol>
  <AdviceCard/>
  <footer>
    <button class="primary" on.click={regatta.start_race()}>
      <Icon name={icons.flag}/>"Start the race"
    </button>
    <Hint/>
  </footer>
}

view Hint() {
  var is_shown = false

  if @is_shown {
    <p class="hint" role="status">{briefings.hint(regatta.heat)}</p>
  } else {
    <button class="ghost" on.click={@is_shown = true}><Icon name={icons.lightbulb}/>"Hint"</button>
  }
}

view Commentary(race: Race) {
  live number = race.stroke_at(playback.clock.to_int_clamped())
  live so_far = moments.clashes_by(race, playback.clock.to_int_clamped())

  stroke = race.strokes[@number]

  <hgroup>
    <p>"{regatta.heat.title} · stroke {@number + 1}"</p>
    <h2>{words.togetherness(stroke.spread())}</h2>
  </hgroup>
  <dl>
    <Figure label="First to last blade" amount="{stroke.spread()} ms"/>
    <Figure label="Speed" amount="{(F64(stroke.hull.speed) / 1000.0).to_fixed(1)} m/s"/>
    <Figure label="Clashes" amount="{@so_far.size}"/>
  </dl>
  <ul class="calls">
    for i, incident in @so_far.reversed() key i {
      if i >= 4 { continue }
      <li>"Stroke {incident.stroke + 1}: {words.pair(race, incident.clash)} clash."</li>
    }
  </ul>

  // These are at the far end, so that a double click on Start doesn't land on one.
  <footer class="far">
    <button class="ghost" on.click={playback.stop()}>"Stop"</button>
    <button on.click={playback.skip_to_finish()}>
      <Icon name={icons.skip_forward}/>"Skip to the finish"
    </button>
  </footer>
}

view Outcome(race: Race) {
  heat = regatta.heat
  medal = heat.medal(race.time)

  <hgroup role="status">
    <p>{words.shortfall(heat, race.time)}</p>
    <h2 style.color={medal.map(it => colors.of_medal(it)) else colors.ink}>
      if medal is not none { <Icon name={icons.medal}/> }
      "{medal?.label else "No medal"}, in {seconds(race.time)}"
    </h2>
  </hgroup>
  <dl>
    <Figure label="Mean spread" amount="{race.average_spread()} ms"/>
    <Figure label="Worst roll" amount="{(F64(race.worst_roll()) / 10.0).to_fixed(1)}°"/>
    <Figure label="Off course" amount="{race.worst_drift() / 10} cm"/>
    <Figure label="Clashes" amount="{race.incidents().size}"/>
  </dl>
  if playback.traced is some(trace) {
    <ClashCard race={race} trace={trace}/>
  } else {
    <p>"That was a clean row, and no two oars touched."</p>
  }
  <AdviceCard/>
  <footer>
    <button class="primary" on.click={playback.stop()}>"Change the lineup"</button>
    if playback.traced is not none {
      <button on.click={playback.replay_trace()}>"Replay this clash"</button>
    }
    if medal is not none and heat.next() is some(next) {
      // This can appear under the second half of a double click on Skip.
      <button on.click={if event.click_count < 2 { regatta.open(next) }}>
        "Next heat"
      </button>
    }
  </footer>
}

view Figure(label: Str, amount: Str) {
  <div><dt>{label}</dt><dd>{amount}</dd></div>
}
