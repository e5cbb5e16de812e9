// The card in the coach's panel that steps through a race's clashes, and says where each one began.
import icons { Icon }

import ./draw/colors
import ./playback
import ./rules/race { Race }
import ./rules/trace { Cause, Fault, Reason, Trace }
import ./words

table phrase(cause: Cause, fault: Fault) -> Str {
  :daydream       | _      => "was daydreaming"
  :reaction       | _      => "was slow to react"
  :view           | _      => "had a poor view"
  :pace           | :late  => "has a slower pace than Stroke"
  :pace           | :early => "has a quicker pace than Stroke"
  :lurch          | _      => "was thrown by the boat's roll"
  :overcorrection | _      => "overcorrected the stroke before"
  :copying        | _      => "copied"
  :unexplained    | _      => "strayed from the beat, for no single reason"
}

fn sentence(race: Race, fault: Fault, reason: Reason) -> Text {
  start = "{race.crew[reason.spot.seat].rower.name} {phrase(reason.cause, fault)}"
  copied = reason.copied else return "{start}."
  "{start} {race.crew[copied.spot.seat].rower.name}, who was {copied.off} ms {fault.name}."
}

fn finding(race: Race, trace: Trace) -> Text {
  first = "The first {trace.fault.name} catch was in stroke {trace.origin().stroke + 1}: "
    + sentence(race, trace.fault, trace.reason)
  second = trace.crewmates_reason else return first
  "{first} {sentence(race, trace.fault, second)}"
}

pub view ClashCard(race: Race, trace: Trace) {
  <section aria-label="Clash">
    <header>
      <h3>
        "{words.pair(race, trace.incident.clash)} clash in stroke {trace.incident.stroke + 1}"
      </h3>
      <button
        class="icon ghost small"
        aria-label="Previous clash"
        on.click={playback.step_clash(-1)}
      >
        <Icon name={icons.chevron_left}/>
      </button>
      <span class="count">"{playback.clash_index + 1}/{playback.incidents.size}"</span>
      <button class="icon ghost small" aria-label="Next clash" on.click={playback.step_clash(1)}>
        <Icon name={icons.chevron_right}/>
      </button>
    </header>
    <p class="finding" role="status">{finding(race, trace)}</p>
    <ol class="chain" aria-label="How it traveled">
      for spot in trace.handovers() key spot.seat {
        seated = race.crew[spot.seat]
        <li>
          <b style.color={colors.shirts[seated.id]}>{seated.rower.name}</b>
          " {words.signed(race.strokes[spot.stroke].lateness(spot.seat))} ms"
        </li>
      }
    </ol>
  </section>
}
