// After a race, the player can ask the coach what to change.
import icons { Icon }

import ./consultation
import ./playback
import ./regatta { name_in }
import ./rules/advice { Advice }
import ./words { seconds }

fn nudge(advice: Advice) -> Text {
  place = match advice.change {
    :order(watcher, _) => "whom {name_in(watcher)} watches"
    :swap(first, _) => "where {name_in(first)} sits"
    :rig(_) => "the rig"
  }

  "Look at {place}. There's {seconds(advice.saving)} in it."
}

pub view Counsel() {
  if consultation.stage == :unasked and not playback.has_finished { return }

  // A pressed button leaves the focus here, and not on the next one, which may cost an answer.
  <section class="counsel" aria-label="Advice" tabindex="-1">
    // This is drawn before he speaks, or a screen reader might not announce him.
    <div role="status">
      match consultation.stage {
        :unasked => {}
        :stumped => <p>"No single change is faster. Try two at once."</p>
        :nudged(advice) => <p>{nudge(advice)}</p>
      }
    </div>
    if consultation.stage == :unasked {
      <button class="small" on.click={consultation.ask()}>
        <Icon name={icons.megaphone}/>"Ask the coach"
      </button>
    }
  </section>
}
