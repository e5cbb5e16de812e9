// The card in the coach's panel where the player asks him what to change, and reads his advice.
import icons { Icon }

import ./advice_state
import ./playback
import ./regatta { name_in }
import ./rules/advice { Advice }
import ./words { seconds }

fn nudge(advice: Advice) -> Text {
  place = match advice.change {
    :order(watcher, _) => "whom {name_in(watcher)} watches"
    :swap(first, _) => "where {name_in(first)} sits"
    :rig(_) => "the rig"
  }

  "Look at {place}. There's {seconds(advice.saving)} in it."
}

fn answer(advice: Advice) -> Text {
  deed = match advice.change {
    :order(watcher, target) => "Have {name_in(watcher)} watch {name_in(target)}"
    :swap(first, second) => "Swap {name_in(first)} and {name_in(second)}"
    :rig(rig) => "Use the {rig.label} rig"
  }

  "{deed}, for {seconds(advice.time)}."
}

pub view AdviceCard() {
  if advice_state.stage == :unasked and not playback.has_finished { return }

  // A pressed button leaves the focus here, and not on the next one, which may cost an answer.
  <section class="advice" aria-label="Advice" tabindex="-1">
    // This is drawn before he speaks, or a screen reader might not announce him.
    <div role="status">
      match advice_state.stage {
        :unasked => {}
        :stumped => <p>"No single change is faster. Try two at once."</p>
        :nudged(advice) => <p>{nudge(advice)}</p>
        :answered(advice) => <p>{answer(advice)}</p>
      }
    </div>
    match advice_state.stage {
      :unasked => {
        <button class="small" on.click={advice_state.ask()}>
          <Icon name={icons.megaphone}/>"Ask the coach"
        </button>
      }
      :stumped => {}
      :nudged(_) => <TellMe/>
      :answered(advice) => {
        <button class="small" on.click={regatta.take_advice(advice)}>"Make the change"</button>
      }
    }
  </section>
}

view TellMe() {
  (is_free, left) = (advice_state.is_free, advice_state.answers_left)

  <button class="small" disabled={not is_free and left == 0} on.click={advice_state.tell()}>
    if is_free { "Tell me" } else { "Tell me ({left} left)" }
  </button>
}
