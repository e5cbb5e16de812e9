import widgets/dialog
import widgets/shortcuts

import ./commands

pub view Help(on.close) {
  <dialog.Dialog aria-label="How to play" class="help" on.close={on.close()}>
    <h2 tabindex="-1" autofocus>"How to play"</h2>
    <p>
      "The " <b>"catch"</b> " is the moment that a blade enters the water, and a boat is fast when "
      "all eight catches come as one. Seat your crew, tell each of them whom to watch, and race. "
      "The same lineup always rows the same race."
    </p>
    <ul>
      <li>
        <b>"Rowers face the stern."</b> " They can only watch someone in front of them. Stroke has "
        "no oar to watch, and sets the beat. Everyone also feels the boat."
      </li>
      <li>
        <b>"Lines of sight stay with the seats,"</b>
        " unless you tick “Orders follow rowers”. Then everyone goes on watching the same crewmate "
        "when seats change. Anyone who can't takes their seat's line of sight."
      </li>
      <li>
        <b>"Delays add up."</b>
        " Each link in a chain adds that rower's reaction. A distant oar is "
        "seen later still, and so is one across the boat."
      </li>
      <li>
        <b>"Errors ripple."</b> " A late catch is copied one stroke later, and a rower who's right "
        "behind it overreacts."
      </li>
      <li>
        <b>"Pace tugs."</b>
        " A rower whose natural pace is quicker than Stroke's creeps early, and "
        "a slower one drags."
      </li>
      <li>
        <b>"Uneven pulls rock and turn the boat."</b>
        " The rig decides which four oars are on each side."
      </li>
      <li>
        <b>"Neighboring oars on one side clash"</b>
        " when they're over 130 ms out and two seats apart, or over "
        "100 ms out in adjacent seats. After a race, pick a clash on the chart to trace it."
      </li>
      <li>
        <b>"Stuck? Ask the coach"</b>
        " after any race, and he'll nudge you toward the fastest single change. Nudges are free, but "
        "“Tell me” gives only three answers in each heat. A lineup that he has already answered is "
        "free, and so is every lineup once you've won that heat's gold."
      </li>
    </ul>
    <shortcuts.Sheet commands={commands.all} class="wide-only"/>
    <footer><button class="primary" on.click={on.close()}>"Got it"</button></footer>
  </dialog.Dialog>
}
