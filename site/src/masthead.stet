import icons { Icon }

import ./draw/colors
import ./help { Help }
import ./regatta
import ./rules/heats { Heat }
import ./sound { SoundSwitch }

pub view Masthead() {
  var shows_help = false

  <header class="masthead">
    <h1>"Who Watches " <em>"Whom"</em></h1>
    <nav class="segmented" aria-label="Heats">
      for heat in Heat.all { <HeatButton heat={heat}/> }
    </nav>
    <SoundSwitch/>
    <button class="ghost" aria-label="How to play" on.click={@shows_help = true}>
      <Icon name={icons.circle_question_mark}/><span class="wide-only">"How to play"</span>
    </button>
  </header>
  if @shows_help { <Help on.close={@shows_help = false}/> }
}

view HeatButton(heat: Heat) {
  medal = regatta.medal_in(heat)

  <button
    aria-label={if medal is some(won) { "{heat.title}, {won.name}" } else { "{heat.title}" }}
    aria-pressed={regatta.heat == heat}
    data-tip={heat.title}
    on.click={regatta.open(heat)}
  >
    <span><span class="wide-only">"Heat "</span>"{Int(heat) + 1}"</span>
    if medal is some(won) {
      <Icon name={icons.medal} style.color={colors.of_medal(won)}/>
    }
  </button>
}
