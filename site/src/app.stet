import widgets/toasts
import widgets/tooltips

import ./coach { Coach }
import ./course { Course }
import ./crew_list { CrewList }
import ./dock { Dock }
import ./forecast { Forecast }
import ./playback
import ./replay { Replay }

view Page() {
  <main>
    <header class="masthead"><h1>"Who Watches " <em>"Whom"</em></h1></header>
    <Coach/>
    if playback.shown is some(race) { <Course race={race}/> } else { <Dock/> }
    <CrewList/>
    if playback.shown is some(race) { <Replay race={race}/> } else { <Forecast/> }
    <toasts.ToastList/>
    <tooltips.Tooltips/>
  </main>
}
