import widgets/toasts
import widgets/tooltips

import ./course { Course }
import ./crew_list { CrewList }
import ./dock { Dock }
import ./playback
import ./regatta
import ./transport { Transport }

view Page() {
  <main>
    <header class="masthead"><h1>"Who Watches " <em>"Whom"</em></h1></header>
    <section class="panel">
      <button class="primary" on.click={regatta.start_race()}>"Start the race"</button>
    </section>
    if playback.shown is some(race) { <Course race={race}/> } else { <Dock/> }
    <CrewList/>
    if playback.shown is some(race) {
      <div class="panel toolbar"><Transport finish={race.time}/></div>
    }
    <toasts.ToastList/>
    <tooltips.Tooltips/>
  </main>
}
