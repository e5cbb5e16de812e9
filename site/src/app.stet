import widgets/tooltips

import ./crew_list { CrewList }
import ./river_view { River }

view Page() {
  <main>
    <header class="masthead"><h1>"Who Watches " <em>"Whom"</em></h1></header>
    <River/>
    <CrewList/>
    <tooltips.Tooltips/>
  </main>
}
