import widgets/toasts
import widgets/tooltips

import ./crew_list { CrewList }
import ./dock { Dock }

view Page() {
  <main>
    <header class="masthead"><h1>"Who Watches " <em>"Whom"</em></h1></header>
    <Dock/>
    <CrewList/>
    <toasts.ToastList/>
    <tooltips.Tooltips/>
  </main>
}
