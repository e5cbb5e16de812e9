import widgets/shortcuts
import widgets/toasts
import widgets/tooltips

import ./coach_panel { CoachPanel }
import ./commands
import ./course { Course }
import ./crew_list { CrewList }
import ./dock { Dock }
import ./masthead { Masthead }
import ./playback
import ./replay { Replay }
import ./warm_up_panel { WarmUpPanel }

view Page() {
  var listener = shortcuts.Listener()

  <main
    on.keydown={
      if @listener.press(event, commands.all) is some(id) { commands.run(id, event.repeat) }
    }
  >
    <Masthead/>
    <CoachPanel/>
    if playback.shown is some(race) { <Course race={race}/> } else { <Dock/> }
    <CrewList/>
    if playback.shown is some(race) { <Replay race={race}/> } else { <WarmUpPanel/> }
    <toasts.ToastList/>
    <tooltips.Tooltips/>
  </main>
}
