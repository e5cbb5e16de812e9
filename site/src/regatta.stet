// The heat that's open, and the player's lineup for it.
import ./playback
import ./rules/boat { Rig, Seat }
import ./rules/heats { Heat }
import ./rules/lineup { Lineup }
import ./rules/rower { seat_crew }

pub var heat = Heat.caterpillar
pub var lineup = Lineup()
pub live crew = seat_crew(@heat.crew(), @lineup)

pub fn start_race() { playback.start(@heat.row(@lineup)) }

pub fn watch(watcher: Seat, target: Seat) { revise(it => _ = it.watch(watcher, target)) }
pub fn swap(first: Seat, second: Seat) { revise(it => it.swap(first, second)) }
pub fn move(from: Seat, to: Seat) { revise(it => it.move(from, to)) }
pub fn set_rig(rig: Rig) { revise(it => it.set_rig(rig)) }

// A race is never shown beside a lineup that didn't row it.
fn revise(change: fn(edit Lineup)) {
  var revised = copy @lineup
  change(edit revised)
  if revised == @lineup { return }
  @lineup = revised
  playback.stop()
}
