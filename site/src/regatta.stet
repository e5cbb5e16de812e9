// The heat that's open, the player's lineup for it, and their results so far.
import storage
import extra/undo

import ./playback
import ./rules/boat { Rig, Seat }
import ./rules/heats { Heat }
import ./rules/lineup { Lineup }
import ./rules/logbook { Logbook }
import ./rules/rower { seat_crew }

live saved = storage.slot("logbook", Logbook {})

// These two are this tab's own, so that another tab can't change a crew in the middle of a race.
pub var heat: Heat = @saved.value.open_heat
pub var lineup: Lineup = @saved.value.lineup_for(@heat)
var history = undo.History<Lineup>.new()

pub live crew = seat_crew(@heat.crew(), @lineup)
pub live can_undo = @history.can_undo()
pub live best_times = Map.of(Heat.all, it => (it, @saved.value.best_time(it)))

pub fn open(chosen: Heat) {
  if chosen == @heat { return }
  playback.stop()
  @history.clear()
  @heat = chosen
  @lineup = @saved.value.lineup_for(chosen)
  @saved.change(it => it.open_heat = chosen)
}

pub fn start_race() { playback.start(@heat.row(@lineup)) }

task record_finish {
  run while playback.has_finished

  (rowed, seating) = (@heat, @lineup)
  @saved.change(it => it.record_finish(rowed, seating))
}

pub fn watch(watcher: Seat, target: Seat) { revise(it => _ = it.watch(watcher, target)) }
pub fn swap(first: Seat, second: Seat) { revise(it => it.swap(first, second)) }
pub fn move(from: Seat, to: Seat) { revise(it => it.move(from, to)) }
pub fn set_rig(rig: Rig) { revise(it => it.set_rig(rig)) }
pub fn reset() { revise(it => it = Lineup()) }

pub fn restore_fastest() {
  fastest = @saved.value.fastest.get(@heat) else return
  revise(it => it = fastest)
}

pub fn take_back() {
  if @history.undo(edit @lineup) { after_change() }
}

fn revise(change: fn(edit Lineup)) {
  var revised = copy @lineup
  change(edit revised)
  if revised == @lineup { return }
  @history.record(replace(edit @lineup, revised))
  after_change()
}

fn after_change() {
  // A race is never shown beside a lineup that didn't row it.
  playback.stop()
  (current, seating) = (@heat, @lineup)
  @saved.change(it => it.latest[current] = seating)
}
