// The heat that's open, and the player's lineup for it.
import ./rules/boat { Rig, Seat }
import ./rules/heats { Heat }
import ./rules/lineup { Lineup }
import ./rules/rower { seat_crew }

pub var heat = Heat.caterpillar
pub var lineup = Lineup()
pub live crew = seat_crew(@heat.crew(), @lineup)

pub fn watch(watcher: Seat, target: Seat) -> ignorable Bool { @lineup.watch(watcher, target) }
pub fn swap(first: Seat, second: Seat) { @lineup.swap(first, second) }
pub fn move(from: Seat, to: Seat) { @lineup.move(from, to) }
pub fn set_rig(rig: Rig) { @lineup.set_rig(rig) }
