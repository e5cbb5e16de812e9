// The heat that's open, and the player's lineup for it.
import ./rules/heats { Heat }
import ./rules/lineup { Lineup }
import ./rules/rower { seat_crew }

pub var heat = Heat.caterpillar
pub var lineup = Lineup()
pub live crew = seat_crew(@heat.crew(), @lineup)
