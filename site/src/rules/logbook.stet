// What the browser keeps between visits.
import json { Json }

import ./heats { Heat }
import ./lineup { Lineup }

// No time is saved, since a lineup always rows the same race.
pub data Logbook {
  open_heat: Heat = :caterpillar,
  latest: Map<Heat, Lineup> = Map(),
  fastest: Map<Heat, Lineup> = Map(),
}

pub Logbook is Json

pub fn Logbook.lineup_for(self, heat: Heat) -> Lineup { @latest.get(heat) else Lineup() }

pub fn Logbook.best_time(self, heat: Heat) -> Int? { heat.row(try @fastest.get(heat)).time }

pub fn Logbook.record_finish(edit self, heat: Heat, lineup: Lineup) {
  if @best_time(heat) is some(best) and best <= heat.row(lineup).time { return }
  @fastest[heat] = lineup
}
