// What the browser keeps between visits.
import json { Json }

import ./heats { Heat }
import ./lineup { Lineup }

// No time is saved, since a lineup always rows the same race.
pub data Logbook {
  open_heat: Heat = :caterpillar,
  latest: Map<Heat, Lineup> = Map(),
  fastest: Map<Heat, Lineup> = Map(),
}

pub Logbook is Json

pub fn Logbook.lineup_for(self, heat: Heat) -> Lineup { @latest.get(heat) else Lineup() }

pub fn Logbook.best_time(self, heat: Heat) -> Int? { heat.row(try @fastest.get(heat)).time }

pub fn Logbook.record_finish(edit self, heat: Heat, lineup: Lineup) {
  // A finish is kept just when it's the heat's first or its fastest, and nothing else is touched.
  spec is_best = if old @fastest.get(heat) is some(best) {
    heat.row(lineup).time < heat.row(best).time
  }

  claim if is_best { @fastest.get(heat) == lineup } else { identical(self, old self) }
  claim every other: Heat {
    other == heat or @fastest.get(other) == old @fastest.get(other)
  }

  claim @latest == old @latest and @open_heat == old @open_heat

  if @best_time(heat) is some(best) and best <= heat.row(lineup).time { return }
  @fastest[heat] = lineup
}
