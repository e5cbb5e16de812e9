// The lineups that the coach has spent an answer on.
import json { Json }

import ./heats { Heat }
import ./lineup { Lineup }

const answers_a_heat = 3

pub type Answers { spent: Map<Heat, List<Lineup>> = Map() }
  claim every _, lineups in @spent { lineups.size <= 3 }

pub Answers is Json

pub fn Answers.new() -> Answers { Answers {} }

fn Answers.spent_in(self, heat: Heat) -> List<Lineup> { @spent.get(heat) else [] }

pub fn Answers.has(self, heat: Heat, lineup: Lineup) -> Bool { @spent_in(heat).has(lineup) }

pub fn Answers.left(self, heat: Heat) -> Int { answers_a_heat - @spent_in(heat).size }

// Returns whether he may answer this lineup.
pub fn Answers.spend(edit self, heat: Heat, lineup: Lineup) -> Bool {
  if @has(heat, lineup) { return true }
  if @left(heat) == 0 { return false }
  @spent[heat] = @spent_in(heat) + [lineup]
  true
}
