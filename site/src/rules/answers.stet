// The lineups that the coach has spent an answer on.
import json { Json }

import ./heats { Heat }
import ./lineup { Lineup }

const answers_a_heat = 3

pub type Answers { spent: Map<Heat, List<Lineup>> = Map() }
  // No heat ever has over three. A saved record is tested against this when it's read.
  claim every _, lineups in @spent { lineups.size <= 3 }

pub Answers is Json

pub fn Answers.new() -> Answers { Answers {} }

fn Answers.spent_in(self, heat: Heat) -> List<Lineup> { @spent.get(heat) else [] }

pub fn Answers.has(self, heat: Heat, lineup: Lineup) -> Bool { @spent_in(heat).has(lineup) }

pub fn Answers.left(self, heat: Heat) -> Int { answers_a_heat - @spent_in(heat).size }

// Returns whether he may answer this lineup.
pub fn Answers.spend(edit self, heat: Heat, lineup: Lineup) -> Bool {
  // He's only kept from answering a new lineup, and only once three are spent in that heat.
  spec before = (old @spent).get(heat) else []
  claim result == (before.has(lineup) or before.size < 3)

  // A new lineup costs one answer, and nothing else costs any.
  claim if result and not before.has(lineup) {
    @spent.get(heat) == before + [lineup]
  } else {
    identical(self, old self)
  }

  claim every other: Heat { other == heat or @spent.get(other) == old @spent.get(other) }

  if @has(heat, lineup) { return true }
  if @left(heat) == 0 { return false }
  @spent[heat] = @spent_in(heat) + [lineup]
  true
}
