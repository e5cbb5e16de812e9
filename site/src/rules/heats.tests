import ./fixtures { lineup_of }
import ./boat

// These were found by a search, and give away the puzzles.
fn solution(heat: Heat) -> Lineup {
  match heat {
    :caterpillar => lineup_of(:standard, [2, 1, 4, 7, 0, 6, 3, 5], [0, 0, 0, 0, 3, 4, 5])
    :daydreamer => lineup_of(:italian, [2, 4, 0, 5, 3, 6, 7, 1], [0, 0, 0, 3, 3, 4, 4])
    :lopsided => lineup_of(:standard, [3, 2, 4, 6, 5, 1, 0, 7], [0, 0, 0, 0, 3, 4, 5])
    :hares => lineup_of(:german, [2, 6, 1, 4, 5, 3, 0, 7], [0, 0, 0, 1, 2, 1, 2])
    :wash => lineup_of(:standard, [4, 5, 7, 2, 6, 1, 0, 3], [0, 0, 0, 0, 1, 0, 1])
    :final => lineup_of(:german, [3, 1, 2, 5, 7, 0, 6, 4], [0, 0, 0, 1, 3, 1, 5])
  }
}

test "every heat can be won without a clash" {
  heat = Heat.all[each(0..6)]
  rowed = heat.row(solution(heat))
  expect heat.medal(rowed.time) == :gold
  expect rowed.incidents() == []
}

test "no heat is won by a lineup that ignores who the rowers are" {
  heat = Heat.all[each(0..6)]
  rig = boat.Rig.all[each(0..4)]
  watched: List<boat.Seat> =
    each([0, 1, 2, 3, 4, 5, 6], [0, 0, 0, 0, 0, 0, 0], [0, 0, 1, 2, 3, 4, 5])
  expect heat.medal(heat.row(lineup_of(rig, Lineup().rowers, watched)).time) != :gold
}

test "every crew clashes and comes last until it's coached" {
  heat = Heat.all[each(0..6)]
  rowed = heat.row(Lineup())
  expect heat.medal(rowed.time) is none and not rowed.incidents().is_empty()
}

test "a medal takes a time under the rival's" {
  expect [49_699, 49_700, 50_300, 51_999, 52_000].map(time => Heat.caterpillar.medal(time))
    == [:gold, :silver, :bronze, :bronze, none]
}

expect Heat.caterpillar.next() == :daydreamer and Heat.final.next() is none
