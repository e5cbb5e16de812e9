import ./boat { seats }
import ./fixtures { coached, lineup_of }

// A plain model, which ranks every lineup that's one change away by its time and then the ties.
fn ranked(
  heat: Heat,
  lineup: Lineup,
  is_ticked: Bool,
) -> List<((Int, Int, Int, Int), Change, Lineup)> {
  var trials = List<((Int, Int, Int, Int), Change, Lineup)>()
  for one in seats.reversed() {
    for other in seats.reversed() {
      var ordered = copy lineup, swapped = copy lineup
      if ordered.watch(one, other) and ordered != lineup {
        trials.push(((heat.row(ordered).time, 0, one, other), :order(one, other), ordered))
      }

      if one < other {
        swapped.swap(one, other)
        if is_ticked { swapped.carry_orders(lineup) }
        trials.push(((heat.row(swapped).time, 1, one, other), :swap(one, other), swapped))
      }
    }
  }

  for rig in Rig.all.filter(it => it != lineup.rig) {
    var rigged = copy lineup
    rigged.set_rig(rig)
    trials.push(((heat.row(rigged).time, 2, Int(rig), 0), :rig(rig), rigged))
  }

  trials.sorted_by(it => it.0)
}

fn order_of(lineup: Lineup, rower: Int) -> Int? {
  seat = try lineup.rowers.find_where(it => it == rower)
  lineup.rowers[try lineup.watched[seat]]
}

// Returns the lineup that he advises.
fn check_against_model(heat: Heat, lineup: Lineup, is_ticked: Bool) -> Lineup? {
  trials = ranked(heat, lineup, is_ticked)
  expect trials.size == 21 + 28 + 3
  (rank, change, improved) = trials[0]
  hundredths = heat.row(lineup).time / 10 - rank.0 / 10
  advice = advise(heat, lineup, is_ticked)
  if hundredths < 1 {
    expect advice is none
  } else {
    is_carried = is_ticked and change is :swap(_, _)
    given_new_orders =
      improved.rowers.filter(it => is_carried and order_of(improved, it) != order_of(lineup, it))
    revision = Revision { lineup: improved, given_new_orders }
    expect advice == Advice { change, improved: revision, time: rank.0, saving: 10 * hundredths }
  }

  advice?.improved.lineup
}

test "the coach picks what a plain ranking of every single change does" (
  heat: Heat,
  rig: Rig,
  orders: List<(Seat, Seat)>,
) {
  set_time_limit(120s)
  for is_ticked in [false, true] {
    _ = check_against_model(heat, coached(rig, orders), is_ticked)
  }
}

// Savings get small and ties get likely toward the end, which generated lineups seldom reach.
test "the coach agrees with a plain ranking all the way down, until no change helps" {
  set_time_limit(120s)
  (heat, is_ticked) = (Heat.all[each(0..6)], each(false, true))
  var lineup = Lineup()
  while check_against_model(heat, lineup, is_ticked) is some(improved) { lineup = improved }
}

test "the best change can be a rig, a swap or an order" {
  (heat, change, time, saving) = each(
    (Heat.caterpillar, Change.rig(:battleship), 5706, 8900),
    (Heat.hares, Change.swap(0, 2), 5851, 20_940),
    (Heat.daydreamer, Change.order(4, 2), 5573, 12_320),
  )
  advice = advise(heat, Lineup(), false) else panic("a starting lineup can be bettered")
  expect (advice.change, advice.time / 10, advice.saving) == (change, time, saving)
}

test "an order wins a tie with a swap" {
  lineup = lineup_of(:italian, [4, 6, 1, 0, 7, 2, 5, 3], [0, 0, 2, 2, 3, 1, 6])
  expect Heat.hares.row(after(lineup, :swap(0, 1), false).lineup).time == 49_443
  advice = advise(:hares, lineup, false) else panic("there's 0.23 s in it")
  expect (advice.change, advice.time, advice.saving) == (:order(5, 0), 49_443, 230)
}

test "a saving that the page wouldn't show isn't offered" {
  lineup = lineup_of(:standard, [0, 6, 4, 1, 7, 3, 2, 5], [0, 0, 1, 2, 1, 4, 5])
  expect Heat.daydreamer.row(lineup).time == 49_075
  expect Heat.daydreamer.row(after(lineup, :swap(1, 6), false).lineup).time == 49_073
  expect advise(:daydreamer, lineup, false) is none
}
