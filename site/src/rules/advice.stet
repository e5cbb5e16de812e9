// The coach's search for the one change that would help a lineup most.
import ./boat { Rig, Seat, seat_count }
import ./heats { Heat }
import ./lineup { Lineup, Revision, watches }

// A swap's first seat is the one nearer Stroke.
pub type Change = order(watcher: Seat, target: Seat) | swap(first: Seat, second: Seat) | rig(Rig)

// `improved` is what the change makes of the lineup, and `time` is how long that takes to row. No
// other file can build or change one, so the advice that the page shows came from `advise`.
pub type Advice {
  pub readonly change: Change,
  pub readonly improved: Revision,
  pub readonly time: Int,
  pub readonly saving: Int,
}

// Returns none if no single change saves 0.01 s. `orders_follow` is the box, as it stands.
pub fn advise(heat: Heat, lineup: Lineup, orders_follow: Bool) -> Advice? {
  spec before = heat.row(lineup).time

  // The player could make his change, and it rows just the time that he gives.
  claim if result is some(advice) {
    is_allowed(advice.change)
      and advice.improved == after(lineup, advice.change, orders_follow)
      and advice.time == heat.row(advice.improved.lineup).time
      and advice.saving == (before / 10 - advice.time / 10) * 10
  }

  // He never sends the player to a lineup that's no faster.
  claim if result is some(advice) { advice.time < before and advice.saving >= 10 }

  // No other single change beats his, or should have won a tie. If he has none, none saves 0.01 s.
  claim every other: Change {
    if is_allowed(other) {
      is_no_better(other, heat.row(after(lineup, other, orders_follow).lineup).time, result, before)
    }
  }

  raced = heat.row(lineup).time
  var best: Advice? = none
  all = changes()
  for at, change in all {
    invariant if best is some(advice) {
      all[..at].has(advice.change) and as_shown(advice.time) < as_shown(raced)
    }

    invariant every other in all[..at] {
      is_no_better(other, heat.row(after(lineup, other, orders_follow).lineup).time, best, before)
    }

    improved = after(lineup, change, orders_follow)
    time = heat.row(improved.lineup).time
    saving = as_shown(raced) - as_shown(time)
    if saving > 0 and time < (best?.time else raced) {
      best = Advice { change, improved, time, saving }
    }
  }

  best
}

spec fn is_allowed(change: Change) -> Bool {
  match change {
    :order(watcher, target) => target < watcher
    :swap(first, second) => first < second
    :rig(_) => true
  }
}

// The lower rank wins a tie.
spec fn rank(change: Change) -> Int {
  match change {
    :order(watcher, target) => 10 * watcher + target
    :swap(first, second) => 100 + 10 * first + second
    :rig(rig) => 200 + Int(rig)
  }
}

spec fn is_no_better(other: Change, time: Int, chosen: Advice?, before: Int) -> Bool {
  advice = chosen else return time / 10 >= before / 10
  time > advice.time or (time == advice.time and rank(other) >= rank(advice.change))
}

// The page shows a time in hundredths of a second, rounded down.
fn as_shown(time: Int) -> Int { time / 10 * 10 }

// The earlier change wins a tie. The orders and the rig that a lineup already has are among these,
// but they save nothing.
fn changes() -> List<Change> {
  claim every change: Change { result.has(change) == is_allowed(change) }
  claim every i in 0..result.size {
    every j in 0..i { rank(result[j]) < rank(result[i]) }
  }

  var all = List<Change>()
  for watcher in 0..seat_count {
    for target in 0..watcher { all.push(:order(watcher, target)) }
  }

  for first in 0..seat_count {
    for second in first + 1..seat_count { all.push(:swap(first, second)) }
  }

  for rig in Rig.all { all.push(:rig(rig)) }
  all
}

fn after(take lineup: Lineup, change: Change, orders_follow: Bool) -> Revision {
  spec changed = result.lineup

  // A swap that's made while orders follow rowers keeps each one whose crewmate is still in front.
  spec carries = orders_follow and change is :swap(_, _)
  claim every seat in 1..seat_count {
    every ahead in 0..seat {
      if carries and watches(old lineup, changed.rowers[seat], changed.rowers[ahead]) {
        changed.watched[seat] == ahead
      }
    }
  }

  // Apart from that, it makes the change and no other, so lines of sight stay with the seats.
  claim changed.rig == if change is :rig(rig) { rig } else { old lineup.rig }
  claim every seat in 0..seat_count {
    is_carried = carries
      and changed.watched[seat] is some(seen)
      and watches(old lineup, changed.rowers[seat], changed.rowers[seen])
    is_carried
      or changed.watched[seat] == match change {
        :order(watcher, target) if seat == watcher and target < watcher => target
        else => old lineup.watched[seat]
      }
  }

  claim every seat in 0..seat_count {
    changed.rowers[seat] == match change {
      :swap(first, second) if seat == first => old lineup.rowers[second]
      :swap(first, second) if seat == second => old lineup.rowers[first]
      else => old lineup.rowers[seat]
    }
  }

  match change {
    :order(watcher, target) => _ = lineup.watch(watcher, target)
    :swap(first, second) => return lineup.reseated(:swap(first, second), orders_follow)
    :rig(rig) => lineup.set_rig(rig)
  }

  Revision { lineup }
}
