// The coach's search for the one change that would help a lineup most.
import ./boat { Rig, Seat, seat_count }
import ./heats { Heat }
import ./lineup { Lineup }

// A swap's first seat is the one nearer Stroke.
pub type Change = order(watcher: Seat, target: Seat) | swap(first: Seat, second: Seat) | rig(Rig)

// `improved` is the lineup after the change, and `time` is how long its race takes. No other file
// can build or change one, so the advice that the page shows came from `advise`.
pub type Advice {
  pub readonly change: Change,
  pub readonly improved: Lineup,
  pub readonly time: Int,
  pub readonly saving: Int,
}

// Returns none if no single change saves 0.01 s.
pub fn advise(heat: Heat, lineup: Lineup) -> Advice? {
  raced = heat.row(lineup).time
  var best: Advice? = none
  for change in changes() {
    improved = after(lineup, change)
    time = heat.row(improved).time
    saving = as_shown(raced) - as_shown(time)
    if saving > 0 and time < (best?.time else raced) {
      best = Advice { change, improved, time, saving }
    }
  }

  best
}

// The page shows a time in hundredths of a second, rounded down.
fn as_shown(time: Int) -> Int { time / 10 * 10 }

// The earlier change wins a tie. The orders and the rig that a lineup already has are among these,
// but they save nothing.
fn changes() -> List<Change> {
  var all = List<Change>()
  for watcher in 0..seat_count {
    for target in 0..watcher { all.push(:order(watcher, target)) }
  }

  for first in 0..seat_count {
    for second in first + 1..seat_count { all.push(:swap(first, second)) }
  }

  for rig in Rig.all { all.push(:rig(rig)) }
  all
}

fn after(take lineup: Lineup, change: Change) -> Lineup {
  match change {
    :order(watcher, target) => _ = lineup.watch(watcher, target)
    :swap(first, second) => lineup.swap(first, second)
    :rig(rig) => lineup.set_rig(rig)
  }

  lineup
}
