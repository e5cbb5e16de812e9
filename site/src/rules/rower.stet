// A rower, and what they can make out from their seat. All times are in milliseconds.
import ./boat { Rig, Seat, Side, seat_count, seats }
import ./lineup { Lineup, RowerId }

pub type Pace = Int where 30 <= it <= 40
pub type Strength = Int where 1 <= it <= 10
pub type Delay = Int where 0 <= it <= 200
pub type Hold = Int where 0 <= it <= 200

pub data Rower {
  name: Text,
  // This is in strokes a minute.
  pace: Pace,
  strength: Strength,
  reaction: Delay,
  // The strokes on which their mind wanders, counted from 0.
  daydreams: List<Int> = [],
}

pub type Crew = List<Rower> where it.size == seat_count

// How long a stroke would take them if they rowed alone.
pub fn Rower.period(self) -> Int { 60_000 / @pace }

// A line of sight. `hold` is the percentage of a gap that the watcher makes up in one stroke, and
// `delay` is how much longer than their own reaction it takes to read the oar.
pub data Sight { target: Seat, hold: Hold, delay: Delay }

// An oar that's right under a rower's nose makes them overreact, so an error grows as it passes
// down a close chain. A distant one is glimpsed late, past the backs in between, and has less hold.
table hold_and_delay(distance: Int) -> (Hold, Delay) {
  1    => (120, 0)
  2    => (100, 0)
  3    => (85, 15)
  4    => (75, 45)
  5    => (65, 90)
  6    => (55, 135)
  else => (50, 180)
}

const delay_across_the_boat = 15
const hold_lost_across_the_boat = 15

pub fn sight(rig: Rig, watcher: Seat, target: Seat) -> Sight {
  // Every order counts for something, however poor the view.
  claim result.target == target and result.hold > 0

  (hold, delay) = hold_and_delay(watcher - target)
  var seen = Sight { target, hold, delay }
  if rig.side(watcher) != rig.side(target) {
    seen.hold -= hold_lost_across_the_boat
    seen.delay += delay_across_the_boat
  }

  seen
}

pub data Seated { seat: Seat, id: RowerId, rower: Rower, side: Side, sight: Sight? }

// The crew as the lineup has placed it, from the stern to the bow.
pub fn seat_crew(crew: Crew, lineup: Lineup) -> List<Seated> {
  claim result.size == seat_count
  claim every seat in 0..seat_count {
    result[seat].seat == seat
      and result[seat].id == lineup.rowers[seat]
      and result[seat].rower == crew[lineup.rowers[seat]]
      and result[seat].side == lineup.rig.side(seat)
      and result[seat].sight?.target == lineup.watched[seat]
  }

  // How well a rower sees depends on the two seats and the rig, and not on who sits in them.
  claim every seat in 0..seat_count {
    if result[seat].sight is some(seen) { seen == sight(lineup.rig, seat, seen.target) }
  }

  seats.map(seat => Seated {
    seat,
    id: lineup.rowers[seat],
    rower: crew[lineup.rowers[seat]],
    side: lineup.rig.side(seat),
    sight: lineup.watched[seat].map(target => sight(lineup.rig, seat, target)),
  })
}
