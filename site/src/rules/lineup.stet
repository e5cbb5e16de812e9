// All that the player decides: who sits where, who watches whom, and how the boat is rigged.
import json { Json }

import ./boat { Rig, Seat, can_see, seat_count, stroke_seat }

// A rower's position in the list of their crew.
pub type RowerId = Int where 0 <= it < seat_count

// Both lists go by seat, so a line of sight stays with its seat when rowers change places.
pub type Lineup {
  pub readonly rowers: List<RowerId>,
  pub readonly watched: List<Seat?>,
  pub readonly rig: Rig,
}
  // Each seat holds one rower, and each rower has exactly one seat.
  claim @rowers.size == seat_count
  claim every rower in 0..seat_count { @rowers.count(seated => seated == rower) == 1 }
  // Stroke has no oar to look at. Everyone else watches one crewmate, who is in front of them.
  claim @watched.size == seat_count and @watched[stroke_seat] is none
  claim every seat in 1..seat_count { @watched[seat] is some(target) and target < seat }

// A saved lineup is tested against those claims when it's read.
pub Lineup is Json

// The crew sits in the order that it's listed, and each rower watches the back in front.
pub fn Lineup.new() -> Lineup {
  Lineup { rowers: [0, 1, 2, 3, 4, 5, 6, 7], watched: [none, 0, 1, 2, 3, 4, 5, 6], rig: :standard }
}

// Returns false if the watcher can't see the target.
pub fn Lineup.watch(edit self, watcher: Seat, target: Seat) -> Bool {
  claim result == (target < watcher)
  claim if result { @watched[watcher] == target } else { identical(self, old self) }
  claim every seat in 0..seat_count { seat == watcher or @watched[seat] == old @watched[seat] }
  claim @rowers == old @rowers and @rig == old @rig

  if not can_see(watcher, target) { return false }
  @watched[watcher] = target
  true
}

pub fn Lineup.swap(edit self, first: Seat, second: Seat) {
  claim @rowers[first] == old @rowers[second] and @rowers[second] == old @rowers[first]
  claim every seat in 0..seat_count {
    seat == first or seat == second or @rowers[seat] == old @rowers[seat]
  }

  claim @watched == old @watched and @rig == old @rig

  @rowers.swap(first, second)
}

// Moves one rower, and those in between shuffle along by a seat.
pub fn Lineup.move(edit self, from: Seat, to: Seat) {
  claim @rowers[to] == old @rowers[from]
  claim @watched == old @watched and @rig == old @rig

  for seat in from..to {
    invariant @rowers[seat] == old @rowers[from]

    @swap(seat, seat + 1)
  }

  for seat in reverse to..from {
    invariant @rowers[max(seat, to)] == old @rowers[from]

    @swap(seat, seat + 1)
  }
}

pub type SeatChange = swap(first: Seat, second: Seat) | move(from: Seat, to: Seat)

// A lineup after a change. `given_new_orders` has the rowers whose orders were meant to follow them
// and couldn't, from the stern to the bow.
pub data Revision { lineup: Lineup, given_new_orders: List<RowerId> = [] }

// The player's changes of seats and the coach's trials both come here, so his times hold for both.
pub fn Lineup.reseated(self, change: SeatChange, orders_follow: Bool) -> Revision {
  spec changed = result.lineup
  claim changed.rig == @rig
  claim match change {
    :swap(first, second) =>
      changed.rowers[first] == @rowers[second] and changed.rowers[second] == @rowers[first]
    :move(from, to) => changed.rowers[to] == @rowers[from]
  }

  // While orders follow rowers, each one whose crewmate is still in front is kept.
  claim every seat in 1..seat_count {
    every ahead in 0..seat {
      if orders_follow and watches(self, changed.rowers[seat], changed.rowers[ahead]) {
        changed.watched[seat] == ahead
      }
    }
  }

  // Every other line of sight stays with its seat.
  claim every seat in 0..seat_count {
    changed.watched[seat] == @watched[seat]
      or (orders_follow
        and changed.watched[seat] is some(seen)
        and watches(self, changed.rowers[seat], changed.rowers[seen]))
  }

  var lineup = copy self
  match change {
    :swap(first, second) => lineup.swap(first, second)
    :move(from, to) => lineup.move(from, to)
  }

  if not orders_follow { return Revision { lineup } }
  lineup.carry_orders(self)
  given_new_orders = lineup.rowers.filter(rower => lineup.crewmate_of(rower) != @crewmate_of(rower))
  Revision { lineup, given_new_orders }
}

// After a change of seats, gives each rower the crewmate whom they watched `before` it. Whoever
// can't see that crewmate now, or had none, is left with their seat's line of sight.
pub fn Lineup.carry_orders(edit self, before: Lineup) {
  claim @rowers == old @rowers and @rig == old @rig

  // Every order that can still be obeyed is kept.
  claim every seat in 1..seat_count {
    every ahead in 0..seat {
      if watches(before, @rowers[seat], @rowers[ahead]) { @watched[seat] == ahead }
    }
  }

  // Nobody is given a crewmate whom neither they nor their seat had.
  claim every seat in 1..seat_count {
    @watched[seat] == old @watched[seat]
      or (@watched[seat] is some(target) and watches(before, @rowers[seat], @rowers[target]))
  }

  for watcher in 1..seat_count {
    crewmate = before.crewmate_of(@rowers[watcher]) else continue
    _ = @watch(watcher, @seat_of(crewmate))
  }
}

pub spec fn watches(lineup: Lineup, watcher: RowerId, crewmate: RowerId) -> Bool {
  any seat in 0..seat_count {
    lineup.rowers[seat] == watcher
      and lineup.watched[seat] is some(target)
      and lineup.rowers[target] == crewmate
  }
}

// The crewmate whom a rower watches, which is none for Stroke.
fn Lineup.crewmate_of(self, rower: RowerId) -> RowerId? {
  claim every crewmate: RowerId { (result == crewmate) == watches(self, rower, crewmate) }

  @rowers[try @watched[@seat_of(rower)]]
}

pub fn Lineup.seat_of(self, rower: RowerId) -> Seat {
  claim every seat in 0..seat_count { (@rowers[seat] == rower) == (seat == result) }

  found = @rowers.find(rower) else panic("every rower has a seat")

  // With someone else in that seat, the rower would be in none, so they don't have a second.
  proof count_with(@rowers, found, (rower + 1) % seat_count, seated => seated == rower)
  proof count_range(
    @rowers.with_item_at(found, (rower + 1) % seat_count),
    seated => seated == rower,
  )
  found
}

pub fn Lineup.set_rig(edit self, rig: Rig) {
  claim @rig == rig and @rowers == old @rowers and @watched == old @watched

  @rig = rig
}
