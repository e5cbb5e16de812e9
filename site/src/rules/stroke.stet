// One stroke by the whole crew: how far off each catch was, which oars met, and how hard they
// pulled.
import ./boat { Rig, Seat, seat_count, seats, stroke_seat }
import ./hull { Hull, Pull }
import ./rower { Seated }
import ./timing { Catch }

// `distance` is how far the boat had come at the surge, and `hull` is how the stroke left it.
pub data Stroke { catches: List<Catch>, distance: Int = 0, hull: Hull = Hull {} }

// Every catch is measured against the moment that Stroke meant to catch.
pub fn Stroke.beat(self) -> Int { @catches[stroke_seat].due }

pub fn Stroke.lateness(self, seat: Seat) -> Int {
  claim result == @catches[seat].due + @catches[seat].slip + @catches[seat].lurch - @catches[0].due

  @catches[seat].time() - @beat()
}

pub fn Stroke.surge(self) -> Int {
  // Every oar counts alike, so the surge can't be a way to watch a second crewmate.
  claim result == @catches.sum(it => it.due + it.slip + it.lurch) / 8

  @catches.sum(it => it.time()) / seat_count
}

// The time from the first blade in to the last.
pub fn Stroke.spread(self) -> Int {
  times = @catches.map(it => it.time()).sorted()
  times[seat_count - 1] - times[0]
}

pub data Clash { earlier: Seat, later: Seat, gap: Int }

// How far out of time two oars on one side can be without meeting.
table clearance(seats_apart: Int) -> Int? {
  1    => 100
  2    => 130
  else => none
}

// Two oars are neighbors if they're on one side, and no other oar of that side is between them.
spec fn are_neighbors(rig: Rig, one: Seat, other: Seat) -> Bool {
  rig.side(one) == rig.side(other) and every between: Seat {
    if min(one, other) < between < max(one, other) { rig.side(between) != rig.side(one) }
  }
}

// Neighbors clash when they're over 100 ms out in adjacent seats, or over 130 ms two seats apart.
pub spec fn Stroke.has_clash(self, rig: Rig, clash: Clash) -> Bool {
  earlier = @catches.get(clash.earlier) else return false
  later = @catches.get(clash.later) else return false
  apart = max(clash.later - clash.earlier, clash.earlier - clash.later)
  are_neighbors(rig, clash.earlier, clash.later)
    and clash.gap == later.time() - earlier.time()
    and ((apart == 1 and clash.gap > 100) or (apart == 2 and clash.gap > 130))
}

pub fn Stroke.clashes(self, rig: Rig) -> List<Clash> {
  // Every clash is found, just once, and nothing else is.
  claim every clash: Clash {
    if @has_clash(rig, clash) { result.has(clash) }
  }

  claim every clash in result { @has_clash(rig, clash) }
  claim every i in 0..result.size {
    every j in 0..i { result[j] != result[i] }
  }

  seats.filter_map(seat => @clash_ahead_of(seat, rig))
}

fn Stroke.clash_ahead_of(self, seat: Seat, rig: Rig) -> Clash? {
  // It finds just the clash, if there is one, between this seat and an oar in front of it.
  claim every clash: Clash {
    (result == clash) == (@has_clash(rig, clash) and max(clash.earlier, clash.later) == seat)
  }

  ahead = try rig.oar_ahead(seat)
  room = try clearance(seat - ahead)
  gap = @catches[seat].time() - @catches[ahead].time()
  if gap > room { return Clash { earlier: ahead, later: seat, gap } }
  if -gap > room { return Clash { earlier: seat, later: ahead, gap: -gap } }
  none
}

// A pull loses a percent for each 4 ms that it's away from the surge, and a clash halves it.
pub fn Stroke.pulls(self, crew: [Seated], rig: Rig) -> List<Pull> {
  surge = @surge()
  clashes = @clashes(rig)
  crew.map(seated => {
    seat = seated.seat
    lateness = @catches[seat].time() - surge
    var force = (seated.rower.strength + 7) * max(100 - lateness.abs() / 4, 30)
    if clashes.any(clash => clash.earlier == seat or clash.later == seat) { force /= 2 }
    Pull { seat, side: seated.side, force, lateness }
  })
}
