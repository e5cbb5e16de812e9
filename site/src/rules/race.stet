// A whole race, rowed in advance. The page only plays it back, so a replay can't differ from it.
import random

import ./boat { Rig, Seat, seat_count }
import ./hull { Hull }
import ./lineup { Lineup }
import ./rower { Crew, Seated, seat_crew }
import ./stroke { Clash, Stroke }
import ./timing { Catch, Motion, Miss, next_catch }

pub const course_meters = 250
pub const first_catch = 600

const course = course_meters * 1000

// A rower whose mind has wandered catches this many milliseconds late.
const daydream = 160
const largest_wobble = 12

// Wash that rolls the boat on one stroke, by tenths of a degree.
pub data Wave { stroke: Int, roll: Int }

// `time` is when the bow crossed the line.
pub data Race { crew: List<Seated>, rig: Rig, strokes: List<Stroke>, time: Int }

pub fn row(rowers: Crew, lineup: Lineup, waves: [Wave]) -> Race {
  claim result.crew == seat_crew(rowers, lineup) and result.rig == lineup.rig
  claim is_rowed(result)

  // No race stalls a rower, stops the boat, rolls it past 9° or takes it over 1.5 m off course.
  claim every number in 1..result.strokes.size {
    comes_after(result.strokes[number - 1].catches, result.strokes[number].catches)
  }

  claim every stroke in result.strokes {
    stroke.hull.speed >= 1000
      and -90 <= stroke.hull.roll <= 90
      and -1500 <= stroke.hull.drift <= 1500
  }

  // The time is when the last stroke's speed carries the bow to 250 m, to the millisecond below.
  spec last = result.strokes[result.strokes.size - 1]
  spec run_in = result.time - last.surge()
  claim last.distance < 250_000
  claim run_in * last.hull.speed
    <= (250_000 - last.distance) * 1000
    < (run_in + 1) * last.hull.speed

  // Every stroke gains ground, so no lineup leaves the page rowing forever.
  claim terminates

  crew = seat_crew(rowers, lineup)
  var strokes = List<Stroke>(), before = Hull {}
  var stroke = Stroke { catches: List.filled(seat_count, Catch { due: first_catch }) }
  loop {
    invariant stroke.distance < course
    decreases course - stroke.distance

    wave = waves.first_where(it => it.stroke == strokes.size)?.roll else 0
    stroke.hull = before.after(stroke.pulls(crew, lineup.rig), wave)
    before = stroke.hull
    strokes.push(stroke)

    next = next_stroke(stroke, crew, strokes.size)
    if next.distance >= course {
      time = stroke.surge() + (course - stroke.distance) * 1000 / stroke.hull.speed
      return Race { crew, rig: lineup.rig, strokes, time }
    }

    stroke = next
  }
}

fn next_stroke(last: Stroke, crew: [Seated], number: Int) -> Stroke {
  proved require fills_the_seats(crew) and last.catches.size == seat_count
  proved require last.hull.speed >= 1000
  claim is_timed_from(last, result.catches, crew, number)
  claim comes_after(last.catches, result.catches)
  claim result.distance > last.distance

  motion = Motion { surge: last.surge(), roll: last.hull.roll }
  var next = Stroke {
    catches: crew.map(seated => next_catch(seated, last.catches, motion, slip(seated, number))),
  }

  prove every seat in 0..seat_count { crew[seat].seat == seat }
  next.distance = last.distance + last.hull.speed * (next.surge() - motion.surge) / 1000
  next
}

// A rower makes the same slips in every race and every seat, so only the lineup changes a result.
fn slip(seated: Seated, number: Int) -> Miss {
  claim if seated.rower.daydreams.has(number) { result == 160 } else { -12 <= result <= 12 }

  if seated.rower.daydreams.has(number) { return daydream }
  var rng = random.new(number * seat_count + seated.id)
  rng.below(2 * largest_wobble + 1) - largest_wobble
}

// The crew starts together, and each later catch is timed from the stroke before it.
pub spec fn is_rowed(race: Race) -> Bool {
  fills_the_seats(race.crew)
    and race.strokes.size >= 1
    and (every stroke in race.strokes { stroke.catches.size == seat_count })
    and (every caught in race.strokes[0].catches { caught == Catch { due: first_catch } })
    and every number in 1..race.strokes.size {
      is_timed_from(race.strokes[number - 1], race.strokes[number].catches, race.crew, number)
    }
}

spec fn fills_the_seats(crew: [Seated]) -> Bool {
  crew.size == seat_count and every seat, seated in crew { seated.seat == seat }
}

spec fn is_timed_from(last: Stroke, catches: [Catch], crew: [Seated], number: Int) -> Bool {
  motion = Motion { surge: last.surge(), roll: last.hull.roll }
  catches.size == crew.size and every seat, seated in crew {
    next_catch(seated, last.catches, motion, slip(seated, number)) returns _
      and catches[seat] == next_catch(seated, last.catches, motion, slip(seated, number))
  }
}

spec fn comes_after(last: [Catch], next: [Catch]) -> Bool {
  every seat in 0..min(last.size, next.size) { next[seat].time() > last[seat].time() }
}

// Whether a rower meant to catch at the same moment in two strokes, felt the same motion, and saw
// the watched oar go in at the same moment.
spec fn has_same_cues(seated: Seated, one: Stroke, other: Stroke) -> Bool {
  one.catches.get(seated.seat)?.due == other.catches.get(seated.seat)?.due
    and one.surge() == other.surge()
    and one.hull.roll == other.hull.roll
    and if seated.sight is some(sight) {
      one.catches.get(sight.target)?.time() == other.catches.get(sight.target)?.time()
    }
}

// A rower adjusts only to the chosen crewmate and the boat. Seat them alike in two races. Wherever
// their cues are the same, so is their next catch, whoever else is aboard and whatever those did.
pub proof fn only_cues_matter(one: Race, other: Race, seat: Seat, number: Int) {
  require is_rowed(one) and is_rowed(other) and one.crew[seat] == other.crew[seat]
  require 1 <= number < min(one.strokes.size, other.strokes.size)
  require has_same_cues(one.crew[seat], one.strokes[number - 1], other.strokes[number - 1])
  claim one.strokes[number].catches[seat] == other.strokes[number].catches[seat]

  spec seated = one.crew[seat]
  spec last = one.strokes[number - 1]
  spec other_last = other.strokes[number - 1]
  prove is_timed_from(last, one.strokes[number].catches, one.crew, number)
  prove is_timed_from(other_last, other.strokes[number].catches, other.crew, number)
  spec motion = Motion { surge: last.surge(), roll: last.hull.roll }
  timing.ignores_everyone_else(
    seated,
    last.catches,
    other_last.catches,
    motion,
    slip(seated, number),
  )
}

// A slip doesn't depend on the seat, the orders, the water or anyone else in the boat.
pub proof fn slips_are_a_rowers_own(
  one: Race,
  seat: Seat,
  other: Race,
  other_seat: Seat,
  number: Int,
) {
  require is_rowed(one) and is_rowed(other)
  require one.crew[seat].id == other.crew[other_seat].id
  require one.crew[seat].rower == other.crew[other_seat].rower
  require 0 <= number < min(one.strokes.size, other.strokes.size)
  claim one.strokes[number].catches[seat].slip == other.strokes[number].catches[other_seat].slip
}

pub data Incident { stroke: Int, clash: Clash }

pub spec fn Race.has_incident(self, incident: Incident) -> Bool {
  @strokes.get(incident.stroke) is some(stroke) and stroke.has_clash(@rig, incident.clash)
}

pub fn Race.incidents(self) -> List<Incident> {
  // Every clash is listed, just once and in the order of the strokes, and nothing else is.
  claim every incident: Incident {
    if @has_incident(incident) { result.has(incident) }
  }

  claim every incident in result { @has_incident(incident) }
  claim every i in 0..result.size {
    every j in 0..i {
      result[j] != result[i] and result[j].stroke <= result[i].stroke
    }
  }

  var found = List<Incident>()
  for number, stroke in @strokes {
    invariant every incident in found { incident.stroke < number }

    clashes = stroke.clashes(@rig)
    for at, clash in clashes {
      invariant every incident in found {
        incident.stroke < number
          or (incident.stroke == number and clashes[..at].has(incident.clash))
      }

      found.push(Incident { stroke: number, clash })
    }
  }

  found
}

pub fn Race.average_spread(self) -> Int { @strokes.sum(it => it.spread()) / @strokes.size }
pub fn Race.worst_roll(self) -> Int { @strokes.map(it => it.hull.roll.abs()).max() else 0 }
pub fn Race.worst_drift(self) -> Int { @strokes.map(it => it.hull.drift.abs()).max() else 0 }

// The latest stroke whose beat has come, or else the first.
pub fn Race.stroke_at(self, time: Int) -> Int {
  @strokes.find_last_where(it => it.beat() <= time) else 0
}
