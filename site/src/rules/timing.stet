// How a rower times the next catch, which is the moment that the blade enters the water. All times
// are whole milliseconds, so a race comes out the same in every browser.
import ./boat { seat_count }
import ./rower { Seated }

// The percentage of their gap from the boat's surge that a rower makes up in one stroke.
pub const feel = 12

// However far off they are, a rower can only stretch or hurry a stroke by so much.
const largest_correction = 300

const largest_miss = 280

// How far a catch can land from when it was meant, for one reason.
pub type Miss = Int where -largest_miss <= it <= largest_miss

// `due` is when the rower meant to catch. They miss that by a `slip` of their own, and by the
// `lurch` of a boat that isn't level.
pub data Catch { due: Int, slip: Miss = 0, lurch: Miss = 0 }

pub fn Catch.time(self) -> Int { @due + @slip + @lurch }

// What can be felt through the seat: when the boat surged, and how far it's down to starboard, in
// tenths of a degree.
pub data Motion { surge: Int, roll: Int }

// `previous` has the last catch of every seat.
pub fn next_catch(seated: Seated, previous: [Catch], motion: Motion, slip: Miss) -> Catch {
  // However wild the crew gets, nobody stalls or takes their strokes out of order.
  claim result.time() > previous[seated.seat].time()

  // They do respond to the watched oar and to the boat, and miss by just their slip and its roll.
  spec last_due = previous[seated.seat].due
  spec urge = pull_of_oar(seated, previous) + (motion.surge - last_due) * 12 / 100
  claim result.due == last_due + 60_000 / seated.rower.pace + max(-300, min(urge, 300))
  claim result.slip == slip
  claim if -280 <= motion.roll <= 280 {
    result.lurch == if seated.side == :port { motion.roll } else { -motion.roll }
  }

  due = previous[seated.seat].due
  var correction = (motion.surge - due) * feel / 100
  if seated.sight is some(sight) {
    seen_at = previous[sight.target].time() + seated.rower.reaction + sight.delay
    correction += (seen_at - due) * sight.hold / 100
  }

  Catch {
    due: due + seated.rower.period() + correction.clamp(-largest_correction, largest_correction),
    slip,
    // A blade on the low side finds the water early, and one on the high side has to reach for it.
    lurch: (-seated.side.sign * motion.roll).clamp(-largest_miss, largest_miss),
  }
}

// A share of the gap between when a rower meant to catch and when they saw the watched oar go in.
spec fn pull_of_oar(seated: Seated, previous: [Catch]) -> Int {
  sight = seated.sight else return 0
  own = previous.get(seated.seat) else return 0
  watched = previous.get(sight.target) else return 0
  seen_at = watched.due + watched.slip + watched.lurch + seated.rower.reaction + sight.delay
  (seen_at - own.due) * sight.hold / 100
}

// A rower adjusts only to the chosen crewmate and the boat. If those two and the rower did the
// same in two strokes, the next catch is the same, whatever the rest of the crew did.
pub proof fn ignores_everyone_else(
  seated: Seated,
  one: [Catch],
  other: [Catch],
  motion: Motion,
  slip: Miss,
) {
  require one.size == seat_count and other.size == seat_count
  require next_catch(seated, one, motion, slip) returns _
  require next_catch(seated, other, motion, slip) returns _
  require one[seated.seat].due == other[seated.seat].due
  require if seated.sight is some(sight) { one[sight.target].time() == other[sight.target].time() }
  claim next_catch(seated, one, motion, slip) == next_catch(seated, other, motion, slip)
}
