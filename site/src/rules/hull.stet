// What eight pulls do to the boat. Lengths are in millimeters, and starboard is positive.
import ./boat { Seat, Side }

// `lateness` is how many milliseconds after the boat's surge the pull came.
pub data Pull { seat: Seat, side: Side, force: Int, lateness: Int = 0 }

pub data Hull {
  // This is in tenths of a degree.
  roll: Int = 0,
  // This is in hundredths of a degree.
  heading: Int = 0,
  // This is measured from the middle of the lane.
  drift: Int = 0,
  speed: Int = 0,
}

const steepest_roll = 90
const widest_drift = 1500
const slowest_speed = 1000

// The hull after one more stroke. `wave` is any roll that the water adds.
pub fn Hull.after(self, pulls: [Pull], wave: Int) -> Hull {
  // No crew is bad enough to capsize, to stray 1.5 m from its course, or to stop.
  claim -90 <= result.roll <= 90 and -1500 <= result.drift <= 1500 and result.speed >= 1000

  // The boat swings back past level, and the cox steers for the middle of the lane.
  roll = (tipping(pulls) + wave - @roll / 5).clamp(-steepest_roll, steepest_roll)
  heading = turning(pulls) + @heading * 3 / 4 - @drift / 8
  drift = (@drift + heading * 3 / 2).clamp(-widest_drift, widest_drift)

  // Blades scrape when the boat is down on one side, and the rudder drags when it's off course.
  drag = roll.abs() * 6 + drift.abs() / 6
  steady_speed = 2600 + pulls.sum(pull => pull.force) * 3 / 10 - drag
  Hull { roll, heading, drift, speed: max((@speed + steady_speed) / 2, slowest_speed) }
}

// The boat drops on the side that pulls less, or later.
fn tipping(pulls: [Pull]) -> Int {
  pulls.sum(pull => pull.side.sign * (pull.lateness * 2 - pull.force)) / 60
}

// An oar turns the boat away from its own side, and has more leverage toward the bow. So even
// eight equal pulls turn a boat that has the standard rig.
fn turning(pulls: [Pull]) -> Int {
  pulls.sum(pull => -pull.side.sign * pull.force * (17 + 2 * pull.seat)) / 300
}
