// A warm-up shows where each catch settles when nothing goes wrong: the boat is held level, and
// nobody slips. So it shows how delays add up along the chains, but not how errors ripple.
import ./boat { seat_count, seats }
import ./rower { Seated }
import ./stroke { Stroke }
import ./timing { Catch, Motion, next_catch }

const settling_strokes = 30
const measured_strokes = 10

// The average stroke of the warm-up, with its beat at 0.
pub fn settle(crew: [Seated]) -> Stroke {
  var stroke = Stroke { catches: List.filled(seat_count, Catch { due: 0 }) }
  var totals = List.filled(seat_count, 0)
  for number in 0..settling_strokes + measured_strokes {
    level = Motion { surge: stroke.surge(), roll: 0 }
    stroke = Stroke { catches: crew.map(seated => next_catch(seated, stroke.catches, level, 0)) }
    if number < settling_strokes { continue }
    for seat in seats { totals[seat] += stroke.lateness(seat) }
  }

  Stroke { catches: totals.map(total => Catch { due: total / measured_strokes }) }
}
