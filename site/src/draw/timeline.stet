// Where the moments of a race fall on the replay's chart.
import ../rules/race { Race }
import ../rules/trace { Spot }
import ./geometry { Point, point }
import ./lanes

pub table Scope | label: Str {
  whole         | "Whole race"
  close         | "Close-up"
}

// This is how far a close-up's curves rise and fall.
pub const swing = 13.0
const close_up_ms = 7000.0

// `start` is the time at the chart's left edge.
pub data Timeline { scope: Scope, start: F64, pixels_per_ms: F64 }

// A close-up keeps the clock toward its right, since a trace runs back from there.
pub fn Timeline.new(scope: Scope, race: Race, clock: F64, width: F64) -> Timeline {
  (start, span) = match scope {
    :whole => (0.0, F64(race.time))
    :close => (clock - 0.85 * close_up_ms, close_up_ms)
  }

  Timeline { scope, start, pixels_per_ms: (width - lanes.left - lanes.right_margin) / span }
}

pub fn Timeline.x_of(self, time: F64) -> F64 { lanes.left + (time - @start) * @pixels_per_ms }

pub fn Timeline.time_at(self, x: F64) -> F64 { @start + (x - lanes.left) / @pixels_per_ms }

// A whole race is too long for a late catch to show sideways, so there it rises from its lane. The
// rise levels off, to keep a wild catch out of the next lane.
pub fn Timeline.place(self, race: Race, spot: Spot) -> Point {
  stroke = race.strokes[spot.stroke]
  y = lanes.middle(spot.seat)
  match @scope {
    :whole =>
      point(@x_of(F64(stroke.beat())), y - 24.0 * (F64(stroke.lateness(spot.seat)) / 240.0).tanh())
    :close => point(@x_of(F64(stroke.catches[spot.seat].time())), y - swing)
  }
}

// The position, among the race's incidents, of the clash whose mark is under this pixel. An oar
// that hits both of its neighbors has one mark for the two, which then take turns.
pub fn Timeline.clash_at(self, race: Race, pixel: Point, traced: Int) -> Int? {
  distances = race.incidents()
    .map(it => @place(race, Spot { stroke: it.stroke, seat: it.clash.later }).distance_to(pixel))
  nearest = try distances.min()
  if nearest > 14.0 { return none }
  first = distances.find(nearest)
  if first == traced { distances.find_last_where(it => it == nearest) } else { first }
}
