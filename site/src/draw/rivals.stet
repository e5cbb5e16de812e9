// The rivals race against the clock too, so each is shown as a line that moves down the course.
import ../rules/heats { Heat, Medal }
import ../words
import ./camera { Camera, half_boat }
import ./colors
import ./gaze
import ./geometry { Point, point }
import ./pen { Pen }
import ./pose { Pose, rival_distance }

const flag_height = 19.0
const flag_gap = 2.0

// A flag and its gap take up this much of a row. The longest words just fit the narrowest.
const widest_slot = 109.0
const narrowest_slot = 100.0

// The watch, which course.css lays over the top left corner, ends here when it's one line high.
const watch_corner = point(232.0, 28.0)

data Flag { center: Point, width: F64 }

pub fn draw_rivals(pen: Pen, camera: Camera, lie: Pose, heat: Heat, time: F64) {
  distances = Medal.all.map(medal => rival_distance(heat.time_to_beat(medal), time))
  lines = distances.map(distance => camera.to_screen(point(distance, 0.0)).x)
  for i, medal in Medal.all {
    pen.line([point(lines[i], 0.0), point(lines[i], pen.height)], 2.0, colors.of_medal(medal))
  }

  for i, flag in place_flags(camera, lie, lines) {
    (medal, half) = (Medal.all[i], (flag.width - flag_height) / 2.0)
    ends = [flag.center.moved(-half, 0.0), flag.center.moved(half, 0.0)]
    pen.line(ends, flag_height, colors.of_medal(medal))
    lead = distances[i] - camera.center - half_boat
    pen.label(words.lead(medal, lead), flag.center, colors.night, size: 11.0)
  }
}

// The flags stand side by side, as near their lines as the picture's edges and each other allow.
// Both lists begin with gold, whose line is always the furthest right.
fn place_flags(camera: Camera, lie: Pose, lines: [F64]) -> List<Flag> {
  start = row_start(camera, lie)
  slot = min((camera.width - start.x - flag_gap) / 3.0, widest_slot)
  margin = (slot + flag_gap) / 2.0
  (left, right) = (start.x + margin, camera.width - margin)
  silver = max(min(lines[1], right - slot), left + slot)
  gold = max(min(lines[0], right), silver + slot)
  bronze = min(max(lines[2], left), silver - slot)
  [gold, silver, bronze].map(x => Flag { center: point(x, start.y), width: slot - flag_gap })
}

// The row is at the foot, unless a boat that's far to starboard has brought its names down there.
fn row_start(camera: Camera, lie: Pose) -> Point {
  reach = lie.drift + gaze.reach_of_names(lie.heading, camera.scale())
  foot = camera.height - flag_gap - flag_height
  if camera.to_screen(point(0.0, reach)).y <= foot { return point(0.0, foot + flag_height / 2.0) }
  top_row_start(camera.width)
}

// It's beside the watch if there's room, and otherwise under it.
fn top_row_start(width: F64) -> Point {
  middle = flag_height / 2.0
  if width - watch_corner.x >= 3.0 * narrowest_slot {
    point(watch_corner.x, flag_gap + middle)
  } else {
    point(0.0, watch_corner.y + middle)
  }
}

// How far down the picture the watch and a row of flags at the top reach.
pub fn headroom(width: F64) -> F64 {
  max(watch_corner.y, top_row_start(width).y + flag_height / 2.0)
}
