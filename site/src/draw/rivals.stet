// The rivals race against the clock too, so each is shown as a line that moves down the course.
import ../rules/heats { Heat, Medal }
import ../words
import ./camera { Camera, half_boat }
import ./colors
import ./geometry { point }
import ./pen { Pen }
import ./pose { rival_distance }

const half_flag = 44.0

pub fn draw_rivals(pen: Pen, camera: Camera, heat: Heat, time: F64) {
  for medal in Medal.all {
    x = camera.to_screen(point(rival_distance(heat.time_to_beat(medal), time), 0.0)).x
    pen.line([point(x, 0.0), point(x, pen.height)], 2.0, colors.of_medal(medal))
  }

  for medal in Medal.all {
    draw_flag(pen, camera, medal, rival_distance(heat.time_to_beat(medal), time))
  }
}

// A flag waits at the edge of the picture while its line is out of view.
fn draw_flag(pen: Pen, camera: Camera, medal: Medal, distance: F64) {
  margin = half_flag + 16.0
  x = max(min(camera.to_screen(point(distance, 0.0)).x, pen.width - margin), margin)
  center = point(x, pen.height - 60.0 + 22.0 * F64(Int(medal)))
  lead = distance - camera.center - half_boat
  pen.line(
    [center.moved(-half_flag, 0.0), center.moved(half_flag, 0.0)],
    19.0,
    colors.of_medal(medal),
  )
  pen.label(words.lead(medal, lead), center, colors.night, size: 11.0)
}
