// The rivals race against the clock too, so each is shown as a line that moves down the course.
import ../rules/heats { Heat, Medal }
import ../words
import ./camera { Camera, half_boat }
import ./colors
import ./framing { flag_height, place_flags }
import ./geometry { point }
import ./pen { Pen }
import ./pose { Pose, rival_distance }

pub fn draw_rivals(pen: Pen, camera: Camera, lie: Pose, heat: Heat, time: F64) {
  distances = Medal.all.map(medal => rival_distance(heat.time_to_beat(medal), time))
  lines = distances.map(distance => camera.to_screen(point(distance, 0.0)).x)
  for i, medal in Medal.all {
    pen.line([point(lines[i], 0.0), point(lines[i], pen.height)], 2.0, colors.of_medal(medal))
  }

  for i, flag in place_flags(camera, lie, lines) {
    (medal, half) = (Medal.all[i], (flag.width - flag_height) / 2.0)
    ends = [flag.center.moved(-half, 0.0), flag.center.moved(half, 0.0)]
    pen.line(ends, flag_height, colors.of_medal(medal))
    lead = distances[i] - camera.center - half_boat
    pen.label(words.lead(medal, lead), flag.center, colors.night, size: 11.0)
  }
}
