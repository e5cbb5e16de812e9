// Where the camera stands during a race.
import ./camera { Camera }
import ./gaze
import ./pose { Pose }
import ./rivals

// It stays over the middle of the lane if it can. It follows a boat that's off course just far
// enough to keep the names in the picture, and below the watch and any flags at the top.
pub fn follow(width: F64, height: F64, lie: Pose) -> Camera {
  level = Camera(width, height, lie.distance)
  reach = gaze.reach_of_names(lie.heading, level.scale())
  room_above = (height / 2.0 - rivals.headroom(width)) / level.scale()
  room_below = height / 2.0 / level.scale()
  across = min(max(lie.drift + reach - room_below, 0.0), lie.drift - reach + room_above)
  Camera { ..level, across }
}
