// Puts the picture of the river together.
import browser

import ../rules/rower { Seated }
import ./camera { Camera }
import ./gaze
import ./geometry { point }
import ./pen { Pen }
import ./pose { Pose }
import ./scenery
import ./shell

pub fn draw_start(pen: Pen, crew: [Seated]) {
  camera = Camera(pen.width, pen.height, 0.0)
  scenery.draw_water(pen)
  on_river(pen, camera, () => scenery.draw_course(pen, camera))
  on_boat(pen, camera, pose.at_rest, () => {
    shell.draw_shell(pen, crew, pose.at_rest)
    for seated in crew {
      gaze.draw_name(pen, seated, camera.scale())
      if seated.sight is some(sight) { gaze.draw_gaze(pen, seated, crew[sight.target]) }
    }
  })
}

// Has `draw` measure in meters from the start line.
fn on_river(pen: Pen, camera: Camera, draw: fn()) {
  pen.layer(() => {
    start = camera.to_screen(point(0.0, 0.0))
    pen.context.translate(start.x, start.y)
    pen.context.scale(camera.scale(), camera.scale())
    draw()
  })
}

// Has `draw` measure in meters from the middle of the boat, and turn with it.
fn on_boat(pen: Pen, camera: Camera, lie: Pose, draw: fn()) {
  on_river(pen, camera, () => {
    pen.context.translate(camera.center, lie.drift)
    pen.context.rotate(lie.heading.to_radians())
    draw()
  })
}
