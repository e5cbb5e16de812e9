// The water, the banks and the marks of the course.
import browser
import random

import ../rules/race { course_meters }
import ./camera { Camera }
import ./framing
import ./geometry { Point, point }
import ./pen { Pen }
import ./pose { Pose }

const bank = 4.7
const buoy_radius = 0.09
const leaves: List<Literal> = ["#2c6b45", "#3a7d4b", "#245c40", "#4d8c50"]

pub fn draw_water(pen: Pen) {
  water = pen.context.create_linear_gradient(0, 0, 0, pen.height)
  water.add_color_stop(0, "#0f4450")
  water.add_color_stop(0.5, "#17677a")
  water.add_color_stop(1, "#0f4450")
  pen.context.fill_style = water
  pen.context.fill_rect(0, 0, pen.width, pen.height)
}

// The pen has to be measuring in the river's meters.
pub fn draw_course(pen: Pen, camera: Camera, lie: Pose) {
  for index in camera.in_view(0.3) { draw_ripple(pen, index) }
  for index in camera.in_view(5.0) {
    for side in [-1.0, 1.0] {
      draw_buoy(pen, camera, lie, point(F64(index) * 5.0, side * 4.3))
    }
  }

  pen.box(point(0.0, -bank), 0.08, 2.0 * bank, "#ffffff70")
  draw_finish(pen)
  for side in [-1.0, 1.0] { draw_bank(pen, camera, side) }
}

// A boat that's off course carries its names over the buoys, which fade out as those come near.
fn draw_buoy(pen: Pen, camera: Camera, lie: Pose, place: Point) {
  (along, across, turn) = (place.x - camera.center, place.y - lie.drift, lie.heading.to_radians())
  from_boat =
    point(along * turn.cos() + across * turn.sin(), across * turn.cos() - along * turn.sin())
  gap = framing.gap_to_names(from_boat, camera.scale()) - buoy_radius
  pen.disc(place, buoy_radius, "rgb(255 179 71 / {(gap / 0.25 - 0.2).clamp(0.0, 1.0)})")
}

// Scenery is seeded by its place, so it stays put from one frame to the next.
fn draw_ripple(pen: Pen, index: Int) {
  var rng = random.new(index)
  start = point(F64(index) * 0.3, (rng.float() * 2.0 - 1.0) * bank)
  pen.line([start, start.moved(0.3 + rng.float(), 0.0)], 0.05, "#d8f6ff1c")
}

fn draw_finish(pen: Pen) {
  for row in -12..12 {
    corner = point(F64(course_meters) + 0.4 * F64(row.floor_mod(2)), 0.4 * F64(row))
    pen.box(corner, 0.4, 0.4, "#ffffffc0")
  }
}

fn draw_bank(pen: Pen, camera: Camera, side: F64) {
  var shore =
    camera.in_view(1.0).map(x => point(F64(x), side * (bank + 0.12 * (F64(x) * 0.7).sin())))
  shore.push(point(shore[shore.size - 1].x, side * 40.0))
  shore.push(point(shore[0].x, side * 40.0))
  pen.line(shore, 0.2, "#8f9a6a")
  pen.polygon(shore, "#1d4a36")

  for index in camera.in_view(0.8) {
    var rng = random.new(if side < 0.0 { index } else { index + 1000 })
    radius = 0.3 + 0.55 * rng.float()
    center = point(F64(index) * 0.8, side * (bank + 0.4 + 0.7 * rng.float()))
    pen.disc(center.moved(0.12, 0.16), radius, "#00000030")
    pen.disc(center, radius, leaves[rng.below(leaves.size)])
    pen.disc(center.moved(-0.2 * radius, -0.2 * radius), 0.6 * radius, "#ffffff10")
  }
}
