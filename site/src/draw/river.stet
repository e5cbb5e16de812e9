// Puts the picture of the river together.
import browser

import ../rules/boat { Seat }
import ../rules/heats { Heat }
import ../rules/moments
import ../rules/race { Race }
import ../rules/rower { Seated }
import ../rules/trace { Trace }
import ./camera { Camera, at_start }
import ./colors
import ./framing
import ./gaze
import ./geometry { Point, point }
import ./pen { Pen }
import ./pose { Pose }
import ./rivals
import ./scenery
import ./shell
import ./splashes
import ./upsets

// A rower who's being dragged. `at` is a pixel of the canvas.
pub data Carried { from: Seat, at: Point, over: Seat? }

pub fn draw_start(pen: Pen, crew: [Seated], picked: Seat?, hovered: Seat?, carried: Carried?) {
  camera = at_start(pen.width, pen.height)
  scenery.draw_water(pen)
  on_river(pen, camera, () => scenery.draw_course(pen, camera, pose.at_rest))
  on_boat(pen, camera, pose.at_rest, () => {
    shell.draw_shell(pen, crew, pose.at_rest)
    for seated in crew {
      gaze.draw_name(pen, seated, crew, camera.scale())
      if seated.sight is some(sight) { gaze.draw_gaze(pen, seated, crew[sight.target]) }
    }

    if picked is some(seat) {
      gaze.draw_field_of_view(pen, seat)
      gaze.draw_halo(pen, seat)
    }

    aimed_at = if carried is some(held) { held.over } else { hovered }
    if aimed_at is some(seat) { gaze.draw_halo(pen, seat) }
  })

  if carried is some(held) { draw_carried(pen, crew[held.from], held.at) }
}

// The name rides above the pointer, where a finger doesn't hide it.
fn draw_carried(pen: Pen, seated: Seated, pointer: Point) {
  center = pointer.moved(0.0, -26.0)
  pen.oval(center, 36.0, 15.0, colors.shirts[seated.id])
  pen.label(seated.rower.name, center, colors.night)
}

pub fn draw_race(pen: Pen, race: Race, heat: Heat, time: F64, trace: Trace?) {
  lie = pose.pose_at(race, time)
  camera = framing.race_camera(pen.width, pen.height, lie)
  scenery.draw_water(pen)
  on_river(pen, camera, () => {
    for wave in heat.waves() { upsets.draw_wash(pen, race, wave) }
    splashes.draw_puddles(pen, race, time)
    scenery.draw_course(pen, camera, lie)
  })

  rivals.draw_rivals(pen, camera, lie, heat, time)
  on_boat(pen, camera, lie, () => {
    shell.draw_shell(pen, race.crew, lie)
    if trace is some(found) { draw_culprit(pen, race, found, time) }
    upsets.draw_daydreams(pen, race, time)
    splashes.draw_clashes(pen, race, lie, time)
    for seated in race.crew { gaze.draw_name(pen, seated, race.crew, camera.scale()) }
  })
}

// Rings whoever has the traced error in this stroke, and shows whom they got it from.
fn draw_culprit(pen: Pen, race: Race, trace: Trace, time: F64) {
  step = moments.step_at(race, trace, time.to_int_clamped()) else return
  seat = trace.path[step].seat
  gaze.draw_halo(pen, seat)
  if trace.path.get(step + 1) is some(source) and source.seat != seat {
    gaze.draw_gaze(pen, race.crew[seat], race.crew[source.seat])
  }
}

// Has `draw` measure in meters from the start line.
fn on_river(pen: Pen, camera: Camera, draw: fn()) {
  pen.layer(() => {
    start = camera.to_screen(point(0.0, 0.0))
    pen.context.translate(start.x, start.y)
    pen.context.scale(camera.scale(), camera.scale())
    draw()
  })
}

// Has `draw` measure in meters from the middle of the boat, and turn with it.
fn on_boat(pen: Pen, camera: Camera, lie: Pose, draw: fn()) {
  on_river(pen, camera, () => {
    pen.context.translate(camera.center, lie.drift)
    pen.context.rotate(lie.heading.to_radians())
    draw()
  })
}
