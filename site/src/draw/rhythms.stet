// The replay's chart, which stacks the eight stroke rhythms.
import ../rules/moments
import ../rules/race { Race }
import ../rules/rower { Seated }
import ../rules/trace { Fault, Spot, Trace }
import ./colors
import ./geometry { Point, point }
import ./lanes
import ./pen { Pen }
import ./pose { oar_at }
import ./splashes { draw_burst }
import ./timeline { Timeline, swing }

const half_tag = 57.0

// Nothing is drawn after `known_until`, so that a race doesn't give away its ending.
pub fn draw(pen: Pen, race: Race, line: Timeline, clock: F64, known_until: F64, trace: Trace?) {
  lanes.draw(pen, race.crew)
  pen.label("stroke", point(12.0, lanes.top / 2.0), colors.soft, size: 11.0, align: :left)
  pen.clipped(point(lanes.left, 0.0), pen.width, pen.height, () => {
    tag = tag_for(race, line, trace, pen.width)
    draw_beats(pen, race, line, tag)
    if tag is some(shown) { draw_tag(pen, shown) }
    for seated in race.crew {
      known = moments.catches_by(race, seated.seat, known_until.to_int_clamped())
      match line.scope {
        :whole => draw_lateness(pen, race, line, seated, known)
        :close => {
          draw_swing(pen, race, line, seated, known_until)
          draw_catches(pen, race, line, seated, known)
        }
      }
    }

    draw_clashes(pen, race, line, known_until)
    now = line.x_of(clock)
    pen.line([point(now, lanes.top), point(now, pen.height)], 1.0, "#eef4f290")
    if trace is some(found) { draw_trace(pen, race, line, found) }
  })
}

// A stroke's number makes way for the tag.
fn draw_beats(pen: Pen, race: Race, line: Timeline, tag: Tag?) {
  for index, stroke in race.strokes {
    (x, number) = (line.x_of(F64(stroke.beat())), index + 1)
    if line.scope == :whole and number % 5 != 0 { continue }
    is_covered = tag is some(shown) and (x - shown.center.x).abs() < half_tag + 9.0
    lanes.draw_rule(pen, x, if is_covered { "" } else { "{number}" })
  }
}

fn draw_lateness(pen: Pen, race: Race, line: Timeline, seated: Seated, known: Int) {
  if known == 0 { return }
  y = lanes.middle(seated.seat)
  ridge = List.filled_by(known, stroke => line.place(race, Spot { stroke, seat: seated.seat }))
  area = ridge + [point(ridge[known - 1].x, y), point(ridge[0].x, y)]
  pen.clipped(point(0.0, 0.0), pen.width, y, () => pen.polygon(area, colors.late_area))
  pen.clipped(point(0.0, y), pen.width, pen.height, () => pen.polygon(area, colors.early_area))
  pen.line(ridge, 1.5, colors.soft)
}

// The oar's own path, which is bold while the blade is in the water.
fn draw_swing(pen: Pen, race: Race, line: Timeline, seated: Seated, known_until: F64) {
  var run = List<Point>(), was_buried = false, time = max(line.start, 0.0)
  end = min(line.time_at(pen.width), known_until)
  while time <= end {
    oar = oar_at(race, seated.seat, time)
    here = point(line.x_of(time), lanes.middle(seated.seat) - swing * oar.reach)
    run.push(here)
    time += 25.0
    if oar.is_buried != was_buried or time > end {
      pen.line(run, if was_buried { 3.0 } else { 1.0 }, colors.shirts[seated.id])
      run = [here]
      was_buried = oar.is_buried
    }
  }
}

// Each catch is tied to its beat by a bar, which is as long as its error.
fn draw_catches(pen: Pen, race: Race, line: Timeline, seated: Seated, known: Int) {
  for stroke in 0..known {
    caught = line.place(race, Spot { stroke, seat: seated.seat })
    beat = point(line.x_of(F64(race.strokes[stroke].beat())), caught.y)
    pen.line([beat, caught], 4.0, if caught.x > beat.x { colors.late } else { colors.early })
    pen.disc(caught, 3.0, colors.ink)
  }
}

fn draw_clashes(pen: Pen, race: Race, line: Timeline, known_until: F64) {
  // The marks shrink on a narrow chart, where they would run together. With over two to a stroke
  // they would bury a whole race's rhythms, so they shrink again, and aren't tied to the other oar.
  is_crowded = line.scope == :whole and race.incidents().size > 2 * race.strokes.size
  size = min(line.pixels_per_ms * 900.0, 7.0)
  for incident in moments.clashes_by(race, known_until.to_int_clamped()) {
    (stroke, clash) = (incident.stroke, incident.clash)
    later = line.place(race, Spot { stroke, seat: clash.later })
    if is_crowded {
      draw_burst(pen, later, max(size / 2.0, 2.4), colors.clash)
    } else {
      pen.line([line.place(race, Spot { stroke, seat: clash.earlier }), later], 1.0, "#ff547060")
      draw_burst(pen, later, size, colors.clash)
    }
  }
}

// Draws the error's path from its first catch to the clash.
fn draw_trace(pen: Pen, race: Race, line: Timeline, trace: Trace) {
  path = trace.path.map(spot => line.place(race, spot))
  origin = line.place(race, trace.origin())
  (stroke, clash) = (trace.incident.stroke, trace.incident.clash)
  oars = [clash.earlier, clash.later].map(seat => line.place(race, Spot { stroke, seat }))

  pen.line(oars, 2.0, colors.clash)
  pen.line(path, 6.0, colors.night)
  pen.line(path, 2.5, colors.ink)
  for step in path { pen.disc(step, 4.0, colors.ink) }
  for oar in oars { draw_burst(pen, oar, 10.0, colors.clash) }
  pen.disc(origin, 5.0, color_of(trace.fault))
  pen.ring(origin, 9.0, 2.0, color_of(trace.fault))
}

fn color_of(fault: Fault) -> Str {
  if fault == :late { colors.late } else { colors.early }
}

// The label of a trace's first catch, which is at `origin`.
data Tag { center: Point, origin: Point, fault: Fault }

// It goes above all the lanes, where it hides no rhythm, and only while its catch is in view.
fn tag_for(race: Race, line: Timeline, trace: Trace?, width: F64) -> Tag? {
  found = try trace
  origin = line.place(race, found.origin())
  if not (lanes.left <= origin.x <= width) { return none }
  x = min(max(origin.x, lanes.left + half_tag), width - half_tag)
  Tag { center: point(x, 11.0), origin, fault: found.fault }
}

// This is drawn before the rhythms, so that the line down to the catch passes behind them.
fn draw_tag(pen: Pen, tag: Tag) {
  (color, reach) = (color_of(tag.fault), half_tag - 9.0)
  pen.line([point(tag.origin.x, tag.center.y), tag.origin], 1.5, color)
  pen.line([tag.center.moved(-reach, 0.0), tag.center.moved(reach, 0.0)], 18.0, color)
  pen.label("first {tag.fault.name} catch", tag.center, colors.night, size: 11.0)
}
