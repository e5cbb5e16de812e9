import ../rules/boat { Rig, Seat, seats }
import ../rules/fixtures { coached, lineup_of }
import ../rules/heats { Heat, Medal }
import ../rules/lineup { Lineup }
import ./pose { pose_at, rival_distance }

// The river's sizes in pixels, from a small phone to a large screen.
const canvases: List<(F64, F64)> = [
  (304.0, 300.0), (374.0, 300.0), (483.0, 300.0), (484.0, 320.0), (531.0, 320.0), (532.0, 320.0),
  (478.0, 320.0), (544.0, 320.0), (584.0, 320.0), (658.0, 370.0), (758.0, 324.0), (983.0, 320.0),
  (918.0, 424.0), (978.0, 504.0),
]

// A rectangle of the picture, by its middle and its size.
data Patch { center: Point, width: F64, height: F64 }

fn Patch.overlaps(self, other: Patch) -> Bool {
  (@center.x - other.center.x).abs() < (@width + other.width) / 2.0
    and (@center.y - other.center.y).abs() < (@height + other.height) / 2.0
}

// Wherever a name could be. None is over four times as wide as its size, or taller than that size.
fn name_patches(camera: Camera, lie: Pose) -> List<Patch> {
  (size, turn) = ((0.38 * camera.scale()).clamp(9.5, 15.0), lie.heading.to_radians())
  seats.flat_map(seat => [-3.5, 3.5].map(across => {
    along = seat_x(seat) - 0.1
    center = camera.to_screen(
      point(
        camera.center + along * turn.cos() - across * turn.sin(),
        lie.drift + along * turn.sin() + across * turn.cos(),
      )
    )
    Patch { center, width: 4.0 * size, height: size }
  }))
}

// The watch is one line, or a column in a window that's wide enough for a river of 658 pixels.
const watch_line = Patch { center: point(116.0, 14.0), width: 232.0, height: 28.0 }
const watch_column = Patch { center: point(46.0, 42.0), width: 92.0, height: 84.0 }

// `distances` has how far each rival has come.
fn check_picture(lie: Pose, distances: [F64]) {
  for (width, height) in canvases {
    view = race_camera(width, height, lie)
    flags = place_flags(view, lie, distances.map(it => view.to_screen(point(it, 0.0)).x))
    for i, flag in flags {
      expect flag.width >= 97.0 and flag.width / 2.0 <= flag.center.x <= width - flag.width / 2.0
      if i > 0 { expect flags[i - 1].center.x - flag.center.x >= flag.width }
    }

    banners = flags.map(it => Patch { center: it.center, width: it.width, height: 19.0 })
    names = name_patches(view, lie)
    for name in names {
      expect name.height / 2.0 <= name.center.y <= height - name.height / 2.0
      expect not banners.any(it => it.overlaps(name))
    }

    for patch in banners + names {
      expect not patch.overlaps(watch_line)
      expect width < 658.0 or not patch.overlaps(watch_column)
    }
  }
}

fn check_race(heat: Heat, lineup: Lineup) {
  race = heat.row(lineup)
  for ms in 0..race.time by 250 {
    distances = Medal.all.map(it => rival_distance(heat.time_to_beat(it), F64(ms)))
    check_picture(pose_at(race, F64(ms)), distances)
  }
}

test "all through each uncoached race, the watch, names and flags are in view and apart" {
  check_race(Heat.all[each(0..6)], Lineup())
}

test "the watch, names and flags are in view and apart when the boat swings hard" {
  check_race(:final, lineup_of(:battleship, [1, 0, 2, 3, 4, 5, 6, 7], [0, 1, 2, 3, 4, 5, 6]))
}

test "the watch, names and flags are in view and apart with any lineup" (
  heat: Heat,
  rig: Rig,
  orders: List<(Seat, Seat)>,
) {
  set_time_limit(120s)
  check_race(heat, coached(rig, orders))
}

// A boat is proved to stay within 1.5 m of its course. A long search found none that turned by 8°.
test "the watch, names and flags are in view and apart, wherever the boat and the rivals are" {
  for decimeters in -15..=15 {
    for half_degrees in -16..=16 {
      lie = Pose { ..pose.at_rest, drift: F64(decimeters) / 10.0, heading: F64(half_degrees) / 2.0 }
      for lead in [-30.0, -8.0, 30.0] { check_picture(lie, [lead + 1.0, lead, lead - 1.0]) }
    }
  }
}

test "a flag that has room stands on its line" {
  flags = place_flags(Camera(758.0, 324.0, 0.0), pose.at_rest, [600.0, 400.0, 100.0])
  expect flags.map(it => it.center) == [600.0, 400.0, 100.0].map(x => point(x, 312.5))
}

test "the camera stays over the middle of the lane until a name needs the room" {
  for (drift, across) in [(0.0, 0.0), (-0.5, 0.0), (1.4, 0.0), (-1.5, -0.94), (1.5, 0.03)] {
    expect race_camera(758.0, 320.0, Pose { ..pose.at_rest, drift }).across.is_near(across, 0.01)
  }
}
