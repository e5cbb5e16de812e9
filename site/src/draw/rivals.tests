import ../rules/boat { Rig, Seat, seats }
import ../rules/fixtures { coached, lineup_of }
import ../rules/lineup { Lineup }
import ./camera { seat_x }
import ./pose { pose_at }

// The river's sizes in pixels, from a small phone to a large screen.
const canvases: List<(F64, F64)> = [
  (304.0, 300.0), (374.0, 300.0), (483.0, 300.0), (484.0, 320.0), (531.0, 320.0), (532.0, 320.0),
  (478.0, 320.0), (584.0, 320.0), (758.0, 324.0), (983.0, 320.0), (918.0, 424.0), (978.0, 504.0),
]

// No name is over four times as wide as its size, and its letters are no taller than that size.
fn covers_a_name(flag: Flag, camera: Camera, lie: Pose) -> Bool {
  (size, turn) = ((0.38 * camera.scale()).clamp(9.5, 15.0), lie.heading.to_radians())
  seats.any(seat => [-3.5, 3.5].any(across => {
    along = seat_x(seat) - 0.1
    name = camera.to_screen(
      point(
        camera.center + along * turn.cos() - across * turn.sin(),
        lie.drift + along * turn.sin() + across * turn.cos(),
      )
    )
    (name.x - flag.center.x).abs() < flag.width / 2.0 + 2.0 * size
      and (name.y - flag.center.y).abs() < (19.0 + size) / 2.0
  }))
}

fn check_flags(heat: Heat, lineup: Lineup) {
  race = heat.row(lineup)
  for ms in 0..race.time by 250 {
    lie = pose_at(race, F64(ms))
    for (width, height) in canvases {
      view = Camera(width, height, lie.distance)
      lines = Medal.all.map(
        it => view.to_screen(point(rival_distance(heat.time_to_beat(it), F64(ms)), 0.0)).x
      )
      flags = place_flags(view, lie, lines)
      for i, flag in flags {
        expect not covers_a_name(flag, view, lie)
        expect flag.width >= 97.0 and flag.width / 2.0 <= flag.center.x <= width - flag.width / 2.0
        if i > 0 { expect flags[i - 1].center.x - flag.center.x >= flag.width }
      }
    }
  }
}

test "all through each uncoached race, the flags are in view, and off the names and each other" {
  check_flags(Heat.all[each(0..6)], Lineup())
}

test "so they are when the boat swings hard" {
  check_flags(:final, lineup_of(:battleship, [1, 0, 2, 3, 4, 5, 6, 7], [0, 1, 2, 3, 4, 5, 6]))
}

test "so they are with any lineup" (heat: Heat, rig: Rig, orders: List<(Seat, Seat)>) {
  set_time_limit(120s)
  check_flags(heat, coached(rig, orders))
}

test "a flag that has room stands on its line" {
  flags = place_flags(Camera(758.0, 324.0, 0.0), pose.at_rest, [600.0, 400.0, 100.0])
  expect flags.map(it => it.center) == [600.0, 400.0, 100.0].map(x => point(x, 312.5))
}
