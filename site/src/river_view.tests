import test_tabs { open_tab, wait }

import ./draw/colors
import ./helpers { beside_seat, color_at, shirt_in }

with test_tabs

test "the boat has eight rowers, whose blades alternate from port" {
  tab = open_tab("/")
  wait(50ms)
  for seat in 0..8 {
    expect shirt_in(tab, seat) == colors.shirts[seat]
    (across, blade) = if seat % 2 == 0 { (-2.75, "#ff7a70") } else { (2.75, "#5fe0a0") }
    expect color_at(tab, "#river", beside_seat(tab, seat, along: -0.14, across: across)) == blade
  }
}
