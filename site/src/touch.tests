// Fingers that scroll, zoom, drag and tap.
import test_tabs { BrowserTab, css, open_blank_tab, wait }

import ./helpers { beside_seat, names }

with test_tabs

const starting_seats = "Ines Otto Jun Kofi Lena Milo Noor Pia"

fn open_phone() -> BrowserTab {
  tab = open_blank_tab()
  tab.add_touch_screen()
  tab.resize(390, 800)
  tab.visit("/")
  tab.set_frame_rate(4)
  tab.click("The Daydreamer")
  tab
}

// How far the page has been scrolled.
fn scrolled(tab: BrowserTab) -> F64 { -tab.bounding_box(css("main")).y }

// Touches the river, slides by each of these offsets from that place, and lets go.
fn swipe(tab: BrowserTab, from: (F64, F64), offsets: [(F64, F64)]) {
  tab.finger_down(css("#river"), from.0, from.1)
  for (right, down) in offsets {
    tab.finger_move(css("#river"), from.0 + right, from.1 + down)
  }

  tab.finger_up()
}

test "a swipe up from the water, or from Lena, scrolls the page and swaps nobody" {
  tab = open_phone()
  swipe(tab, beside_seat(tab, 4, across: each(2.75, 0.0)), [(20.0, -120.0)])
  expect names(tab) == starting_seats and scrolled(tab) > 50.0
}

test "a brisk pinch on Jun and Milo swaps nobody" {
  tab = open_phone()
  (jun, milo) = (beside_seat(tab, 2), beside_seat(tab, 5))
  tab.finger_down(css("#river"), jun.0, jun.1)
  tab.finger_down(css("#river"), milo.0, milo.1, finger: 2)
  tab.finger_move(css("#river"), jun.0 - 60.0, jun.1)
  tab.finger_move(css("#river"), milo.0 + 60.0, milo.1, finger: 2)
  for finger in [1, 2] { tab.finger_up(finger: finger) }
  expect names(tab) == starting_seats
}

test "a finger drags Otto onto Jun, and two taps have Lena watch Jun" {
  tab = open_phone()
  swipe(tab, beside_seat(tab, 1), [(31.0, 0.0)])
  expect names(tab) == "Ines Jun Otto Kofi Lena Milo Noor Pia"
  for seat in [4, 1] { swipe(tab, beside_seat(tab, seat), []) }
  expect tab.value("Lena watches") == "1"
}
