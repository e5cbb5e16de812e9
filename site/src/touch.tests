// Fingers that scroll, zoom, drag and tap.
import math { tau }
import random
import test_tabs { BrowserTab, css, open_blank_tab, role, wait }

import ./helpers { beside_seat, daydreamer_seats, names }

with test_tabs

fn open_phone(heat: Str = "The Daydreamer") -> BrowserTab {
  tab = open_blank_tab()
  tab.add_touch_screen()
  tab.resize(390, 800)
  tab.visit("/")
  tab.set_frame_rate(4)
  tab.click(role(:button, heat))
  tab
}

// How far the page has been scrolled.
fn scrolled(tab: BrowserTab) -> F64 { -tab.bounding_box(css("main")).y }

// Touches the river, slides by each of these offsets from that place, and lets go.
fn swipe(tab: BrowserTab, from: (F64, F64), offsets: [(F64, F64)]) {
  tab.finger_down(css("#river"), from.0, from.1)
  for (right, down) in offsets {
    tab.finger_move(css("#river"), from.0 + right, from.1 + down)
  }

  tab.finger_up()
}

test "a swipe up from the water, or from Lena, scrolls the page and swaps nobody" {
  tab = open_phone()
  swipe(tab, beside_seat(tab, 4, across: each(2.75, 0.0)), [(20.0, -120.0)])
  expect names(tab) == daydreamer_seats and scrolled(tab) > 50.0
}

test "a brisk pinch on Jun and Milo swaps nobody" {
  tab = open_phone()
  (jun, milo) = (beside_seat(tab, 2), beside_seat(tab, 5))
  tab.finger_down(css("#river"), jun.0, jun.1)
  tab.finger_down(css("#river"), milo.0, milo.1, finger: 2)
  tab.finger_move(css("#river"), jun.0 - 60.0, jun.1)
  tab.finger_move(css("#river"), milo.0 + 60.0, milo.1, finger: 2)
  for finger in [1, 2] { tab.finger_up(finger: finger) }
  expect names(tab) == daydreamer_seats
}

test "a finger drags Otto onto Jun, and two taps have Lena watch Jun" {
  tab = open_phone()
  swipe(tab, beside_seat(tab, 1), [(31.0, 0.0)])
  expect names(tab) == "Ines Jun Otto Kofi Lena Milo Noor Pia"
  for seat in [4, 1] { swipe(tab, beside_seat(tab, seat), []) }
  expect tab.value("Lena watches") == "1"
}

test "two taps that each slide a little give an order, and swap nobody" {
  tab = open_phone(heat: "The Caterpillar")
  for seat in [5, 1] { swipe(tab, beside_seat(tab, seat), [(6.0, 0.0)]) }
  expect tab.value("Finn watches") == "1" and names(tab) == "Ada Ben Cleo Dev Esme Finn Gus Hana"
}

fn scroll_to(tab: BrowserTab, top: F64) {
  tab.scroll_by(css("main"), 0.0, top - scrolled(tab))
  wait(500ms)
}

// A page is slow to open, so these two draw many gestures in one session.
test "the way that a finger sets off decides between a scroll and a drag, wherever it goes next" {
  set_time_limit(180s)
  tab = open_phone()
  var rng = random.new(1)
  for turn in 0..32 {
    scroll_to(tab, 150.0)
    (from, to, across) = (rng.below(8), rng.below(8), rng.float() * 10.0 - 5.0)
    (start, end) = (beside_seat(tab, from, across: across), beside_seat(tab, to))
    angle = (F64(turn) + 0.5) / 32.0 * tau
    (right, down) = (40.0 * angle.cos(), 40.0 * angle.sin())
    is_scroll = down.abs() > right.abs()
    var expected = tab.texts(css(".who b"))
    if not is_scroll and across.abs() < 4.0 { expected.swap(from, to) }

    // A finger slides a little as it lands, and that isn't yet setting off.
    slide = if is_scroll { (5.0, 0.0) } else { (0.0, 5.0) }
    tab.finger_down(css("#river"), start.0, start.1)
    if turn % 8 == 1 or turn % 8 == 7 { wait(1s) }
    if turn % 8 == 0 {
      tab.finger_move(css("#river"), start.0 + slide.0, start.1 + slide.1)
    }

    tab.finger_move(css("#river"), start.0 + right, start.1 + down)
    expect (scrolled(tab) != 150.0) == is_scroll
    tab.finger_move(css("#river"), end.0, end.1)
    tab.finger_up()
    expect tab.texts(css(".who b")) == expected
  }
}

type Spot = rower | bank | handle | row

// An element and a point in it, with an offset that would drag whatever is there to another seat.
fn reach(tab: BrowserTab, spot: Spot, seat: Int) -> (Text, (F64, F64), (F64, F64)) {
  item = ".seats li:nth-child({seat + 1})"
  match spot {
    :rower => (css("#river"), beside_seat(tab, seat), (-60.0, 0.0))
    :bank => (css("#river"), beside_seat(tab, seat, across: 5.0), (-60.0, 0.0))
    :handle => (css("{item} button"), (12.0, 12.0), (0.0, -60.0))
    :row => (css(item), (120.0, 20.0), (0.0, -60.0))
  }
}

test "two fingers change no lineup, wherever they land and however late the second is" {
  set_time_limit(180s)
  first = each(Spot.all)
  tab = open_phone()
  saved = tab.stored(:local, "logbook")
  for second in Spot.all {
    for is_late in [false, true] {
      scroll_to(tab, 350.0)
      (one, other) = (reach(tab, first, 2), reach(tab, second, 5))
      fingers = [one, other]
      tab.finger_down(one.0, one.1.0, one.1.1)
      if is_late {
        wait(1s)
        tab.finger_move(one.0, one.1.0 + one.2.0 / 2.0, one.1.1 + one.2.1 / 2.0)
      }

      tab.finger_down(other.0, other.1.0, other.1.1, finger: 2)
      for i, (target, at, by) in fingers {
        tab.finger_move(target, at.0 + by.0, at.1 + by.1, finger: i + 1)
      }

      for finger in [1, 2] { tab.finger_up(finger: finger) }
      wait(500ms)
      expect names(tab) == daydreamer_seats and tab.stored(:local, "logbook") == saved
    }
  }

  // One finger still drags afterward.
  scroll_to(tab, 350.0)
  swipe(tab, beside_seat(tab, 1), [(31.0, 0.0)])
  tab.finger_down("Move Kofi", 12.0, 12.0)
  tab.finger_move(css(".seats"), 20.0, 185.0)
  tab.finger_up()
  wait(500ms)
  expect names(tab) == "Ines Jun Otto Lena Kofi Milo Noor Pia"
}

test "a rower who has been tapped stays picked through a scroll and a pinch" {
  tab = open_phone()
  swipe(tab, beside_seat(tab, 4), [])
  swipe(tab, beside_seat(tab, 3), [(0.0, -60.0)])
  for finger in [1, 2] {
    tab.finger_down(css("#river"), 100.0 * F64(finger), 150.0, finger: finger)
  }

  tab.finger_move(css("#river"), 260.0, 150.0, finger: 2)
  for finger in [1, 2] { tab.finger_up(finger: finger) }
  expect tab.has_text(css(".caption"), "Whom should Lena watch?")
}
