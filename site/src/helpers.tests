// The steps and questions that the page tests share.
import json
import test_tabs { BoundingBox, BrowserTab, css, open_tab, wait }

import ./rules/boat { Rig, Seat }
import ./rules/fixtures { lineup_of }
import ./rules/heats { Heat }
import ./rules/lineup { Lineup, RowerId }
import ./rules/logbook { Logbook }

pub const follow_box = "Orders follow rowers"

// The Daydreamer's starting lineup, as `names` gives it.
pub const daydreamer_seats = "Ines Otto Jun Kofi Lena Milo Noor Pia"

pub fn color_at(tab: BrowserTab, canvas: Str, place: (F64, F64)) -> Text {
  color = tab.color_at(css(canvas), place.0, place.1)
  "#{color.r.hex(2)}{color.g.hex(2)}{color.b.hex(2)}"
}

pub fn click_at(tab: BrowserTab, canvas: Str, place: (F64, F64)) {
  tab.point_at(css(canvas), place.0, place.1)
  tab.pointer_down()
  tab.pointer_up()
}

// Expects that many parts, all inside the frame and off each other, and returns where they are.
pub fn expect_to_fit(tab: BrowserTab, frame: Str, parts: Str, count: Int) -> List<BoundingBox> {
  (outer, boxes) = (tab.bounding_box(css(frame)), tab.bounding_boxes(css(parts)))
  expect boxes.size == count
  for i, box in boxes {
    expect outer.x <= box.x and box.x + box.width <= outer.x + outer.width
    expect outer.y <= box.y and box.y + box.height <= outer.y + outer.height
    expect not boxes[..i].any(it => it.overlaps(box))
  }

  boxes
}

// The pixel of the river that's this many meters from a seat, toward the bow and to starboard.
pub fn beside_seat(tab: BrowserTab, seat: Int, along: F64 = 0.0, across: F64 = 0.0) -> (F64, F64) {
  box = tab.bounding_box(css("#river"))
  scale = min(box.width / 18.5, box.height / 10.4)
  (box.width / 2.0 + ((F64(seat) - 3.4) * 1.55 + along) * scale, box.height / 2.0 + across * scale)
}

pub fn point_at(tab: BrowserTab, seat: Int) {
  (x, y) = beside_seat(tab, seat)
  tab.point_at(css("#river"), x, y)
}

pub fn click_seat(tab: BrowserTab, seat: Int) { click_at(tab, "#river", beside_seat(tab, seat)) }

pub fn swap_on_boat(tab: BrowserTab, from: Int, to: Int) {
  point_at(tab, from)
  tab.pointer_down()
  point_at(tab, to)
  tab.pointer_up()
}

pub fn shirt_in(tab: BrowserTab, seat: Int) -> Text {
  color_at(tab, "#river", beside_seat(tab, seat, across: 0.29))
}

pub fn names(tab: BrowserTab) -> Text { tab.texts(css(".who b")).join(" ") }

// What the "Watches" menus show, in the order of the alphabet.
pub fn orders(tab: BrowserTab) -> Text {
  watchers = tab.texts(css(".who b"))[1..].sorted()
  watchers.map(it => "{it}>{tab.texts(css("[aria-label='{it} watches'] :checked"))[0]}").join(" ")
}

// Moves a rower in the crew list, by keyboard.
pub fn move_in_list(tab: BrowserTab, name: Str, to: Int) {
  from = tab.texts(css(".who b")).find(name) else panic("no such rower")
  tab.press_in("Move {name}", "space")
  for _ in 0..(to - from).abs() {
    tab.press(if to > from { "down" } else { "up" })
  }

  tab.press("space")
}

pub fn race_to_finish(tab: BrowserTab) {
  tab.click("Start the race")
  tab.click("Skip to the finish")
  wait(50ms)
}

pub fn clock(tab: BrowserTab) -> Int { tab.value("Race time").to_int() else panic("it's a number") }

pub fn result(tab: BrowserTab) -> Text { tab.texts(css(".coach h2"))[0] }

pub fn raced(tab: BrowserTab) -> Text {
  race_to_finish(tab)
  result(tab)
}

// The first heat, rowed with no coaching.
pub fn finished() -> BrowserTab {
  tab = open_tab("/")
  race_to_finish(tab)
  tab
}

pub fn open_heat(title: Str) -> BrowserTab {
  tab = open_tab("/")
  tab.click(title)
  tab
}

// Saves a logbook that's open at this heat and has just this lineup, as another tab might.
pub fn store_lineup(tab: BrowserTab, heat: Heat, lineup: Lineup, is_heard: Bool = true) {
  var logbook = Logbook { open_heat: heat }
  logbook.latest[heat] = lineup
  tab.store(:local, "logbook", json.encode(logbook), is_heard: is_heard)
}

// `watched` begins with the seat behind Stroke.
pub fn open_lineup(
  heat: Heat,
  rig: Rig,
  rowers: [RowerId],
  watched: [Seat] = [0, 1, 2, 3, 4, 5, 6],
) -> BrowserTab {
  tab = open_tab("/")
  store_lineup(tab, heat, lineup_of(rig, rowers, watched))
  tab.reload()
  tab
}

// His words are only read from where a screen reader would announce them.
pub fn said(tab: BrowserTab) -> List<Text> { tab.texts(css(".advice [role=status] p")) }

pub fn offered(tab: BrowserTab) -> List<Text> { tab.texts(css(".advice button")) }

pub fn race_and_ask(tab: BrowserTab) {
  tab.set_frame_rate(1)
  race_to_finish(tab)
  tab.click("Ask the coach")
}
