// The seats of an eight, and the sides that their oars are on.
import json { Json }

pub const seat_count = 8

// Seats are counted from the stern. Rowers face the stern, so a lower seat is in front of them and
// a higher one is behind their back.
pub type Seat = Int where 0 <= it < seat_count

pub const stroke_seat: Seat = 0
pub const bow_seat: Seat = 7
pub const seats: List<Seat> = [0, 1, 2, 3, 4, 5, 6, 7]

pub fn can_see(watcher: Seat, target: Seat) -> Bool { target < watcher }

// Crews number their seats from the other end.
pub fn seat_name(seat: Seat) -> Text {
  if seat == stroke_seat { return "Stroke" }
  if seat == bow_seat { "Bow" } else { "{seat_count - seat}" }
}

pub table Side | sign: Int {
  port         | -1
  starboard    | 1
}

// Each rig lists the seats that have their oar to port.
pub table Rig | label: Str   | port_seats: [Int] {
  standard    | "Standard"   | [0, 2, 4, 6]
  german      | "German"     | [0, 2, 5, 7]
  italian     | "Italian"    | [0, 3, 4, 7]
  battleship  | "Battleship" | [0, 1, 6, 7]
}

pub Rig is Json

pub fn Rig.side(self, seat: Seat) -> Side {
  if @port_seats.has(seat) { :port } else { :starboard }
}

// However the boat is rigged, it has four oars on each side.
claim every rig: Rig {
  every side: Side { seats.count(seat => rig.side(seat) == side) == 4 }
}

// The nearest seat in front whose oar is on the same side. It's the oar that this one can hit.
pub fn Rig.oar_ahead(self, seat: Seat) -> Seat? {
  for ahead in reverse 0..seat {
    if @side(ahead) == @side(seat) { return ahead }
  }

  none
}
