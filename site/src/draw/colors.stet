import ../rules/boat { Side }
import ../rules/heats { Medal }

pub const clash = "#ff5470"
pub const late = "#ffb347"
pub const late_area = "#85663a"
pub const early = "#62b8ff"
pub const early_area = "#356b98"
pub const rule = "#2c4d58"
pub const soft = "#b4c9ce"
pub const ink = "#eef4f2"
pub const night = "#0b1d24"

// Each rower wears one of these, by their id, wherever they appear.
pub const shirts: List<Literal> = [
  "#f7d46b", "#7cc8f2", "#f59bb8", "#9be08d", "#c3a8f7", "#f9a76a", "#6fe3d2", "#e9e4d8",
]

// Port is red and starboard is green, as a ship's lights are.
pub table of_side(side: Side) -> Literal {
  :port      => "#ff7a70"
  :starboard => "#5fe0a0"
}

pub table of_medal(medal: Medal) -> Literal {
  :gold   => "#ffd45e"
  :silver => "#d3dee4"
  :bronze => "#e09a66"
}
