// How the boat and its oars lie at one moment. Lengths are in meters and angles in degrees.
import ../rules/boat { seat_count }

// `reach` is 1 at the catch, and -1 when the blade comes out.
pub data Oar { reach: F64 = 0.0, is_buried: Bool = false }

pub data Pose {
  oars: List<Oar>,
  distance: F64 = 0.0,
  drift: F64 = 0.0,
  heading: F64 = 0.0,
  roll: F64 = 0.0,
}

pub const at_rest = Pose { oars: List.filled(seat_count, Oar {}) }
