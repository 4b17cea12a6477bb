// One frame of the stage as plain data, which tests can read and the files in paint/ can draw.
import ../rules/bats { Bat }
import ../rules/dice { Face, Ground, Weather }
import ./layout { Layout }
import ./point { Curve, Point }
import ./web { Web }

pub type Mood = calm | happy | begging | cross | asleep | ghost

pub data Actor {
  bat: Bat,
  at: Point,
  scale: F64,
  mood: Mood = :calm,
  // This is 0 for a bat that hangs by its feet, and 1 for one that's upright with its wings spread.
  flight: F64 = 0.0,
  opacity: F64 = 1.0,
}

pub data Die { ground: Ground, face: Face, at: Point, scale: F64, angle: F64 = 0.0 }

// A portion on its way from one bat to another.
pub data Parcel { giver: Bat, path: Curve, share: F64 }

// The light in the sky runs through these values.
pub const midnight = 0.0
pub const twilight = 1.0
pub const daylight = 2.0

pub data Picture {
  layout: Layout,
  weather: Weather,
  light: F64,
  actors: List<Actor>,
  dice: List<Die> = [],
  parcel: Parcel? = none,
  web: Web? = none,
}
