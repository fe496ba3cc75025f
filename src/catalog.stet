// What the organizer's catalog says about each object in the sky.
import ./names { Name }
import ./sky { Direction }

// Coordinates are in degrees, for the epoch J2000.
pub type RightAscension = F64 where 0.0 <= it <= 360.0, "must be 0 to 360 degrees"
pub type Declination = F64 where -90.0 <= it <= 90.0, "must be -90 to 90 degrees"

// A larger magnitude is fainter.
pub type Magnitude = F64 where -30.0 <= it <= 30.0, "must be -30 to 30"

pub table Kind | is_star: Bool {
  star         | true
  double_star  | true
  cluster      | false
  nebula       | false
  galaxy       | false
}

pub data Object {
  name: Name,
  kind: Kind,
  ra: RightAscension,
  dec: Declination,
  magnitude: Magnitude,
}

pub fn Object.direction(self) -> Direction { sky.direction(@ra, @dec) }
