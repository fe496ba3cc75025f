// Where things are in the sky, for a place and a time. The formulas are from Jean Meeus's
// Astronomical Algorithms.
//
// Nutation and aberration are left out, which moves a position by less than 0.02°. So is
// refraction, which only lifts an object further above the rooftops.
import vectors { Vec3, vec3 }
import ./geometry { degrees_between }
import ./moon_orbit

pub type Latitude = F64 where -90.0 <= it <= 90.0, "must be -90 to 90 degrees"

// East is positive.
pub type Longitude = F64 where -180.0 <= it <= 180.0, "must be -180 to 180 degrees"

// Angles that the rules compare are exact, so a reply shows the very numbers that were compared.
pub type Degrees = Decimal(2)

// This runs clockwise from north, so east is 90.
pub type Azimuth = Degrees where 0 <= it < 360

pub data Position { altitude: Degrees, azimuth: Azimuth }

// A unit vector.
pub type Direction = Vec3<F64>

// Takes a right ascension and a declination, or an azimuth and an altitude, in degrees.
pub fn direction(around: F64, up: F64) -> Direction {
  (turn, rise) = (around.to_radians(), up.to_radians())
  vec3(rise.cos() * turn.cos(), rise.cos() * turn.sin(), rise.sin())
}

pub fn Position.direction(self) -> Direction { direction(F64(@azimuth), F64(@altitude)) }

// The angle between two directions. It's rounded up, so that a hop never seems shorter than it is.
// A trillionth of a degree comes off first, or a float's error could turn 3° into 3.01°.
pub fn separation(a: Direction, b: Direction) -> Degrees {
  spec degrees = degrees_between((a.x, a.y, a.z), (b.x, b.y, b.z))
  claim -360 <= result <= 360 and F64(result.units) == (degrees * 100.0 - 1e-10).ceil()

  radians = a.cross(b).length().atan2(a.dot(b))
  rounded_up(radians.to_degrees() * 100.0 - 1e-10)
}

fn rounded_up(hundredths: F64) -> Degrees {
  claim -360 <= result <= 360 and F64(result.units) == hundredths.ceil()

  from_hundredths(hundredths.ceil())
}

fn to_degrees(radians: F64) -> Degrees { from_hundredths((radians.to_degrees() * 100.0).round()) }

fn from_hundredths(hundredths: F64) -> Degrees {
  Degrees.units(hundredths.to_int(-36_000, 36_000) else panic("an angle is within one turn"))
}

// The sky over one place at one moment. The vectors are its axes in J2000 coordinates.
pub type Sky { north: Direction, east: Direction, zenith: Direction, days: F64 }

pub fn Sky.new(latitude: Latitude, longitude: Longitude, now: Moment) -> Sky {
  days = days_since_j2000(now)
  meridian = sidereal_degrees(days) + longitude
  Sky {
    north: to_j2000(direction(meridian, latitude + 90.0), days),
    east: to_j2000(direction(meridian + 90.0, 0.0), days),
    zenith: to_j2000(direction(meridian, latitude), days),
    days,
  }
}

// Where a direction in J2000 coordinates is in this sky.
pub fn Sky.position_of(self, fixed: Direction) -> Position {
  (north, east, up) = (fixed.dot(@north), fixed.dot(@east), fixed.dot(@zenith))
  bearing = to_degrees(east.atan2(north))
  Position {
    altitude: to_degrees(up.atan2((north * north + east * east).sqrt())),
    azimuth: if bearing < 0 { bearing + 360 } else { bearing },
  }
}

pub fn Sky.sun(self) -> Position { @position_of(@toward_sun()) }

fn Sky.toward_sun(self) -> Direction {
  anomaly = (357.528 + 0.9856003 * @days).floor_mod(360.0).to_radians()
  mean_longitude = (280.460 + 0.9856474 * @days).floor_mod(360.0)
  longitude = mean_longitude + 1.915 * anomaly.sin() + 0.020 * (2.0 * anomaly).sin()
  from_ecliptic(direction(longitude, 0.0), @days)
}

// Its direction and position are as seen from the site. `lit` is the lit fraction of its disk.
pub data Moon { direction: Direction, position: Position, lit: F64 }

const earth_radius_km = 6_371.0
const sun_distance_km = 149_600_000.0

// How far terrestrial time is ahead of the clock. A minute's error moves the Moon by 0.01°.
const clock_lag_days = 70.0 / 86_400.0

pub fn Sky.moon(self) -> Moon {
  place = moon_orbit.place(@days + clock_lag_days)
  from_center = from_ecliptic(direction(place.longitude, place.latitude), @days).scale(place.km)
  sunlight = from_center - @toward_sun().scale(sun_distance_km)

  // It's so close that this is up to 1° lower.
  from_site = unit(from_center - @zenith.scale(earth_radius_km))
  Moon {
    direction: from_site,
    position: @position_of(from_site),
    lit: (1.0 + unit(sunlight).dot(unit(from_center))) / 2.0,
  }
}

fn unit(v: Vec3<F64>) -> Direction { v.scale(1.0 / v.length()) }

// From the ecliptic of the date to J2000 coordinates.
fn from_ecliptic(v: Direction, days: F64) -> Direction {
  tilt = (23.439 - 0.0000004 * days).to_radians()
  (sin, cos) = (tilt.sin(), tilt.cos())
  to_j2000(vec3(v.x, v.y * cos - v.z * sin, v.y * sin + v.z * cos), days)
}

fn days_since_j2000(now: Moment) -> F64 {
  (now - Moment.from_seconds(946_728_000)).float_seconds() / 86_400.0
}

// The right ascension that's on Greenwich's meridian.
fn sidereal_degrees(days: F64) -> F64 {
  centuries = days / 36_525.0
  (280.46061837 + 360.98564736629 * days + 0.000387933 * centuries * centuries).floor_mod(360.0)
}

// Undoes the precession of the Earth's axis, which moves the stars by a degree in 72 years.
fn to_j2000(of_date: Direction, days: F64) -> Direction {
  t = days / 36_525.0
  zeta = from_arcseconds(t * (2306.2181 + t * (0.30188 + t * 0.017998)))
  z = from_arcseconds(t * (2306.2181 + t * (1.09468 + t * 0.018203)))
  theta = from_arcseconds(t * (2004.3109 - t * (0.42665 + t * 0.041833)))
  turned(tilted(turned(of_date, -z), -theta), -zeta)
}

fn from_arcseconds(arcseconds: F64) -> F64 { (arcseconds / 3_600.0).to_radians() }

// Rotates eastward around the pole.
fn turned(v: Direction, radians: F64) -> Direction {
  (sin, cos) = (radians.sin(), radians.cos())
  vec3(v.x * cos - v.y * sin, v.x * sin + v.y * cos, v.z)
}

// Rotates the equinox toward the pole.
fn tilted(v: Direction, radians: F64) -> Direction {
  (sin, cos) = (radians.sin(), radians.cos())
  vec3(v.x * cos - v.z * sin, v.y, v.x * sin + v.z * cos)
}
