// The sky by schoolbook trigonometry, for tests to compare with. It shares no code with sky.stet,
// and has no vectors. Every angle is in degrees.
import random

// A right ascension and a declination, or an azimuth and an altitude.
pub data Point { around: F64, up: F64 }

fn sin(degrees: F64) -> F64 { degrees.to_radians().sin() }
fn cos(degrees: F64) -> F64 { degrees.to_radians().cos() }
fn asin(sine: F64) -> F64 { sine.clamp(-1.0, 1.0).asin().to_degrees() }
fn atan2(y: F64, x: F64) -> F64 { y.atan2(x).to_degrees() }

// By the haversine formula.
pub fn distance(a: Point, b: Point) -> F64 {
  (across, along) = (sin((a.up - b.up) / 2.0), sin((a.around - b.around) / 2.0))
  2.0 * asin((across * across + cos(a.up) * cos(b.up) * along * along).abs().sqrt())
}

// Where one gets to by setting out on a bearing, clockwise from the pole.
pub fn moved(from: Point, bearing: F64, by: F64) -> Point {
  sideways = cos(from.up) * cos(by) - sin(from.up) * sin(by) * cos(bearing)
  Point {
    around: (from.around + atan2(sin(by) * sin(bearing), sideways)).floor_mod(360.0),
    up: asin(sin(from.up) * cos(by) + cos(from.up) * sin(by) * cos(bearing)),
  }
}

// The azimuth and altitude of J2000 coordinates. Precession slides a star along the ecliptic, which
// is good to 0.01° until 2060.
pub fn position(star: Point, latitude: F64, longitude: F64, now: Moment) -> Point {
  years = days(now) / 365.25
  ecliptic = tipped(star, 23.4393)
  slid = Point { ..ecliptic, around: ecliptic.around + years * 50.29 / 3_600.0 }
  seen_from(tipped(slid, -obliquity(now)), latitude, longitude, now)
}

// By chapter 25 of Meeus, whose series isn't the one in sky.stet.
pub fn sun(latitude: F64, longitude: F64, now: Moment) -> Point {
  centuries = days(now) / 36_525.0
  anomaly = 357.52911 + 35_999.05029 * centuries
  center = (1.914602 - 0.004817 * centuries) * sin(anomaly) + 0.019993 * sin(2.0 * anomaly)
  ecliptic = Point { around: 280.46077 + 36_000.76983 * centuries + center, up: 0.0 }
  seen_from(tipped(ecliptic, -obliquity(now)), latitude, longitude, now)
}

// Some second from 2000 to 2060.
pub fn any_moment(edit rng: random.Rng) -> Moment {
  Moment.from_seconds(946_728_000) + 1s * rng.below(60 * 31_557_600)
}

pub fn any_point(edit rng: random.Rng) -> Point {
  Point { around: rng.float() * 360.0, up: asin(rng.float() * 2.0 - 1.0) }
}

fn days(now: Moment) -> F64 { F64(now.ms()) / 86_400_000.0 - 10_957.5 }

fn obliquity(now: Moment) -> F64 { 23.4393 - 0.013 * days(now) / 36_525.0 }

// From the equator's coordinates to the ecliptic's, or back if the angle is negative.
fn tipped(point: Point, angle: F64) -> Point {
  Point { around, up } = point
  Point {
    around: atan2(sin(around) * cos(up) * cos(angle) + sin(up) * sin(angle), cos(around) * cos(up)),
    up: asin(sin(up) * cos(angle) - cos(up) * sin(angle) * sin(around)),
  }
}

fn seen_from(of_date: Point, latitude: F64, longitude: F64, now: Moment) -> Point {
  hour = 15.0 * (18.697374558 + 24.06570982441908 * days(now)) + longitude - of_date.around
  dec = of_date.up
  south = cos(dec) * cos(hour) * sin(latitude) - sin(dec) * cos(latitude)
  Point {
    around: 180.0 + atan2(cos(dec) * sin(hour), south),
    up: asin(sin(latitude) * sin(dec) + cos(latitude) * cos(dec) * cos(hour)),
  }
}
