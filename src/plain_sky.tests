// The sky by schoolbook trigonometry, for tests to compare with. It shares no code with sky.stet,
// and has no vectors. Every angle is in degrees.
import random

// A right ascension and a declination, or an azimuth and an altitude.
pub data Point { around: F64, up: F64 }

fn sin(degrees: F64) -> F64 { degrees.to_radians().sin() }
fn cos(degrees: F64) -> F64 { degrees.to_radians().cos() }
fn asin(sine: F64) -> F64 { sine.clamp(-1.0, 1.0).asin().to_degrees() }
fn atan2(y: F64, x: F64) -> F64 { y.atan2(x).to_degrees() }

// By the haversine formula.
pub fn distance(a: Point, b: Point) -> F64 {
  (across, along) = (sin((a.up - b.up) / 2.0), sin((a.around - b.around) / 2.0))
  2.0 * asin((across * across + cos(a.up) * cos(b.up) * along * along).abs().sqrt())
}

// Where one gets to by setting out on a bearing, clockwise from the pole.
pub fn moved(from: Point, bearing: F64, by: F64) -> Point {
  sideways = cos(from.up) * cos(by) - sin(from.up) * sin(by) * cos(bearing)
  Point {
    around: (from.around + atan2(sin(by) * sin(bearing), sideways)).floor_mod(360.0),
    up: asin(sin(from.up) * cos(by) + cos(from.up) * sin(by) * cos(bearing)),
  }
}

// The azimuth and altitude of J2000 coordinates. Precession slides a star along the ecliptic, which
// is good to 0.01° until 2060.
pub fn position(star: Point, latitude: F64, longitude: F64, now: Moment) -> Point {
  ecliptic = tipped(star, 23.4393)
  slid = Point { ..ecliptic, around: ecliptic.around + precession(now) }
  seen_from(tipped(slid, -obliquity(now)), latitude, longitude, now)
}

// The J2000 coordinates of an azimuth and an altitude.
pub fn coordinates(place: Point, latitude: F64, longitude: F64, now: Moment) -> Point {
  zenith = Point { around: sidereal(now) + longitude, up: latitude }
  ecliptic = tipped(moved(zenith, place.around, 90.0 - place.up), obliquity(now))
  tipped(Point { ..ecliptic, around: ecliptic.around - precession(now) }, -23.4393)
}

pub fn sun(latitude: F64, longitude: F64, now: Moment) -> Point {
  seen_from(tipped(sun_on_ecliptic(now), -obliquity(now)), latitude, longitude, now)
}

// By chapter 25 of Meeus, whose series isn't the one in sky.stet.
fn sun_on_ecliptic(now: Moment) -> Point {
  centuries = days(now) / 36_525.0
  anomaly = 357.52911 + 35_999.05029 * centuries
  center = (1.914602 - 0.004817 * centuries) * sin(anomaly) + 0.019993 * sin(2.0 * anomaly)
  Point { around: 280.46077 + 36_000.76983 * centuries + center, up: 0.0 }
}

// After Paul Schlyter: a Kepler ellipse and its largest disturbances, which is good to a few
// arcminutes. The distance is in Earth radii.
fn moon_on_ecliptic(now: Moment) -> (Point, F64) {
  day = days(now) + 1.5
  (node, perigee) = (125.1228 - 0.0529538083 * day, 318.0634 + 0.1643573223 * day)
  (m, e) = (115.3654 + 13.0649929509 * day, 0.0549)
  var eccentric = m
  for _ in 0..8 { eccentric = m + (e * sin(eccentric)).to_degrees() }

  along = perigee + atan2((1.0 - e * e).sqrt() * sin(eccentric), cos(eccentric) - e)
  s = 356.0470 + 0.9856002585 * day
  (d, f) = (m + perigee + node - (s + 282.9404 + 0.0000470935 * day), m + perigee)
  around = [
    node + atan2(sin(along) * cos(5.1454), cos(along)),
    -1.274 * sin(m - 2.0 * d) + 0.658 * sin(2.0 * d) - 0.186 * sin(s),
    -0.059 * sin(2.0 * m - 2.0 * d) - 0.057 * sin(m - 2.0 * d + s) + 0.053 * sin(m + 2.0 * d),
    0.046 * sin(2.0 * d - s) + 0.041 * sin(m - s) - 0.035 * sin(d) - 0.031 * sin(m + s),
    -0.015 * sin(2.0 * f - 2.0 * d) - 0.011 * sin(m - 4.0 * d) + 0.024 * sin(m - 2.0 * f),
  ].sum()
  up = [
    asin(sin(along) * sin(5.1454)),
    -0.173 * sin(f - 2.0 * d) - 0.055 * sin(m - f - 2.0 * d) - 0.046 * sin(m + f - 2.0 * d),
    0.033 * sin(f + 2.0 * d) + 0.009 * sin(m - f + 2.0 * d) + 0.008 * sin(2.0 * d - s - f),
  ].sum()
  earth_radii = 60.2666 * (1.0 - e * cos(eccentric)) - 0.58 * cos(m - 2.0 * d) - 0.46 * cos(2.0 * d)
  (Point { around, up }, earth_radii)
}

pub fn moon(latitude: F64, longitude: F64, now: Moment) -> Point {
  (ecliptic, earth_radii) = moon_on_ecliptic(now)
  central = seen_from(tipped(ecliptic, -obliquity(now)), latitude, longitude, now)
  Point { ..central, up: atan2(sin(central.up) - 1.0 / earth_radii, cos(central.up)) }
}

// The lit fraction of the Moon's disk, if the Sun were infinitely far. That's good to 0.0015.
pub fn lit(now: Moment) -> F64 {
  (1.0 - cos(distance(moon_on_ecliptic(now).0, sun_on_ecliptic(now)))) / 2.0
}

// What lights the sky over a place at one moment.
pub data Lights { sun: Point, moon: Point, lit: F64 }

pub fn lights(latitude: F64, longitude: F64, now: Moment) -> Lights {
  Lights { sun: sun(latitude, longitude, now), moon: moon(latitude, longitude, now), lit: lit(now) }
}

// The magnitudes that twilight and moonlight take at an azimuth and an altitude.
pub fn Lights.glow_at(self, place: Point) -> F64 {
  twilight = if @sun.up > -14.0 { (@sun.up + 14.0) / 4.0 } else { 0.0 }
  near = max(30.0 - distance(place, @moon), 0.0)
  twilight + if @moon.up > 0.0 { @lit.powi(2) * (1.0 + near / 15.0) } else { 0.0 }
}

pub fn haze_at(altitude: F64, haze: F64) -> F64 { haze / sin(altitude) - haze }

// Some second from 2000 to 2060.
pub fn any_moment(edit rng: random.Rng) -> Moment {
  Moment.from_seconds(946_728_000) + 1s * rng.below(60 * 31_557_600)
}

pub fn any_point(edit rng: random.Rng) -> Point {
  Point { around: rng.float() * 360.0, up: asin(rng.float() * 2.0 - 1.0) }
}

fn days(now: Moment) -> F64 { F64(now.ms()) / 86_400_000.0 - 10_957.5 }

fn sidereal(now: Moment) -> F64 { 15.0 * (18.697374558 + 24.06570982441908 * days(now)) }

fn precession(now: Moment) -> F64 { days(now) / 365.25 * 50.29 / 3_600.0 }

fn obliquity(now: Moment) -> F64 { 23.4393 - 0.013 * days(now) / 36_525.0 }

// From the equator's coordinates to the ecliptic's, or back if the angle is negative.
fn tipped(point: Point, angle: F64) -> Point {
  Point { around, up } = point
  Point {
    around: atan2(sin(around) * cos(up) * cos(angle) + sin(up) * sin(angle), cos(around) * cos(up)),
    up: asin(sin(up) * cos(angle) - cos(up) * sin(angle) * sin(around)),
  }
}

fn seen_from(of_date: Point, latitude: F64, longitude: F64, now: Moment) -> Point {
  hour = sidereal(now) + longitude - of_date.around
  dec = of_date.up
  south = cos(dec) * cos(hour) * sin(latitude) - sin(dec) * cos(latitude)
  Point {
    around: 180.0 + atan2(cos(dec) * sin(hour), south),
    up: asin(sin(latitude) * sin(dec) + cos(latitude) * cos(dec) * cos(hour)),
  }
}
