// How faint an object looks through haze, twilight and moonlight.
import ./catalog { Magnitude }
import ./site { Haze, Site }
import ./sky { Degrees, Direction, Moon }

// It's exact, so a reply shows the very number that was compared. Near the horizon it can be in the
// thousands, so it isn't a Magnitude.
pub type Dimmed = Decimal(2)

// Returns none if the object is at or below altitude 0.
pub fn dimmed_at(site: Site, now: Moment, object: Direction, magnitude: Magnitude) -> Dimmed? {
  Dimming(site, now).dim(object, magnitude, site.sky(now).position_of(object).altitude)
}

// Equal is within.
pub fn is_within(dimmed: Dimmed?, limit: Magnitude) -> Bool {
  dimmed is some(magnitude) and F64(magnitude) <= limit
}

// What dims the objects over one site at one moment.
pub type Dimming { haze: Haze, sun_altitude: Degrees, moon: Moon }

pub fn Dimming.new(site: Site, now: Moment) -> Dimming {
  overhead = site.sky(now)
  Dimming { haze: site.haze, sun_altitude: overhead.sun().altitude, moon: overhead.moon() }
}

pub fn Dimming.dim(self, object: Direction, magnitude: Magnitude, altitude: Degrees) -> Dimmed? {
  claim (result is none) == (altitude <= 0)

  if altitude <= 0 { return none }
  total = magnitude + @by_haze(altitude) + @by_twilight() + @by_moonlight(object)
  Dimmed.units((total * 100.0).round().to_int() else panic("it's at least 0.01° up"))
}

fn Dimming.by_haze(self, altitude: Degrees) -> F64 {
  @haze * (1.0 / F64(altitude).to_radians().sin() - 1.0)
}

fn Dimming.by_twilight(self) -> F64 { 0.25 * max(F64(@sun_altitude) + 14.0, 0.0) }

// How far the Moon's glare reaches.
const glare_degrees = 30.0
const cosine_of_glare = glare_degrees.to_radians().cos()

fn Dimming.by_moonlight(self, object: Direction) -> F64 {
  if @moon.position.altitude <= 0 { return 0.0 }

  // At the Moon's very center, rounding can take the product past 1.
  cosine = min(object.dot(@moon.direction), 1.0)
  near = if cosine > cosine_of_glare { glare_degrees - cosine.acos().to_degrees() } else { 0.0 }
  @moon.lit * @moon.lit * (1.0 + near / 15.0)
}
