// An observing site, and what its skyline hides.
import json { Json }
import ./catalog { Magnitude }
import ./names { Name }
import ./sky { Azimuth, Degrees, Latitude, Longitude, Position, Sky }

type Bearing = Degrees where 0 <= it <= 360
type Height = Degrees where 0 <= it <= 90

// A building, tree or hill. It hides the sky up to `altitude`, from the azimuth `from` clockwise to
// `to`, which may cross north.
pub data Rooftop { from: Bearing, to: Bearing, altitude: Height }
pub Rooftop is Json

// The rooftops may overlap, and be in any order. Between them the sky is open down to the horizon.
pub type Skyline = List<Rooftop> where it.size <= 360, "can have at most 360 rooftops"

// The magnitudes that are lost in as much air as there is overhead.
pub type Haze = F64 where 0.0 <= it <= 1.0, "must be 0 to 1"

// `naked_eye_magnitude` is the faintest star that can be picked out here without a finder.
pub data Site {
  name: Name,
  latitude: Latitude,
  longitude: Longitude,
  naked_eye_magnitude: Magnitude,
  skyline: Skyline,
  haze: Haze = 0.3,
}

pub fn Site.sky(self, now: Moment) -> Sky { Sky(@latitude, @longitude, now) }

pub fn is_above(skyline: [Rooftop], position: Position) -> Bool {
  claim result == clears(skyline, position)

  position.altitude > 0 and not skyline.any(rooftop => rooftop.hides(position))
}

pub fn Rooftop.hides(self, position: Position) -> Bool {
  claim result == not clears_rooftop(self, position)

  if position.altitude > @altitude { return false }
  (@from <= position.azimuth <= @to)
    or (@from > @to and (position.azimuth >= @from or position.azimuth <= @to))
    or (@to == 360 and position.azimuth == 0)
}

pub fn Rooftop.has_width(self) -> Bool {
  claim result == any azimuth: Int { spans(self, azimuth) and spans(self, azimuth + 1) }

  prove spans(self, @from.units)
  turn(@from, @to) > 0
}

// The sky between two positions: from the azimuth `from` clockwise for `width`, which is the short
// way round, and from the lower one's altitude upward.
pub type Sweep { from: Azimuth, width: Degrees, altitude: Degrees }

pub fn Sweep.new(a: Position, b: Position) -> Sweep {
  claim every rooftop: Rooftop { rooftop.meets(result) or passes_over(rooftop, a, b) }

  (first, last) = if turn(a.azimuth, b.azimuth) < 180 { (a, b) } else { (b, a) }
  Sweep {
    from: first.azimuth,
    width: turn(first.azimuth, last.azimuth),
    altitude: min(a.altitude, b.altitude),
  }
}

pub fn Rooftop.meets(self, sweep: Sweep) -> Bool {
  sweep.altitude <= @altitude
    and (turn(sweep.from, @from) <= sweep.width or turn(@from, sweep.from) <= turn(@from, @to))
}

// How far the position's azimuth is from the nearer edge of the rooftop.
pub fn Rooftop.gap_to(self, position: Position) -> Degrees {
  (first, last) = (turn(@from, position.azimuth), turn(@to, position.azimuth))
  min(min(first, 360 - first), min(last, 360 - last))
}

// The clockwise angle from one bearing to another.
fn turn(from: Bearing, to: Bearing) -> Degrees {
  if from <= to { to - from } else { to + 360 - from }
}

// The rule as a member would check it: the position is over the horizon, and higher than each
// rooftop that's in its direction.
pub spec fn clears(skyline: [Rooftop], position: Position) -> Bool {
  position.altitude > 0 and every rooftop in skyline { clears_rooftop(rooftop, position) }
}

pub spec fn clears_rooftop(rooftop: Rooftop, position: Position) -> Bool {
  if spans(rooftop, position.azimuth.units) { position.altitude > rooftop.altitude }
}

// If the rooftop is anywhere on the short way from one azimuth to the other, both are higher.
pub spec fn passes_over(rooftop: Rooftop, a: Position, b: Position) -> Bool {
  start = a.azimuth.units
  end = start + (b.azimuth.units - start + 18_000).floor_mod(36_000) - 18_000
  every azimuth in min(start, end)..=max(start, end) {
    if spans(rooftop, azimuth) {
      a.altitude > rooftop.altitude and b.altitude > rooftop.altitude
    }
  }
}

// Turning clockwise from the rooftop's first edge, one reaches the azimuth no later than its last.
spec fn spans(rooftop: Rooftop, azimuth: Int) -> Bool {
  (first, last) = (rooftop.from.units, rooftop.to.units)
  width = if first <= last { last - first } else { last + 36_000 - first }
  (azimuth - first).floor_mod(36_000) <= width
}
