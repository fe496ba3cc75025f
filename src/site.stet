// An observing site, and what its skyline hides.
import json { Json }
import ./catalog { Magnitude }
import ./names { Name }
import ./sky { Degrees, Latitude, Longitude, Position, Sky }

type Bearing = Degrees where 0 <= it <= 360
type Height = Degrees where 0 <= it <= 90

// A building, tree or hill. It hides the sky up to `altitude`, from the azimuth `from` clockwise to
// `to`, which may cross north.
pub data Rooftop { from: Bearing, to: Bearing, altitude: Height }
pub Rooftop is Json

// The rooftops may overlap, and be in any order. Between them the sky is open down to the horizon.
pub type Skyline = List<Rooftop> where it.size <= 360, "can have at most 360 rooftops"

// `naked_eye_magnitude` is the faintest star that can be picked out here without a finder.
pub data Site {
  name: Name,
  latitude: Latitude,
  longitude: Longitude,
  naked_eye_magnitude: Magnitude,
  skyline: Skyline,
}

pub fn Site.sky(self, now: Moment) -> Sky { Sky(@latitude, @longitude, now) }

pub fn is_above(skyline: [Rooftop], position: Position) -> Bool {
  claim result == clears(skyline, position)

  position.altitude > 0 and not skyline.any(rooftop => rooftop.hides(position))
}

fn Rooftop.hides(self, position: Position) -> Bool {
  if position.altitude > @altitude { return false }
  (@from <= position.azimuth <= @to)
    or (@from > @to and (position.azimuth >= @from or position.azimuth <= @to))
    or (@to == 360 and position.azimuth == 0)
}

// The rule as a member would check it: the position is over the horizon, and higher than each
// rooftop that's in its direction.
pub spec fn clears(skyline: [Rooftop], position: Position) -> Bool {
  position.altitude > 0 and every rooftop in skyline {
    if spans(rooftop, position.azimuth.units) { position.altitude > rooftop.altitude }
  }
}

// Turning clockwise from the rooftop's first edge, one reaches the azimuth no later than its last.
spec fn spans(rooftop: Rooftop, azimuth: Int) -> Bool {
  (first, last) = (rooftop.from.units, rooftop.to.units)
  width = if first <= last { last - first } else { last + 36_000 - first }
  (azimuth - first).floor_mod(36_000) <= width
}
