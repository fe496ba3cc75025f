// The patches of sky that members have reported cloudy.
import ./geometry { cosine_between, on_sphere }
import ./sky { Direction, Position }

// The sky turns 7.5° at most while a patch lasts, so the object that was reported stays inside it.
const radius_degrees = 15.0
const lifetime = 30m

// It stays where it was seen, while the stars move behind it.
pub data Patch { center: Position, until: Moment }

pub fn patch_around(center: Position, now: Moment) -> Patch {
  claim result.center == center and result.until == now + 30m

  Patch { center, until: now + lifetime }
}

// The patches that are over a site at one moment.
pub type Cover { centers: List<Direction> }

pub fn Cover.new(patches: [Patch], now: Moment) -> Cover {
  claim every position: Position { result.hides(position) == is_cloudy(patches, position, now) }

  prove every a: Position {
    every b: Position {
      is_within_radius(a.direction(), b.direction()) == is_within_15_degrees(a, b)
    }
  }

  Cover {
    centers: patches.filter(patch => now < patch.until).map(patch => patch.center.direction()),
  }
}

pub fn Cover.hides(self, position: Position) -> Bool {
  toward = position.direction()
  @centers.any(center => is_within_radius(center, toward))
}

const cosine_of_radius = radius_degrees.to_radians().cos()

fn is_within_radius(a: Direction, b: Direction) -> Bool { a.dot(b) >= cosine_of_radius }

pub spec fn is_cloudy(patches: [Patch], position: Position, now: Moment) -> Bool {
  any patch in patches {
    now < patch.until and is_within_15_degrees(patch.center, position)
  }
}

pub spec fn is_within_15_degrees(a: Position, b: Position) -> Bool {
  cosine_between(
    on_sphere(F64(a.azimuth), F64(a.altitude)),
    on_sphere(F64(b.azimuth), F64(b.altitude)),
  ) >= 0.9659258262890683
}
