import random
import ./catalog { Declination, RightAscension }
import ./plain_sky { any_point, distance, moved, Point }
import ./sky { Azimuth, Degrees, Latitude, Sky }

const reported = Moment.from_seconds(1_800_000_000)

fn cover(azimuth: Azimuth, altitude: Degrees, now: Moment = reported) -> Cover {
  Cover([patch_around(Position { azimuth, altitude }, reported)], now)
}

test "a patch reaches 15° from its center, across north and over the zenith too" {
  expect cover(90, 40).hides(Position { azimuth: 90, altitude: each(25.01, 40, 54.99) })
  expect not cover(90, 40).hides(Position { azimuth: 90, altitude: each(24.99, 55.01) })
  expect cover(355, 10).hides(Position { azimuth: 5, altitude: 10 })
  expect cover(0, 85).hides(Position { azimuth: 180, altitude: 81 })
  expect not cover(90, 40).hides(Position { azimuth: 270, altitude: 40 })
}

test "a patch lasts for 30 minutes, and holds if the clock is set back" {
  center = Position { azimuth: 90, altitude: 40 }
  expect cover(90, 40, reported + 30m - 1ms).hides(center)
  expect not cover(90, 40, reported + 30m).hides(center)
  expect cover(90, 40, reported - 1h).hides(center)
}

test "the object that was reported stays hidden for as long as its patch lasts" (
  latitude: Latitude,
  ra: RightAscension,
  dec: Declination,
) {
  (object, later) = (sky.direction(ra, dec), reported + 30m - 1ms)
  patch = patch_around(Sky(latitude, 0.0, reported).position_of(object), reported)
  expect Cover([patch], later).hides(Sky(latitude, 0.0, later).position_of(object))
}

// The nearest position to a point, and exactly where that is.
pub fn rounded(point: Point) -> (Position, Point) {
  azimuth = (point.around * 100.0).round().to_int_clamped(0, 36_000) % 36_000
  altitude = (point.up * 100.0).round().to_int_clamped(-9_000, 9_000)
  position = Position { azimuth: Degrees.units(azimuth), altitude: Degrees.units(altitude) }
  (position, Point { around: F64(position.azimuth), up: F64(position.altitude) })
}

test "anywhere in the sky, a patch hides what's within 15° by a separate formula" (seed: u64) {
  var rng = random.new(seed)
  (center, middle) = rounded(any_point(edit rng))
  for away in [rng.float() * 180.0, rng.float() * 15.0, 14.98, 15.02] {
    (position, point) = rounded(moved(middle, rng.float() * 360.0, away))
    expect cover(center.azimuth, center.altitude).hides(position)
      == (distance(middle, point) <= 15.0)
  }
}
