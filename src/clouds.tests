import ./catalog { Declination, RightAscension }
import ./sky { Azimuth, Degrees, Latitude, Sky }

const reported = Moment.from_seconds(1_800_000_000)

fn cover(azimuth: Azimuth, altitude: Degrees, now: Moment = reported) -> Cover {
  Cover([patch_around(Position { azimuth, altitude }, reported)], now)
}

test "a patch reaches 15° from its center, across north and over the zenith too" {
  expect cover(90, 40).hides(Position { azimuth: 90, altitude: each(25.01, 40, 54.99) })
  expect not cover(90, 40).hides(Position { azimuth: 90, altitude: each(24.99, 55.01) })
  expect cover(355, 10).hides(Position { azimuth: 5, altitude: 10 })
  expect cover(0, 85).hides(Position { azimuth: 180, altitude: 81 })
  expect not cover(90, 40).hides(Position { azimuth: 270, altitude: 40 })
}

test "a patch lasts for 30 minutes, and holds if the clock is set back" {
  center = Position { azimuth: 90, altitude: 40 }
  expect cover(90, 40, reported + 30m - 1ms).hides(center)
  expect not cover(90, 40, reported + 30m).hides(center)
  expect cover(90, 40, reported - 1h).hides(center)
}

test "the object that was reported stays hidden for as long as its patch lasts" (
  latitude: Latitude,
  ra: RightAscension,
  dec: Declination,
) {
  (object, later) = (sky.direction(ra, dec), reported + 30m - 1ms)
  patch = patch_around(Sky(latitude, 0.0, reported).position_of(object), reported)
  expect Cover([patch], later).hides(Sky(latitude, 0.0, later).position_of(object))
}
