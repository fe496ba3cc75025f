// The numbered examples are worked in Meeus's Astronomical Algorithms.
import random
import time
import ./plain_sky { any_moment, any_point, distance, moved, Point }

fn at(text: Str) -> Moment { time.parse(text) else panic("that's a time") }

test "sidereal time matches example 12.b" {
  expect sidereal_degrees(days_since_j2000(at("1987-04-10T19:21:00Z"))).is_near(128.7378734, 1e-6)
}

test "precession matches example 21.b" {
  undone = to_j2000(direction(41.547214, 49.348483), days_since_j2000(at("2028-11-13T04:33:36Z")))
  expect (undone - direction(41.054063, 49.227750)).length() < 1e-7
}

test "Venus from Washington matches example 13.b" {
  now = at("1987-04-10T19:21:00Z")
  venus = to_j2000(direction(347.3193375, -6.719892), days_since_j2000(now))
  position = Sky(38.921389, -77.065556, now).position_of(venus)
  expect position == Position { altitude: 15.12, azimuth: 248.03 }
}

test "the Sun matches example 25.a" {
  now = at("1992-10-13T00:00:00Z")
  sun = to_j2000(direction(198.38083, -7.78507), days_since_j2000(now))
  sky = Sky(-33.87, 151.21, now)
  expect separation(sky.sun().direction(), sky.position_of(sun).direction()) <= 0.02
}

test "the Moon matches examples 47.a and 48.a" {
  now = at("1992-04-12T00:00:00Z")
  place = moon_orbit.place(days_since_j2000(now))
  expect (place.longitude - 133.162655).abs() < 0.01 and (place.latitude + 3.229126).abs() < 0.01
  expect (place.km - 368_409.7).abs() < 200.0
  expect (Sky(0.0, 0.0, now).moon().lit - 0.6786).abs() < 0.0005
}

test "the Moon is dark and in front of the Sun, where and when an eclipse is greatest" {
  (when, latitude, longitude) = each(
    ("2001-06-21T12:03:42Z", -11.3, 2.7),
    ("2017-08-21T18:25:32Z", 37.0, -87.7),
    ("2021-12-04T07:33:28Z", -76.8, -46.2),
    ("2045-08-12T17:41:20Z", 25.9, -78.5),
    ("2060-04-30T10:08:30Z", 28.0, 20.9),
  )
  sky = Sky(latitude, longitude, at(when))
  expect distance(sky.moon().position.point(), sky.sun().point()) < 0.03
  expect sky.moon().lit < 0.001
}

test "London's Sun is due south and 62° up at midsummer noon" {
  sun = Sky(51.5, 0.0, at("2027-06-21T12:01:48Z")).sun()
  expect (sun.altitude - 61.94).abs() <= 0.02 and (sun.azimuth - 180).abs() <= 0.05
}

test "the Pole Star stays in the north, as high as the latitude" {
  now = at("2027-01-06T00:00:00Z") + 1h * each(0..24)
  polaris = Sky(40.0, -74.0, now).position_of(direction(37.9546, 89.2641))
  expect 39.3 < polaris.altitude < 40.7 and (polaris.azimuth < 1 or polaris.azimuth > 359)
}

test "a separation is rounded up, and goes the short way round" {
  expect separation(direction(359.0, 0.0), direction(1.001, 0.0)) == 2.01
  expect separation(direction(0.0, 89.0), direction(180.0, 88.995)) == 2.01
  expect separation(direction(10.0, 20.0), direction(10.0, 20.0)) == 0
}

test "any place and time has a position that's in range" (
  latitude: Latitude,
  longitude: Longitude,
  now: Moment,
  ra: Longitude,
  dec: Latitude,
) {
  sky = Sky(latitude, longitude, now)
  for position in [sky.position_of(direction(ra, dec)), sky.sun(), sky.moon().position] {
    expect -90 <= position.altitude <= 90 and 0 <= position.azimuth < 360
  }
}

fn Position.point(self) -> Point { Point { around: F64(@azimuth), up: F64(@altitude) } }

test "from anywhere on Earth, stars and the Sun are where separate formulas put them" (
  latitude: Latitude,
  longitude: Longitude,
  seed: u64,
) {
  var rng = random.new(seed)
  for _ in 0..20 {
    (now, star) = (any_moment(edit rng), any_point(edit rng))
    sky = Sky(latitude, longitude, now)
    position = sky.position_of(direction(star.around, star.up))
    expect distance(position.point(), plain_sky.position(star, latitude, longitude, now)) < 0.02
    expect distance(sky.sun().point(), plain_sky.sun(latitude, longitude, now)) < 0.02
  }
}

test "from anywhere on Earth, the Moon's place and phase are what separate formulas make them" (
  latitude: Latitude,
  longitude: Longitude,
  seed: u64,
) {
  var rng = random.new(seed)
  for _ in 0..20 {
    now = any_moment(edit rng)
    moon = Sky(latitude, longitude, now).moon()
    expect distance(moon.position.point(), plain_sky.moon(latitude, longitude, now)) < 0.07
    expect (moon.lit - plain_sky.lit(now)).abs() < 0.003
  }
}

test "a separation is the true angle rounded up, at any size and anywhere in the sky" (seed: u64) {
  var rng = random.new(seed)
  for scale in [0.02, 1.0, 10.0, 179.0] {
    (from, angle) = (any_point(edit rng), rng.float() * scale)
    to = moved(from, rng.float() * 360.0, angle)
    rounded = F64(separation(direction(from.around, from.up), direction(to.around, to.up)))
    expect angle - 1e-9 <= rounded < angle + 0.01 + 1e-9
  }
}
