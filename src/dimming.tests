import random
import time
import ./plain_sky { any_moment, any_point }
import ./sky { Latitude, Longitude }

const roof = Site {
  name: "Roof",
  latitude: 40.0,
  longitude: 0.0,
  naked_eye_magnitude: 3.0,
  skyline: [],
}

const moonless = time.parse("2027-01-07T00:00:00Z") else panic("that's a time")
const full_moon = time.parse("2027-01-22T00:00:00Z") else panic("that's a time")

test "haze takes nothing overhead, and there's no dimmed magnitude from the horizon down" {
  cases: List<(Degrees, Dimmed?)> = [
    (90, 6),
    (30, 6.3),
    (10, 7.43),
    (0.01, 1_724.57),
    (0, none),
    (-90, none),
  ]
  for (altitude, dimmed) in cases {
    expect Dimming(roof, moonless).dim(sky.direction(0.0, 0.0), 6.0, altitude) == dimmed
  }
}

test "the full Moon takes nearly 3 magnitudes from an object at its very center" {
  for second in 0..100 {
    now = full_moon + 1s * second
    expect dimmed_at(Site { ..roof, haze: 0.0 }, now, roof.sky(now).moon().direction, 6.0) == 8.97
  }
}

test "a dimmed magnitude is within a limit that's written the same, and a fainter one isn't" {
  for hundredths in -3_000..=3_000 {
    dimmed = Dimmed.units(hundredths)
    limit = "{dimmed}".to_float() else panic("that's a number")
    expect is_within(dimmed, limit) and not is_within(dimmed + 0.01, limit)
  }
}

test "nothing looks brighter than the catalog says, at any place or time" (
  latitude: Latitude,
  longitude: Longitude,
  haze: Haze,
  now: Moment,
  ra: Longitude,
  dec: Latitude,
  magnitude: Magnitude,
) {
  place = Site { ..roof, latitude, longitude, haze }
  if dimmed_at(place, now, sky.direction(ra, dec), magnitude) is some(dimmed) {
    expect F64(dimmed) >= magnitude - 0.005001
  }
}

test "anywhere, by day or night, objects are dimmed as separate formulas say" (
  latitude: Latitude,
  longitude: Longitude,
  haze: Haze,
  seed: u64,
) {
  var rng = random.new(seed)
  place = Site { ..roof, latitude, longitude, haze }
  for _ in 0..200 {
    (now, star) = (any_moment(edit rng), any_point(edit rng))
    seen = plain_sky.position(star, latitude, longitude, now)
    lights = plain_sky.lights(latitude, longitude, now)

    // The two skies differ by 0.02° for a star and 0.07° for the Moon, so these may be up in only
    // one.
    if seen.up.abs() <= 0.02 or lights.moon.up.abs() <= 0.07 { continue }

    dimmed = dimmed_at(place, now, sky.direction(star.around, star.up), 6.0)
    expect (dimmed is none) == (seen.up < 0.0)
    lost = F64(dimmed else continue) - 6.0 - lights.glow_at(seen)
    expect plain_sky.haze_at(seen.up + 0.02, haze) - 0.02
      <= lost
      <= plain_sky.haze_at(seen.up - 0.02, haze) + 0.02
  }
}
