import time

// At this midnight on the equator, an object at right ascension 90° + n is n degrees up in the
// west, and sets in 4n minutes.
const midnight = time.parse("2000-03-21T00:04:42Z") else panic("that's a time")

const equator = Site {
  name: "Roof",
  latitude: 0.0,
  longitude: 0.0,
  naked_eye_magnitude: 3.0,
  skyline: [],
}

test "the time left is rounded down to 5 minutes, and is at most three hours" {
  cases = [(1.2, 0), (1.3, 5), (14.9, 55), (15.1, 60), (45.0, 175), (45.2, 180), (80.0, 180)]
  for (degrees_up, minutes) in cases {
    object = sky.direction(90.0 + degrees_up, 0.0)
    expect Forecast(equator, midnight).minutes_left(object, []) == minutes
  }
}

test "an object's time is up when it goes behind a tower, though it comes out again" {
  // From 20° north, this one is 70° up at its highest, which is due south and 40 minutes from now.
  skyline: List<Rooftop> = [Rooftop { from: 179, to: 190, altitude: 75 }]
  north = Site { ..equator, latitude: 20.0, skyline }
  object = sky.direction(190.0, 0.0)
  expect Forecast(north, midnight).minutes_left(object, skyline) == 35
  expect Forecast(north, midnight + 1h).minutes_left(object, skyline) == 180
}
