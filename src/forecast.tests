import random
import time
import ./plain_sky { any_moment, any_point }
import ./site { Rooftop }
import ./sky { Azimuth, Degrees, Latitude, Longitude, Position }

// At this midnight on the equator, an object at right ascension 90° + n is n degrees up in the
// west, and sets in 4n minutes.
const midnight = time.parse("2000-03-21T00:04:42Z") else panic("that's a time")

const equator = Site {
  name: "Roof",
  latitude: 0.0,
  longitude: 0.0,
  naked_eye_magnitude: 3.0,
  skyline: [],
  haze: 0.0,
}

// The time left for an object that's too bright to fade.
fn Forecast.minutes_up(self, object: Direction) -> Int { @minutes_left(object, 0.0, 30.0) }

test "the time left is rounded down to 5 minutes, and is at most three hours" {
  cases = [(1.2, 0), (1.3, 5), (14.9, 55), (15.1, 60), (45.0, 175), (45.2, 180), (80.0, 180)]
  for (degrees_up, minutes) in cases {
    object = sky.direction(90.0 + degrees_up, 0.0)
    expect Forecast(equator, midnight).minutes_up(object) == minutes
  }
}

test "an object's time is up when it goes behind a tower, though it comes out again" {
  // From 20° north, this one is 70° up at its highest, which is due south and 40 minutes from now.
  skyline: List<Rooftop> = [Rooftop { from: 179, to: 190, altitude: 75 }]
  north = Site { ..equator, latitude: 20.0, skyline }
  object = sky.direction(190.0, 0.0)
  expect Forecast(north, midnight).minutes_up(object) == 35
  expect Forecast(north, midnight + 1h).minutes_up(object) == 180
}

test "a mast with no width is seen, even due north or a hair from the zenith" {
  // These cross the meridian in 42 minutes.
  (dec, bearing) = each((30.0, 0), (30.0, 36_000), (-30.0, 18_000), (0.03, 0), (-0.03, 18_000))
  mast = Rooftop { from: Degrees.units(bearing), to: Degrees.units(bearing), altitude: 90 }
  forecast = Forecast(Site { ..equator, skyline: [mast] }, midnight)
  expect forecast.minutes_up(sky.direction(190.5, dec)) == 40
}

test "an object that only tops a mast in the middle of a step isn't hidden by it" {
  // It's 89.5° up as it crosses the meridian, and 89.2° at the looks before and after.
  object = sky.direction(190.65, -0.5)
  cases: List<(Degrees, Int)> = [(89.45, 180), (89.55, 40)]
  for (altitude, minutes) in cases {
    place = Site { ..equator, skyline: [Rooftop { from: 175, to: 185, altitude }] }
    expect Forecast(place, midnight).minutes_up(object) == minutes
  }
}

// Where the object is at each second of the next three hours.
fn watch(object: Direction, place: Site, now: Moment) -> List<Position> {
  List.filled_by(3 * 3_600 + 1, second => place.sky(now + 1s * second).position_of(object))
}

// One that's up. Half of them pass close to the zenith, where the azimuth swings around in seconds.
fn any_object(place: Site, now: Moment, edit rng: random.Rng) -> Direction {
  passing = place.sky(now + 1s * rng.below(3_600))
  altitude_to_reach: Degrees = if rng.below(2) == 0 { 88.5 } else { 15 }
  loop {
    point = any_point(edit rng)
    object = sky.direction(point.around, point.up)
    if passing.position_of(object).altitude >= altitude_to_reach { return object }
  }
}

// Its edges and its top are each from a hair to a few degrees away from the position.
fn any_rooftop_near(position: Position, edit rng: random.Rng) -> Rooftop {
  (across, up) = ([4, 30, 300][rng.below(3)], [4, 30, 300][rng.below(3)])
  from = position.azimuth.units - rng.below(across)
  Rooftop {
    from: Degrees.units(from.floor_mod(36_000)),
    to: Degrees.units((from + rng.below(2 * across)).floor_mod(36_000)),
    altitude: Degrees.units((position.altitude.units + rng.below(2 * up) - up).clamp(0, 9_000)),
  }
}

// There's no open sky for 0.02° above the position, or to either side of it.
fn is_well_hidden(skyline: [Rooftop], position: Position) -> Bool {
  if site.is_above(skyline, Position { ..position, altitude: position.altitude + 0.02 }) {
    return false
  }

  reach = (2.0 / F64(position.altitude).to_radians().cos()).to_int_clamped(2, 18_000)
  every step in -reach..=reach {
    not site.is_above(skyline, Position { ..position, azimuth: turned(position, step) })
  }
}

fn turned(position: Position, hundredths: Int) -> Azimuth {
  Degrees.units((position.azimuth.units + hundredths).floor_mod(36_000))
}

test "watched every second, an object stays up for its minutes, and not for 5 more" (
  latitude: Latitude,
  longitude: Longitude,
  seed: u64,
) {
  var rng = random.new(seed), place = Site { ..equator, latitude, longitude }
  var now = any_moment(edit rng)
  while minutes_of_dark(place, now) < 180 { now = any_moment(edit rng) }

  object = any_object(place, now, edit rng)
  seen = watch(object, place, now)
  for _ in 0..30 {
    skyline = List.filled_by(1 + rng.below(4), _ => {
      any_rooftop_near(seen[rng.below([300, 3_600, seen.size][rng.below(3)])], edit rng)
    })

    place.skyline = skyline
    forecast = Forecast(place, now)
    minutes = forecast.minutes_up(object)
    expect not seen[..60 * minutes].any(position => is_well_hidden(skyline, position))
    expect minutes == 180 or meets(skyline, seen[..=60 * (minutes + 5)])
    expect forecast.clears_skyline_for_a_step(object) == (minutes > 0)
  }
}

// Whether the object is hidden at some second, or on its way from one second's azimuth to the next.
fn meets(skyline: [Rooftop], seen: [Position]) -> Bool {
  for second in 1..seen.size {
    (a, b) = (seen[second - 1], seen[second])
    turn = (b.azimuth.units - a.azimuth.units + 18_000).floor_mod(36_000) - 18_000
    for step in min(turn, 0)..=max(turn, 0) {
      azimuth = turned(a, step)
      if not site.is_above(skyline, Position { azimuth, altitude: min(a.altitude, b.altitude) }) {
        return true
      }
    }
  }

  false
}
