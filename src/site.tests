import ./sky { Azimuth }

fn is_seen(skyline: [Rooftop], azimuth: Azimuth, altitude: Degrees) -> Bool {
  is_above(skyline, Position { azimuth, altitude })
}

test "with no rooftops, the horizon is the skyline" {
  expect is_seen([], 10, 0.01) and not is_seen([], 10, 0) and not is_seen([], 10, -20)
}

test "a rooftop hides its own edges, and nothing past them" {
  block = [Rooftop { from: 100, to: 140, altitude: 30 }]
  expect not is_seen(block, each(100, 120, 140), 30)
  expect is_seen(block, 99.99, 5) and is_seen(block, 140.01, 5) and is_seen(block, 120, 30.01)
}

test "a rooftop may cross north, or go all the way round" {
  block = [Rooftop { from: 350, to: 10, altitude: 30 }]
  expect not is_seen(block, each(350, 359.99, 0, 10), 20) and is_seen(block, 180, 20)
  expect not is_seen([Rooftop { from: 0, to: 360, altitude: 15 }], each(0, 180, 359.99), 15)
  expect not is_seen([Rooftop { from: 300, to: 360, altitude: 15 }], 0, 10)
}

test "where rooftops overlap, the taller one counts" {
  (low, tall) =
    (Rooftop { from: 0, to: 90, altitude: 10 }, Rooftop { from: 40, to: 50, altitude: 60 })
  expect not is_seen([low, tall], 45, 30) and not is_seen([tall, low], 45, 30)
}

test "a rooftop has some width just when it hides more than one azimuth" {
  edges: List<Bearing> = [0, 0.01, 90, 359.99, 360]
  rooftop = Rooftop { from: edges[each(0..5)], to: edges[each(0..5)], altitude: 60 }
  is_hidden = List.filled_by(36_000, units => not is_seen([rooftop], Degrees.units(units), 50))
  expect rooftop.has_width() == (is_hidden.count(it => it) > 1)
}
