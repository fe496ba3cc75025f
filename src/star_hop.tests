import random
import ./catalog { Kind }
import ./plain_sky { any_point, moved }

const binoculars = Eyes { field_of_view: 5, naked_eye_magnitude: 3.0 }

fn seen(id: Str, kind: Kind, ra: F64, dec: F64, magnitude: F64) -> Visible {
  object = Object { name: "Something", kind, ra, dec, magnitude }
  Visible {
    id,
    object,
    direction: object.direction(),
    position: Position { altitude: 45, azimuth: 0 },
    dimmed_magnitude: Dimmed.from_float(magnitude, :half_up) else panic("it's a magnitude"),
  }
}

// The ids along the chain to the last object, or "" if there isn't one.
fn route(visible: [Visible], eyes: Eyes = binoculars) -> Text {
  (_, chain) = first_reachable(visible, [visible.size - 1], eyes) else return ""
  chain.map(stop => stop.id).join(" ")
}

test "Mirach leads to the Andromeda Galaxy, in fewer hops for a wider field" {
  andromeda = [
    seen("mirach", :star, 17.4330, 35.6206, 2.05),
    seen("mu", :star, 14.1884, 38.4993, 3.87),
    seen("nu", :star, 12.4535, 41.0789, 4.53),
    seen("m31", :galaxy, 10.6847, 41.2691, 3.4),
  ]
  expect route(andromeda, Eyes { ..binoculars, field_of_view: 3.8 }) == ""
  expect route(andromeda, Eyes { ..binoculars, field_of_view: 3.9 }) == "mirach mu m31"
  expect route(andromeda, Eyes { ..binoculars, field_of_view: 180 }) == "mirach m31"
}

test "the brighter of two stars is used, and only stars are" {
  (start, target) = (seen("start", :star, 356.0, 0.0, 1.0), seen("target", :galaxy, 4.0, 0.0, 8.0))
  (faint, bright) =
    (seen("faint", :star, 0.0, 0.0, 6.0), seen("bright", :double_star, 0.0, 1.0, 4.0))
  expect route([start, faint, bright, target]) == "start bright target"
  expect route([start, seen("cluster", :cluster, 0.0, 0.0, 1.0), target]) == ""
}

test "a target that's a naked-eye star needs no hops" {
  expect route([seen("mizar", :double_star, 200.98, 54.93, 2.2)]) == "mizar"
  expect route([seen("pleiades", :cluster, 56.75, 24.12, 1.6)]) == ""
}

test "a chain may start at a star that's dimmed by just 1 past the naked eye's limit" {
  for hundredths in -200..=700 {
    limit = Dimmed.units(hundredths)
    eyes = Eyes { ..binoculars, naked_eye_magnitude: F64(limit) }
    star = seen("star", :star, 0.0, 0.0, F64(limit))
    expect route([Visible { ..star, dimmed_magnitude: limit + 1 }], eyes) == "star"
    expect route([Visible { ..star, dimmed_magnitude: limit + 1.01 }], eyes) == ""
  }
}

test "a hop of exactly 3° fits a field of 3°" {
  pair = [seen("star", :star, 10.0, 0.0, 1.0), seen("galaxy", :galaxy, 10.0, -3.0, 5.0)]
  expect route(pair, Eyes { ..binoculars, field_of_view: 3 }) == "star galaxy"
}

// The fewest hops from a naked-eye star to each object, by trying every pair again and again.
fn plain_hop_counts(visible: [Visible], eyes: Eyes) -> Map<Int, Int> {
  var counts = Map<Int, Int>()
  for at, start in visible {
    if start.object.kind is :star and start.object.magnitude <= 3.0 { counts[at] = 0 }
  }

  for hops in 0..visible.size {
    for from, star in visible {
      if star.object.kind is not :star or counts.get(from) != hops { continue }
      for to, other in visible {
        if not counts.has(to) and hop_length(star, other) <= eyes.field_of_view {
          counts[to] = hops + 1
        }
      }
    }
  }

  counts
}

test "it finds the first target that has a chain, in the fewest hops" (
  seed: u64,
  field: FieldOfView,
) {
  // The objects are spread over a few fields, so that some are in reach and some aren't.
  var rng = random.new(seed)
  spread = min(F64(field) * 5.0, 180.0)
  (ra, dec) = (rng.float() * 360.0, rng.float() * (180.0 - spread) - 90.0)
  visible = List.filled_by(40, i => {
    kind: Kind = if i % 4 == 0 { :galaxy } else { :star }
    (east, north) = ((ra + rng.float() * spread).floor_mod(360.0), dec + rng.float() * spread)
    seen("{i}", kind, east, north, 2.8 + rng.float() * 4.0)
  })

  eyes = Eyes { ..binoculars, field_of_view: field }
  counts = plain_hop_counts(visible, eyes)
  expected = List.filled_by(40, i => i).first_where(i => counts.has(i)).map(i => (i, counts[i]))
  found = first_reachable(visible, List.filled_by(40, i => Size(i)), eyes)
  expect found.map(((chosen, chain)) => (Int(chosen), chain.size - 1)) == expected
}

// The proof that no chain is overlooked covers only short hops, so each hop that fits has to be
// one.
fn fits_and_is_short(from: Visible, to: Visible, field: FieldOfView) -> Bool {
  is_one_hop(from, to, field) and is_short(from, to, field)
}

test "the longest hop of each field is short, even if it runs straight along an axis" {
  for hundredths in 1..=18_000 {
    half = F64(hundredths) / 200.0
    (south, north) = (seen("s", :star, 0.0, -half, 1.0), seen("n", :star, 0.0, half, 1.0))
    expect fits_and_is_short(south, north, Degrees.units(hundredths))
  }
}

test "a hop that just fits is short, anywhere in the sky" (seed: u64, field: FieldOfView) {
  var rng = random.new(seed)
  from = any_point(edit rng)
  to = moved(from, rng.float() * 360.0, F64(field) - 1e-8)
  expect fits_and_is_short(
    seen("from", :star, from.around, from.up, 1.0),
    seen("to", :star, to.around, to.up, 1.0),
    field,
  )
}

test "a hop as long as the field fits, and one that's any longer doesn't" (
  seed: u64,
  field: FieldOfView,
) {
  var rng = random.new(seed)
  ra = F64(rng.below(36_000)) / 100.0
  dec = F64(rng.below(18_001 - field.units) - 9_000) / 100.0
  north = min(dec + F64(field), 90.0)
  expect fits_and_is_short(seen("s", :star, ra, dec, 1.0), seen("n", :star, ra, north, 1.0), field)

  west = seen("w", :star, ra, 0.0, 1.0)
  for excess in [0.0, 1e-11] {
    east = seen("e", :star, (ra + F64(field) + excess).floor_mod(360.0), 0.0, 1.0)
    expect is_one_hop(west, east, field) == (excess == 0.0 or field == 180)
  }
}
