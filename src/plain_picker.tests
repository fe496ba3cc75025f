// A slow, plain picker that's written from README.md on plain_sky.tests, and nights to try it on.
import random
import ./catalog { Kind, Object }
import ./clouds { Patch }
import ./dimming { Dimmed }
import ./observer { Entry, Outcome, Setup }
import ./picker { Situation }
import ./plain_sky { any_moment, distance, moved, Point }
import ./site { Rooftop, Site }
import ./sky { Degrees, Latitude, Longitude, Position }

// A night with rooftops, masts, clouds and a log. Its objects are gathered around the skyline,
// where the rules matter. The two skies differ by 0.02°, so those for which 0.05° matters are left
// out, and so are those for which the two skies' difference in brightness would.
pub fn any_night(latitude: Latitude, longitude: Longitude, edit rng: random.Rng) -> Situation {
  var now = any_moment(edit rng)
  while plain_sky.sun(latitude, longitude, now).up > -7.0
      or minutes_below(-6.05, latitude, longitude, now)
        != minutes_below(-5.95, latitude, longitude, now)
      or is_moon_ever_on_horizon(latitude, longitude, now) {
    now = any_moment(edit rng)
  }

  var middle = plain_sky.any_point(edit rng)
  while not (10.0 < plain_sky.position(middle, latitude, longitude, now).up < 40.0) {
    middle = plain_sky.any_point(edit rng)
  }

  buildings = List.filled_by(rng.below(6), _ => Rooftop {
    from: whole(rng.below(361)),
    to: whole(rng.below(361)),
    altitude: whole(rng.below(35)),
  })

  toward_middle = plain_sky.position(middle, latitude, longitude, now).around.to_int_clamped(0, 359)
  masts = List.filled_by(rng.below(3), _ => {
    from = (toward_middle + rng.below(60) - 30).floor_mod(360)
    Rooftop { from: whole(from), to: whole(from) + 0.5, altitude: whole(rng.below(60)) }
  })

  skyline = buildings + masts
  patches = List.filled_by(rng.below(3), _ => {
    center = plain_sky.position(moved(middle, rng.float() * 360.0, 25.0), latitude, longitude, now)
    Patch {
      center: Position {
        azimuth: whole(center.around.to_int_clamped(0, 359)),
        altitude: whole(center.up.to_int_clamped(-90, 90)),
      },
      until: now + 10m * (rng.below(4) - 1),
    }
  })

  catalog = List.filled_by(60, i => {
    Point { around, up } = moved(middle, rng.float() * 360.0, rng.float().sqrt() * 25.0)
    kind: Kind = if i % 2 == 0 { :star } else { Kind.all[rng.below(5)] }
    magnitude = F64(2 + rng.below(8)) - if rng.below(2) == 0 { 0.0 } else { 2.0 * rng.float() }
    ("{i}", Object { name: "Something", kind, ra: around, dec: up, magnitude })
  })

  haze = [0.0, 0.3, rng.float()][rng.below(3)]
  var night = Situation {
    now,
    catalog: [],
    site: Site { name: "Roof", latitude, longitude, naked_eye_magnitude: 3.0, skyline, haze },
    patches,
    setup: Setup {
      site: "roof",
      field_of_view: whole(5 + rng.below(10)),
      limiting_magnitude: 8.0,
      minutes_needed: if rng.below(3) == 0 { 5 } else { 5 + 5 * rng.below(12) },
    },
    log: List.filled_by(rng.below(30), _ => Entry {
      object: "{rng.below(62)}",
      outcome: Outcome.all[rng.below(3)],
      site: if rng.below(4) == 0 { "yard" } else { "roof" },
      at: now - 6h * rng.below(5),
      dimmed_magnitude: if rng.below(4) == 0 {
        none
      } else {
        Dimmed.units(200 + 50 * rng.below(16))
      },
    }),
    for_awards: Set.of(List.filled_by(15, _ => "{rng.below(60)}")),
  }

  // Some of what she missed she has also found, before or after, and here or elsewhere.
  for miss in misses(night) {
    if rng.below(3) != 0 { continue }
    find = Entry { ..miss, outcome: :found, site: if rng.below(4) == 0 { "yard" } else { "roof" } }
    night.log.insert(rng.below(night.log.size + 1), find)
  }

  for (id, object) in catalog {
    nearly_ties = is_target(id, object, night) and night.catalog.any(((other_id, other)) => {
      is_target(other_id, other, night) and either_may_be_brighter(object, other, night)
    })

    if nearly_ties or is_near_an_edge(object, night) or is_near_a_limit(id, object, night) {
      continue
    }

    night.catalog.push((id, object))
  }

  night
}

// At some fifth minute, it may be up in only one of the two skies.
fn is_moon_ever_on_horizon(latitude: F64, longitude: F64, now: Moment) -> Bool {
  any step in 0..=36 {
    plain_sky.moon(latitude, longitude, now + 5m * step).up.abs() <= 0.07
  }
}

// It's infinite if the object isn't up. An `error` of -1 gives the brightest that the other sky
// could make it, and 1 gives the faintest.
fn dimmed(object: Object, night: Situation, minutes: Int = 0, error: F64 = 0.0) -> F64 {
  Site { latitude, longitude, haze, .. } = night.site
  when = night.now + 1m * minutes
  place = plain_sky.position(coordinates(object), latitude, longitude, when)
  lights = plain_sky.lights(latitude, longitude, when)
  altitude = place.up - 0.02 * error
  if altitude <= 0.0 { return F64.infinity() }

  is_black = lights.sun.up < -14.02 and lights.moon.up < 0.0
  glow = lights.glow_at(place) + if is_black { 0.0 } else { 0.02 * error }
  ((object.magnitude + plain_sky.haze_at(altitude, haze) + glow) * 100.0).round() / 100.0
}

fn either_may_be_brighter(a: Object, b: Object, night: Situation) -> Bool {
  least = dimmed(a, night, error: -1.0) - dimmed(b, night, error: 1.0)
  most = dimmed(a, night, error: 1.0) - dimmed(b, night, error: -1.0)
  least != most and least <= 0.0 <= most
}

fn is_near_a_limit(id: Str, object: Object, night: Situation) -> Bool {
  (brightest, faintest) = (dimmed(object, night, error: -1.0), dimmed(object, night, error: 1.0))
  minutes_bright(object, night, -1.0) != minutes_bright(object, night, 1.0)
    or can_start(object, night, -1.0) != can_start(object, night, 1.0)
    or is_resting(id, object, night, -1.0) != is_resting(id, object, night, 1.0)
    or night.log.any(
      entry => entry.dimmed_magnitude is some(kept) and brightest < F64(kept) <= faintest
    )
}

fn looks_like_a_miss(object: Object, night: Situation) -> Bool {
  misses_tonight(night).any(miss => {
    miss.dimmed_magnitude is some(kept)
      and F64(kept) <= dimmed(object, night)
      and night.catalog.any(((id, other)) => id == miss.object and other.kind == object.kind)
  })
}

fn can_start(star: Object, night: Situation, error: F64 = 0.0) -> Bool {
  naked_eye = night.site.naked_eye_magnitude
  star.magnitude <= naked_eye and dimmed(star, night, 0, error) <= naked_eye + 1.0
}

// The last fifth minute before the first at which it's past her limit.
fn minutes_bright(object: Object, night: Situation, error: F64 = 0.0) -> Int {
  for minutes in 0..=180 by 5 {
    if dimmed(object, night, minutes, error) > night.setup.limiting_magnitude { return minutes - 5 }
  }

  180
}

fn is_target(id: Str, object: Object, night: Situation) -> Bool {
  if night.named is some(named) { return id == named }
  not was(id, :found, night) and (object.kind is not :star or night.for_awards.has(id))
}

fn whole(degrees: Int) -> Degrees { Degrees.units(degrees * 100) }

fn is_near_an_edge(object: Object, night: Situation) -> Bool {
  places = watch(object, night)
  minutes = minutes_up(places, night)
  [45.0, 135.0, 225.0, 315.0].any(bearing => {
    beside = places.map(place => moved(place, bearing, 0.05))
    minutes_up(beside, night) != minutes or is_clear(beside, night) != is_clear(places, night)
  })
}

// Where the object is every 15 seconds for three hours.
fn watch(object: Object, night: Situation) -> List<Point> {
  Site { latitude, longitude, .. } = night.site
  List.filled_by(4 * 180 + 1, look => {
    plain_sky.position(coordinates(object), latitude, longitude, night.now + 15s * look)
  })
}

fn minutes_up(places: [Point], night: Situation) -> Int {
  skyline = night.site.skyline
  for look in 0..4 * 180 {
    (here, next) = (places[look], places[look + 1])

    is_hidden = not (is_up(here, skyline) and is_up(next, skyline))
      or skyline.any(rooftop => passes_behind_an_edge(rooftop, here, next))
    if is_hidden { return look / 20 * 5 }
  }

  180
}

// No look may find the object behind a rooftop that has no width, or whose corner it cuts.
fn passes_behind_an_edge(rooftop: Rooftop, here: Point, next: Point) -> Bool {
  [rooftop.from, rooftop.to].any(edge => {
    share = turn(here.around, F64(edge)) / turn(here.around, next.around)
    0.0 <= share <= 1.0 and here.up + share * (next.up - here.up) <= F64(rooftop.altitude)
  })
}

// From -180° to 180°, and clockwise is positive.
fn turn(from: F64, to: F64) -> F64 { (to - from + 180.0).floor_mod(360.0) - 180.0 }

pub fn minutes_to_dawn(night: Situation) -> Int {
  minutes_below(-6.0, night.site.latitude, night.site.longitude, night.now)
}

// How long the Sun stays below an altitude.
fn minutes_below(altitude: F64, latitude: F64, longitude: F64, now: Moment) -> Int {
  for minute in 0..180 {
    if plain_sky.sun(latitude, longitude, now + 1m * (minute + 1)).up > altitude {
      return minute / 5 * 5
    }
  }

  180
}

pub data Goal { id: Text, minutes_left: Int, hops: Int }

pub fn is_in_view(id: Str, object: Object, night: Situation) -> Bool {
  places = watch(object, night)
  minutes_up(places, night) >= 5
    and is_clear(places, night)
    and minutes_bright(object, night) >= 5
    and (night.named == id or not is_resting(id, object, night))
}

// Each target that she can reach, in the order that they're offered.
pub fn goals(night: Situation) -> List<Goal> {
  in_view = night.catalog.filter(((id, object)) => is_in_view(id, object, night))
  hops = hop_counts(in_view, night)
  var ranked = List<((Bool, Int, Int, Bool, Int, F64, Text), Goal)>()
  for (id, object) in in_view {
    if not is_target(id, object, night) { continue }

    is_for_award = night.for_awards.has(id)
    minutes_in_view = min(minutes_up(watch(object, night), night), minutes_bright(object, night))
    minutes = min(minutes_in_view, minutes_to_dawn(night))
    is_likely_too_faint = looks_like_a_miss(object, night)
    urgency = if minutes < 60 { minutes } else { 999 }
    chance = if misses(night).any(miss => miss.object == id) {
      2
    } else if was(id, :clouded_over, night) {
      0
    } else {
      1
    }

    goal = Goal { id, minutes_left: minutes, hops: hops.get(id) else continue }
    ranked.push(
      (
        (
          is_likely_too_faint,
          urgency,
          chance,
          not is_for_award,
          minutes,
          dimmed(object, night),
          id,
        ),
        goal,
      )
    )
  }

  in_order = ranked.sorted_by(((rank, _)) => rank).map(((_, goal)) => goal)
  needed = night.setup.minutes_needed
  in_order.filter(goal => goal.minutes_left >= needed)
    + in_order.filter(goal => goal.minutes_left < needed).sorted_by(goal => -goal.minutes_left)
}

// The fewest hops from a naked-eye star to each object that has a chain.
fn hop_counts(in_view: [(Text, Object)], night: Situation) -> Map<Text, Int> {
  stars = in_view.filter(((_, object)) => object.kind is :star | :double_star)
  var counts = Map<Text, Int>()
  for (id, star) in stars {
    if can_start(star, night) { counts[id] = 0 }
  }

  for hops in 0..stars.size {
    for (from, star) in stars {
      if counts.get(from) != hops { continue }
      for (to, object) in in_view {
        apart = distance(coordinates(star), coordinates(object))
        if not counts.has(to) and apart <= F64(night.setup.field_of_view) { counts[to] = hops + 1 }
      }
    }
  }

  counts
}

fn was(id: Str, outcome: Outcome, night: Situation) -> Bool {
  night.log.any(entry => entry.object == id and entry.outcome == outcome)
}

// Her misses at this site that no find has canceled.
fn misses(night: Situation) -> List<Entry> {
  var standing = List<Entry>()
  for entry in night.log.filter(entry => entry.site == night.setup.site) {
    if entry.outcome is :too_faint { standing.push(entry) }
    if entry.outcome is :found { standing.retain(miss => miss.object != entry.object) }
  }

  standing
}

fn misses_tonight(night: Situation) -> List<Entry> {
  misses(night).filter(miss => miss.at > night.now - 12h)
}

fn is_resting(id: Str, object: Object, night: Situation, error: F64 = 0.0) -> Bool {
  misses_tonight(night).filter(miss => miss.object == id).any(miss => {
    kept = miss.dimmed_magnitude else return true
    dimmed(object, night, 0, error) > F64(kept - 1)
  })
}

fn coordinates(object: Object) -> Point { Point { around: object.ra, up: object.dec } }

fn is_up(place: Point, skyline: [Rooftop]) -> Bool {
  place.up > 0.0 and skyline.all(rooftop => {
    (from, to) = (F64(rooftop.from), F64(rooftop.to))
    is_behind = if from <= to { from <= place.around <= to } else { not (to < place.around < from) }
    not is_behind or place.up > F64(rooftop.altitude)
  })
}

// It's outside each current patch, at the first look and 5 minutes later.
fn is_clear(places: [Point], night: Situation) -> Bool {
  night.patches.all(patch => {
    center = Point { around: F64(patch.center.azimuth), up: F64(patch.center.altitude) }
    patch.until <= night.now
      or [places[0], places[4 * 5]].all(place => distance(center, place) > 15.0)
  })
}
