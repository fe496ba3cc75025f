import random
import time
import ./catalog { Kind }
import ./clouds { rounded }
import ./names { Id }
import ./observer { Outcome }
import ./plain_picker { any_night, Goal, goals, minutes_to_dawn }
import ./plain_sky { any_moment, any_point, distance, moved, Point }
import ./site { Rooftop, Skyline }
import ./sky { Latitude, Longitude, Position, Sky }

// At this midnight on the equator, right ascension 180° is overhead. So an object on the celestial
// equator at 90° + n is n degrees up in the west, and sets in 4n minutes. The Moon is down all
// night.
const midnight = time.parse("1999-03-21T00:07:53Z") else panic("that's a time")

fn object(id: Str, kind: Kind, ra: F64, magnitude: F64 = 8.0) -> (Text, Object) {
  (id, Object { name: "Something", kind, ra, dec: 0.0, magnitude })
}

// The targets, with a bright star every 4° along the equator to hop from.
fn evening(targets: [(Text, Object)]) -> Situation {
  Situation {
    now: midnight,
    catalog: List.filled_by(90, i => object("star-{i}", :star, F64(i * 4), 2.0)) + targets,
    site: Site {
      name: "Roof",
      latitude: 0.0,
      longitude: 0.0,
      naked_eye_magnitude: 3.0,
      skyline: [],
      haze: 0.0,
    },
    patches: [],
    setup: Setup { site: "roof", field_of_view: 5, limiting_magnitude: 10.0 },
    log: [],
    for_awards: Set(),
  }
}

fn target(situation: Situation) -> Text { pick(situation).target().id }

fn logged(id: Id, outcome: Outcome, ago: Duration, site: Id = "roof", kept: Dimmed = 8) -> Entry {
  Entry { object: id, outcome, site, at: midnight - ago, dimmed_magnitude: kept }
}

// The targets that she gets if she finds each one at once.
fn tour(take situation: Situation) -> List<Text> {
  var ids = List<Text>()
  loop {
    id = target(situation) catch _ { return ids }
    ids.push(id)
    situation.log.push(logged(id, :found, 0s))
  }
}

test "what sets first comes first, unless it will be gone before she gets there" {
  situation = evening([
    object("high", :galaxy, 170.0, 4.0),
    object("low", :galaxy, 101.0),
    object("nearly-set", :galaxy, 91.0),
    object("set", :galaxy, 80.0),
  ])
  expect target(situation) == "low" and pick(situation).minutes_left == 40
}

test "a building hides what's behind it, and hurries what's about to be" {
  var situation = evening([object("west", :galaxy, 111.0), object("east", :galaxy, 229.0)])
  situation.site.skyline = [Rooftop { from: 260, to: 280, altitude: 30 }]
  expect target(situation) == "east" and pick(situation).minutes_left == 180

  situation.site.skyline = [Rooftop { from: 260, to: 280, altitude: 15 }]
  expect target(situation) == "west" and pick(situation).minutes_left == 20
}

test "a cloudy patch hides its targets until it has passed" {
  var situation = evening([object("west", :galaxy, 121.0), object("east", :galaxy, 229.0)])
  situation.patches = [clouds.patch_around(Position { altitude: 35, azimuth: 270 }, midnight)]
  expect target(situation) == "east"

  situation.now += 30m
  expect target(situation) == "west"
}

// The patch's edge is near the target, and it may end at any time.
test "anywhere, she's offered a target just when it's clear of cloud both now and in 5 minutes" (
  latitude: Latitude,
  seed: u64,
) {
  var rng = random.new(seed), situation = evening([])
  situation.site.latitude = latitude
  while plain_sky.sun(latitude, 0.0, situation.now).up > -8.0 {
    situation.now = any_moment(edit rng)
  }

  star = any_high_star(situation, edit rng)
  situation.catalog = [("high", star)]
  if rng.below(2) == 0 { situation.named = "high" }
  places = [0s, 5m].map(later => {
    plain_sky.position(
      Point { around: star.ra, up: star.dec },
      latitude,
      0.0,
      situation.now + later,
    )
  })

  for _ in 0..10 {
    (position, center) = rounded(moved(places[0], 360.0 * rng.float(), 14.0 + 3.0 * rng.float()))
    situation.patches = [
      Patch { center: position, until: situation.now + 1s * (1 + rng.below(1_800)) },
    ]
    if places.any(place => distance(center, place) < 14.97) {
      expect pick(situation) fails :nothing_in_view
    } else if places.all(place => distance(center, place) > 15.03) {
      expect target(situation) == "high"
    }
  }
}

test "under an overcast sky, she runs out of targets before her 200 reports of cloud" {
  var situation = evening([]), rng = random.new(1)
  situation.catalog = List.filled_by(2_000, i => {
    Point { around: ra, up: dec } = any_point(edit rng)
    ("{i}", Object { name: "Something", kind: :double_star, ra, dec, magnitude: 2.0 })
  })

  for _ in 0..200 {
    offer = pick(situation) catch _ { break }
    situation.patches.push(clouds.patch_around(offer.target().position, midnight))
  }

  expect pick(situation) fails :nothing_in_view
}

test "a target is passed over if the only way to it is by a hidden star" {
  var situation = evening([])
  situation.catalog = [object("star", :star, 109.0, 1.0), object("galaxy", :galaxy, 113.0)]
  expect target(situation) == "galaxy"

  situation.site.skyline = [Rooftop { from: 260, to: 280, altitude: 20 }]
  expect pick(situation) fails :no_star_chain

  situation.catalog += [object("east-star", :star, 230.0, 1.0), object("east", :galaxy, 229.0)]
  expect target(situation) == "east"
}

test "a chain doesn't start at a star that sets in a few seconds" {
  var situation = evening([])
  situation.catalog = [
    object("setting", :star, 90.2, 1.0),
    object("galaxy", :galaxy, 94.0),
    object("staying", :star, 98.0, 2.0),
  ]
  expect pick(situation).chain.map(stop => stop.id) == ["staying", "galaxy"]

  situation.catalog.truncate(2)
  expect pick(situation) fails :no_star_chain
}

// An empty sky at latitude 40°.
fn city(now: Moment, skyline: Skyline) -> Situation {
  var situation = Situation { ..evening([]), now, catalog: [] }
  situation.site = Site { ..situation.site, latitude: 40.0, skyline }
  situation.setup.limiting_magnitude = 9.0
  situation
}

// Adds an object that's at this azimuth and altitude when she asks.
fn Situation.place(edit self, id: Str, kind: Kind, magnitude: F64, azimuth: F64, altitude: F64) {
  point = plain_sky.coordinates(Point { around: azimuth, up: altitude }, @site.latitude, 0.0, @now)
  object = Object {
    name: "Something",
    kind,
    ra: point.around.floor_mod(360.0),
    dec: point.up,
    magnitude,
  }

  position = @site.sky(@now).position_of(object.direction())
  expect (F64(position.azimuth), F64(position.altitude)) == (azimuth, altitude)
  @catalog.push((id, object))
}

fn advice(situation: Situation) -> (Text, Int) {
  offer = pick(situation)
  (offer.target().id, offer.minutes_left)
}

test "a target isn't offered if a mast will hide it for a part of the next 5 minutes" {
  var situation = city(midnight, [Rooftop { from: 180.9, to: 181.8, altitude: 80 }])
  situation.place("a", :double_star, 2.0, 180.42, 49.96)
  expect pick(situation) fails :nothing_in_view
}

test "a chain doesn't go by a star that a mast will hide for a part of the next 5 minutes" {
  var situation = city(midnight, [Rooftop { from: 180.9, to: 181.8, altitude: 80 }])
  situation.place("a", :star, 2.0, 180.42, 49.96)
  situation.place("g", :galaxy, 6.0, 185.0, 50.0)
  expect pick(situation) fails :no_star_chain
}

test "a mast hurries a target that goes behind it, but not one that passes over it" {
  var situation = city(midnight, [Rooftop { from: 188.2, to: 189.1, altitude: 80 }])
  situation.place("a", :double_star, 2.0, 180.0, 50.0)
  situation.place("b", :double_star, 1.0, 90.0, 50.0)
  expect advice(situation) == ("a", 20)

  situation.site.skyline = [Rooftop { from: 188.2, to: 189.1, altitude: 40 }]
  expect advice(situation) == ("b", 180)
}

test "dawn ends every target's time, and with under 5 minutes of dark there's none" {
  var dawn = midnight + 5h
  while plain_sky.sun(40.0, 0.0, dawn).up <= -6.0 { dawn += 1s }

  (until_dawn, minutes) = each((22m, 20), (7m, 5), (3m, 0))
  var situation = city(dawn - until_dawn, [Rooftop { from: 260, to: 290, altitude: 20 }])
  situation.place("a", :double_star, 1.0, 180.0, 50.0)
  situation.place("b", :double_star, 2.0, 270.0, 28.0)  // The rooftop hides it in 42 minutes.
  if minutes == 0 {
    expect pick(situation) fails :daylight
  } else {
    expect advice(situation) == ("a", minutes)
  }
}

test "she isn't sent to what she has found, or to what's too faint for her" {
  var situation = evening([object("seen", :galaxy, 120.0), object("dim", :galaxy, 120.0, 10.1)])
  situation.log = [Entry { object: "seen", outcome: :found, site: "yard", at: Moment.epoch() }]
  expect pick(situation) fails :nothing_in_view
}

test "her limit applies to the rounded magnitude, and equal is within" {
  situation =
    evening([object("within", :galaxy, 200.0, 10.004), object("past", :galaxy, 200.0, 10.006)])
  expect tour(situation) == ["within"]
}

test "a target and its stars have to be within her limit both now and in 5 minutes" {
  // At 10° up, haze takes 1.43. In 5 minutes that's 1.61 in the west, and 1.28 in the east.
  (azimuth, enough, too_little) = each((270.0, 3.7, 3.5), (90.0, 3.43, 3.42))
  var situation = city(midnight, [])
  situation.site.haze = 0.3
  situation.place("s", :star, 2.0, azimuth, 10.0)
  situation.place("c", :cluster, 1.0, azimuth, 13.0)
  situation.for_awards.add("s")
  situation.setup.limiting_magnitude = enough
  expect tour(situation) == ["s", "c"]

  situation.setup.limiting_magnitude = too_little
  expect pick(situation) fails :no_star_chain
}

test "the brightest is the one that looks it" {
  var situation = evening([object("low", :galaxy, 250.0, 5.0), object("high", :galaxy, 200.0, 5.3)])
  expect tour(situation) == ["low", "high"]

  situation.site.haze = 0.3
  expect tour(situation) == ["high", "low"]
}

test "a plain star is a target only if an award asks for it" {
  var situation = evening([])
  expect pick(situation) fails :nothing_in_view

  situation.for_awards.add("star-40")
  expect pick(situation).chain.map(stop => stop.id) == ["star-40"]
}

test "nothing is offered from dawn to dusk" {
  var situation = evening(List.filled_by(36, i => object("galaxy-{i}", :galaxy, F64(i * 10))))
  situation.now = midnight + 5h + 30m
  expect target(situation).starts_with("galaxy")

  situation.now = midnight + each(5h + 45m, 12h, 18h + 20m)
  expect pick(situation) fails :daylight
}

test "an empty catalog has nothing in view" {
  expect pick(Situation { ..evening([]), catalog: [] }) fails :nothing_in_view
}

test "after what's about to vanish come second chances, awards, and last what was too faint" {
  var situation = evening([
    object("faint-before", :galaxy, 110.0),
    object("dim", :galaxy, 200.0, 9.0),
    object("bright", :galaxy, 200.0, 5.0),
    object("setting-later", :galaxy, 120.0),
    object("award", :galaxy, 200.0),
    object("clouded", :galaxy, 200.0),
    object("vanishing", :galaxy, 104.0),
  ])
  situation.for_awards.add("award")
  situation.log = [logged("clouded", :clouded_over, 1h), logged("faint-before", :too_faint, 24h)]
  expect tour(situation)
    == ["vanishing", "clouded", "award", "setting-later", "bright", "dim", "faint-before"]
}

test "what has too little time comes after what's likely too faint, with the most time first" {
  var situation = evening([
    object("missed", :galaxy, 200.0, 8.0),
    object("as-faint", :galaxy, 200.0, 8.0),
    object("enough", :galaxy, 98.0, 7.0),
    object("short-as-faint", :galaxy, 96.8, 8.0),
    object("short", :galaxy, 96.8, 7.0),
    object("shorter", :galaxy, 93.0, 7.0),
  ])
  situation.log = [logged("missed", :too_faint, 1h)]
  situation.setup.minutes_needed = 30
  expect tour(situation) == ["enough", "as-faint", "short", "short-as-faint", "shorter"]
}

test "what was too faint rests for the night at that site, and others like it go last" {
  var situation = evening([
    object("missed", :galaxy, 95.0, 8.0),
    object("as-faint", :galaxy, 98.0, 8.0),
    object("cluster", :cluster, 101.0, 9.0),
    object("brighter", :galaxy, 200.0, 7.9),
  ])
  situation.log = [logged("missed", :too_faint, each(-1h, 0s, 12h - 1ms))]
  expect tour(situation) == ["cluster", "brighter", "as-faint"]

  for entry in [logged("missed", :too_faint, 12h), logged("missed", :too_faint, 0s, "yard")] {
    situation.log = [entry]
    expect tour(situation) == ["missed", "as-faint", "cluster", "brighter"]
  }
}

test "the brightest that a miss kept is what counts, and one that kept nothing only rests" {
  var situation = evening([
    object("missed", :galaxy, 95.0, 7.5),
    object("setting", :galaxy, 98.0, 8.0),
    object("staying", :galaxy, 200.0, 7.9),
  ])
  miss = logged("missed", :too_faint, 1h)
  situation.log = [Entry { ..miss, dimmed_magnitude: none }]
  expect tour(situation) == ["setting", "staying"]

  low = Entry { ..miss, dimmed_magnitude: 8.01 }
  situation.log = [low, logged("missed", :too_faint, 12h), logged("missed", :clouded_over, 1h)]
  expect tour(situation) == ["setting", "staying"]

  situation.log = [low, miss, low]
  expect tour(situation) == ["staying", "setting"]
}

test "a star that was too faint isn't hopped by" {
  var situation = evening([object("galaxy", :galaxy, 120.5)])
  situation.log = [
    logged("star-29", :too_faint, 0s, kept: 2),
    logged("star-30", :too_faint, 0s, kept: 2),
  ]
  expect pick(situation).chain[0].id == "star-31"
}

// A miss of a galaxy or of its only star, and how much brighter that looks now, if it's known.
data Miss { is_of_star: Bool, gain: Gain? }
type Gain = Dimmed where -2 <= it <= 3

fn is_offered_after(misses: [Miss]) -> Bool {
  var situation = evening([])
  situation.catalog = [object("star", :star, 180.0, 1.0), object("galaxy", :galaxy, 183.0, 8.0)]
  situation.log = misses.map(miss => {
    looks_now: Dimmed = if miss.is_of_star { 1 } else { 8 }
    entry = logged(if miss.is_of_star { "star" } else { "galaxy" }, :too_faint, 1h)
    Entry { ..entry, dimmed_magnitude: miss.gain.map(gain => looks_now + gain) }
  })

  _ = pick(situation) catch _ { return false }
  true
}

test "a rest ends at exactly one magnitude brighter, for a target and for a star" {
  is_of_star = each(false, true)
  expect is_offered_after([Miss { is_of_star, gain: 1 }])
  expect not is_offered_after([Miss { is_of_star, gain: 0.99 }])
}

test "she gets a target just when it and its star look a magnitude brighter than at each miss" (
  misses: List<Miss>,
) {
  expect is_offered_after(misses) == misses.all(miss => miss.gain is some(gain) and gain >= 1)
}

test "a miss whose rest has ended still counts in the order" {
  var situation = evening([
    object("missed", :galaxy, 120.0, 5.0),
    object("as-faint", :galaxy, 98.0, 8.0),
    object("untried", :galaxy, 200.0, 7.9),
  ])
  situation.log = [logged("missed", :too_faint, 1h)]
  expect tour(situation) == ["untried", "missed", "as-faint"]
}

type Sight = guide | faint | setting
data Report { sight: Sight, outcome: Outcome, is_elsewhere: Bool, hours_ago: Hours }
type Hours = Int where -1 <= it <= 13

// Star `guide` is the only way to two galaxies. Another is setting, and is as faint as one of them.
fn tour_after(reports: [Report]) -> List<Text> {
  var situation = evening([])
  situation.catalog = [
    object("guide", :star, 180.0, 1.0),
    object("faint", :galaxy, 183.0, 8.0),
    object("bright", :galaxy, 183.0, 5.0),
    object("setting-guide", :star, 96.0, 1.0),
    object("setting", :galaxy, 98.0, 8.0),
  ]
  situation.log = reports.map(report => {
    Report { sight, outcome, is_elsewhere, hours_ago } = report
    site: Id = if is_elsewhere { "yard" } else { "roof" }
    logged(sight.name, outcome, 1h * hours_ago, site, if sight is :guide { 1 } else { 8 })
  })

  tour(situation)
}

test "once she has found an object here, it's as if she had never missed it before" (
  earlier: List<Report>,
  sight: Sight,
  hours_ago: Hours,
  later: List<Report>,
) {
  rest = [Report { sight, outcome: :found, is_elsewhere: false, hours_ago }] + later
  others = earlier.filter(report => report.sight != sight or report.outcome is not :too_faint)
  expect tour_after(earlier + rest) == tour_after(others + rest)
}

fn way_to(id: Str, situation: Situation) -> List<Text> {
  pick(Situation { ..situation, named: id }).chain.map(stop => stop.id)
}

test "what she names comes before what's about to vanish, however it has gone for her" {
  var situation = evening([
    object("vanishing", :galaxy, 95.0, 7.0),
    object("named", :galaxy, 200.0),
    object("missed", :galaxy, 220.0),
  ])
  situation.log = [logged(each("named", "missed"), each(Outcome.all), 1h)]
  expect target(situation) == "vanishing"

  situation.named = "named"
  expect advice(situation) == ("named", 180)
}

test "a named star needs no award, and is the whole chain if one may start at it" {
  situation = evening([object("dim", :star, 122.0, 6.0)])
  expect way_to("star-30", situation) == ["star-30"]
  expect way_to("dim", situation).size == 2
}

test "naming an object lifts its own rest, and no other's" {
  var situation = evening([])
  situation.catalog = [object("star", :star, 180.0, 1.0), object("galaxy", :galaxy, 183.0)]
  situation.log = [logged("star", :too_faint, 0s, kept: 1), logged("galaxy", :too_faint, 0s)]
  expect way_to("star", situation) == ["star"]
  expect way_to("galaxy", situation) fails :no_star_chain
}

test "if what she names can't be offered, she's told why, and gets nothing in its place" {
  var situation = evening([
    object("easy", :galaxy, 200.0),
    object("set", :galaxy, 80.0),
    object("nearly-set", :galaxy, 91.0),
    object("behind-roof", :galaxy, 260.0),
    object("in-cloud", :galaxy, 130.0),
    object("past-limit", :galaxy, 200.0, 10.1),
    ("alone", Object { name: "Something", kind: :galaxy, ra: 200.0, dec: 20.0, magnitude: 8.0 }),
  ])
  situation.site.skyline = [Rooftop { from: 80, to: 100, altitude: 15 }]
  situation.patches = [clouds.patch_around(Position { altitude: 40, azimuth: 270 }, midnight)]
  expect target(situation) == "easy"
  for id in ["set", "nearly-set", "behind-roof", "in-cloud", "past-limit"] {
    expect way_to(id, situation) fails :nothing_in_view
  }

  expect way_to("alone", situation) fails :no_star_chain

  situation.now += 12h
  expect way_to("set", situation) fails :daylight
}

// Here a target's time to set follows from its right ascension alone, so this needs no forecast.
test "she gets each target once, and none is left to set while one that can wait is offered" (
  seed: u64,
) {
  var rng = random.new(seed)
  degrees_up = List.filled_by(12, _ => 2.0 + rng.float() * 40.0)
  var situation = evening(List.filled_by(12, i => object("{i}", :galaxy, 90.0 + degrees_up[i])))
  for i in 0..12 {
    if rng.below(3) == 0 { situation.for_awards.add("{i}") }
    if rng.below(2) == 0 {
      situation.log.push(
        logged("{i}", if rng.below(2) == 0 { :clouded_over } else { :too_faint }, 24h)
      )
    }
  }

  offered = tour(situation)
  expect offered.size == 12 and Set.of(offered).size == 12
  minutes = offered.map(id => 4.0 * degrees_up[id.to_int() else panic("ids are numbers")])
  for later in 0..12 {
    if minutes[later] < 55.0 {
      expect minutes[..later].all(earlier => earlier < minutes[later] + 5.1)
    }
  }
}

test "of two targets that tie in everything, the lower id comes first" {
  twins = [object("b", :galaxy, 200.0, -0.0), object("a", :galaxy, 200.0, 0.0)]
  expect tour(evening(twins)) == ["a", "b"] and tour(evening(twins.reversed())) == ["a", "b"]
}

// Checks that she gets the plain picker's targets in its order, and returns them.
fn follow_plain_picker(take night: Situation) -> List<Goal> {
  if minutes_to_dawn(night) == 0 {
    expect pick(night) fails :daylight
    return []
  }

  expected = goals(night)
  for goal in expected {
    offer = pick(night)
    id = offer.target().id
    expect Goal { id, minutes_left: offer.minutes_left, hops: offer.chain.size - 1 } == goal

    // A find at this site could cancel a miss, and so change the order of the rest.
    night.log.push(Entry { object: id, outcome: :found, site: "yard", at: night.now })
  }

  expect pick(night) fails :nothing_in_view | :no_star_chain
  expected
}

test "at any site, under any rooftops and clouds, she gets what a plain picker would offer" (
  latitude: Latitude,
  longitude: Longitude,
  seed: u64,
) {
  var rng = random.new(seed)
  _ = follow_plain_picker(any_night(latitude, longitude, edit rng))
}

test "from pole to pole, those nights have targets that are about to vanish, and long chains" {
  var rng = random.new(1), offered = List<Goal>()
  for latitude in -90..=90 by 10 {
    offered += follow_plain_picker(any_night(F64(latitude), F64(latitude * 2), edit rng))
  }

  expect offered.count(goal => goal.minutes_left < 60) >= 10
  expect offered.count(goal => goal.minutes_left >= 60) >= 10
  expect offered.count(goal => goal.hops >= 2) >= 10
}

// Names a few of the night's objects in turn, and checks each answer against the plain picker's.
// Returns those that she was offered.
fn name_some(night: Situation, edit rng: random.Rng) -> List<Goal> {
  var offered = List<Goal>()
  for _ in 0..6 {
    (id, object) = rng.choice(night.catalog) else break
    situation = Situation { ..night, named: id }
    if minutes_to_dawn(situation) == 0 {
      expect pick(situation) fails :daylight
    } else if not plain_picker.is_in_view(id, object, situation) {
      expect pick(situation) fails :nothing_in_view
    } else if goals(situation) is [goal] {
      offer = pick(situation)
      expect offer.target().id == id
      expect (offer.minutes_left, offer.chain.size - 1) == (goal.minutes_left, goal.hops)
      offered.push(goal)
    } else {
      expect pick(situation) fails :no_star_chain
    }
  }

  offered
}

test "whatever she names, she gets a plain picker's offer or its reason" (
  latitude: Latitude,
  longitude: Longitude,
  seed: u64,
) {
  var rng = random.new(seed)
  _ = name_some(any_night(latitude, longitude, edit rng), edit rng)
}

test "from pole to pole, some that she names are found, resting, whole chains or far to hop to" {
  set_time_limit(120s)
  var rng = random.new(1), offered = List<Goal>(), outcomes = Set<Outcome>()
  for latitude in -90..=90 by 3 {
    night = any_night(F64(latitude), F64(latitude * 2), edit rng)
    for goal in name_some(night, edit rng) {
      offered.push(goal)
      tonight = night.log.filter(entry => entry.site == "roof" and night.now - entry.at < 12h)
      outcomes.extend(tonight.filter(entry => entry.object == goal.id).map(entry => entry.outcome))
    }
  }

  expect outcomes.has(:found) and outcomes.has(:too_faint)
  expect offered.count(goal => goal.hops == 0) >= 10
  expect offered.count(goal => goal.hops >= 2) >= 10
}

test "naming the target that she'd be offered anyway changes nothing about the offer" (
  latitude: Latitude,
  longitude: Longitude,
  seed: u64,
) {
  var rng = random.new(seed)
  night = any_night(latitude, longitude, edit rng)
  offer = pick(night) catch _ { return }
  expect pick(Situation { ..night, named: offer.target().id }) == offer
}

// Asks at many moments of the hours around `middle`, about a target that's too high to set, and
// compares each answer with a watch on the Sun at every second.
fn check_dawn(latitude: Latitude, longitude: Longitude, middle: Moment, edit rng: random.Rng) {
  var situation = evening([])
  situation.site = Site { ..situation.site, latitude, longitude }
  start = middle - 200m
  is_light =
    List.filled_by(400 * 60, second => situation.site.sky(start + 1s * second).sun().altitude > -6)
  for _ in 0..40 {
    asked = if rng.below(2) == 0 { rng.below(210 * 60) } else { 190 * 60 + rng.below(20 * 60) }
    situation.now = start + 1s * asked
    situation.catalog = [("high", any_high_star(situation, edit rng))]
    first_light = is_light[asked..=asked + 180 * 60].find(true)
    minutes = first_light.map(second => max(second - 1, 0) / 300 * 5) else 180
    if minutes == 0 {
      expect pick(situation) fails :daylight
    } else {
      expect pick(situation).minutes_left == minutes
    }
  }
}

// It's bright enough to start a chain in twilight, even beside a full Moon.
fn any_high_star(situation: Situation, edit rng: random.Rng) -> Object {
  loop {
    Point { around: ra, up: dec } = any_point(edit rng)
    star = Object { name: "Something", kind: :double_star, ra, dec, magnitude: -1.0 }
    if situation.site.sky(situation.now).position_of(star.direction()).altitude > 50 { return star }
  }
}

test "around any dawn or dusk, it stays dark for her minutes, and not for 5 more" (
  latitude: Latitude,
  longitude: Longitude,
  seed: u64,
) {
  var rng = random.new(seed), twilight = any_moment(edit rng)
  while (plain_sky.sun(latitude, longitude, twilight).up + 6.0).abs() > 0.05 {
    twilight = any_moment(edit rng)
  }

  check_dawn(latitude, longitude, twilight, edit rng)
}

test "in the polar night, a dawn counts even if it's over in a minute or two" (seed: u64) {
  var rng = random.new(seed), noon = midnight - 24h * (60 + rng.below(60)) + 11h
  while Sky(70.0, 0.0, noon).sun().azimuth < 180 { noon += 1s }

  // Finds the furthest north that it gets light.
  var light = 60.0, dark = 89.0
  for _ in 0..30 {
    between = (light + dark) / 2.0
    if Sky(between, 0.0, noon).sun().altitude > -6 { light = between } else { dark = between }
  }

  check_dawn(light - 0.001 * rng.float(), 0.0, noon, edit rng)
}
