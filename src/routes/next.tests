// Scenes of what a member is offered.
import tasks
import server/scenarios {
  anonymous, day, kill, move_clock, power_loss, Reply, start, stored_rows, TestClient,
}
import /src/club {
  add_objects, binoculars, gemini_catalog, honolulu, observer, open_club, report, rooftop,
  save_award, save_setup, save_site, SentAward, SentRooftop, SentSetup, SentSite, set_clock,
  sign_up, with_server,
}
import /src/made_up_sky {
  answer, answer_for, ask_for, finder, full_moon, meet_at, meet_under_one_galaxy,
  meet_under_two_galaxies, moonless, open_sky, place, way_to_g, way_to_h,
}

with scenarios

test "a member is led to each target in turn, until there's none left" {
  with_server(() => {
    (olga, ann) = (open_club(), observer("ann"))
    expect add_objects(olga, gemini_catalog).status() == 200
    first = ann.get("/me/next")
    expect first.text_at("target") == "m42" and first.int_at("minutes_left") == 75
    expect first.text_at("chain.0.id") == "alnilam" and first.json_at("chain.1.hop") == "4.20"
    expect first.json_at("chain.1.azimuth") == "248.40"

    expect report(ann, "m42", "found").status() == 201
    expect ann.get("/me/next").int_at("chain.size") == 2
    expect save_setup(ann, SentSetup { ..binoculars, field_of_view: 3.0 }).status() == 200
    expect ann.get("/me/next").text_at("chain.1.id") == "propus"
    expect save_setup(ann, SentSetup { ..binoculars, field_of_view: 2.0 }).status() == 200
    expect ann.get("/me/next").text_at("reason") == "no_star_chain"

    expect report(ann, "m35", "found").status() == 201
    last = ann.get("/me/next")
    expect last.body
      == `{"target":null,"minutes_left":null,"chain":[],"reason":"nothing_in_view","moon":`
        + "{last.json_at("moon")}}"
  })
}

test "the next target follows the sky through the night" {
  with_server(() => {
    (olga, ann) = (open_club(), observer("ann"))
    expect sign_up("bo").get("/me/next").text_at("error") == "no_setup"
    expect add_objects(olga, gemini_catalog).status() == 200
    move_clock(90m)  // Orion is still up, but behind the building.
    expect ann.get("/me/next").text_at("target") == "m35"
    move_clock(3h)
    expect ann.get("/me/next").text_at("reason") == "nothing_in_view"
    move_clock(6h)
    expect ann.get("/me/next").text_at("reason") == "daylight"
  })
}

test "her misses and the awards that she hasn't earned change her next target" {
  with_server(() => {
    (olga, ann, bo) = (open_club(), observer("ann"), observer("bo"))
    expect add_objects(olga, gemini_catalog).status() == 200
    twins = SentAward { name: "Twins", objects: ["m35", "tejat"], needed: 1 }
    expect save_award(olga, "twins", twins).status() == 204
    expect report(bo, "m35", "found").status() == 201
    expect ann.get("/me/next").text_at("target") == "m35"
    expect bo.get("/me/next").text_at("target") == "m42"

    expect report(bo, "m42", "too_faint").status() == 201
    expect bo.get("/me/next").text_at("reason") == "nothing_in_view"
    move_clock(day)
    expect bo.get("/me/next").text_at("target") == "m42"
  })
}

test "she's told where the Moon is even with no target, and whether it's up or not" {
  with_server(() => {
    (_, ann) = meet_at(full_moon)
    night = ann.get("/me/next")
    expect night.text_at("reason") == "nothing_in_view"
    expect night.json_at("moon") == `{"altitude":72.81,"azimuth":193.73,"lit":1.00}`

    set_clock("2027-01-24T12:00:00Z")
    noon = ann.get("/me/next")
    expect noon.text_at("reason") == "daylight"
    expect noon.json_at("moon.altitude").starts_with("-") and noon.json_at("moon.lit") == "0.94"
  })
}

test "a galaxy that's low in the haze isn't in view" {
  with_server(() => {
    (olga, ann) = meet_at(moonless)
    place(olga, "s", "star", 1.0, 90.0, 8.0)
    place(olga, "g", "galaxy", 8.0, 90.0, 5.0)
    expect answer(ann) == "nothing_in_view"
    expect save_site(olga, "roof", SentSite { ..open_sky, haze: 0.0 }).status() == 200
    expect answer(ann) == "s 1.00, g 8.00 for 180"
  })
}

test "a faint galaxy has to wait for twilight to deepen" {
  with_server(() => {
    // The sum for g is within 0.002 of 8.615, so an almanac's Sun may make it 8.62.
    (when, expected) = each(("17:32", "nothing_in_view"), ("17:54", "s 1.60, g 8.61 for 180"))
    (olga, ann) = meet_at("2027-01-07T{when}:00Z")
    place(olga, "s", "star", 1.0, 180.0, 53.0)
    place(olga, "g", "galaxy", 8.0, 180.0, 50.0)
    expect answer(ann) == expected
  })
}

test "the Moon dims everything, even from behind a rooftop, and most of all what's near it" {
  with_server(() => {
    (olga, ann) = meet_at(full_moon)
    tower = rooftop(from: 170.0, to: 250.0, altitude: 85.0)
    skyline: List<SentRooftop> = each([], [tower])
    expect save_site(olga, "roof", SentSite { ..open_sky, skyline }).status() == 200
    place(olga, "s", "star", 1.0, 90.0, 33.0)
    place(olga, "g", "galaxy", 7.0, 90.0, 30.0)
    expect answer(ann) == "s 2.24, g 8.29 for 180"
    advice = ann.get("/me/next")
    expect advice.json_at("chain.1.magnitude") == "7"

    place(olga, "g", "galaxy", 8.0, 90.0, 30.0)
    expect answer(ann) == "nothing_in_view"
    expect ann.get("/me/next").json_at("moon") == advice.json_at("moon")

    expect save_site(olga, "roof", open_sky).status() == 200
    place(olga, "s", "star", 1.0, 206.0, 54.0)
    place(olga, "g", "galaxy", 5.0, 206.0, 57.0)
    expect answer(ann) == "s 2.76, g 6.94 for 180"
  })
}

test "a chain doesn't start at a star that the haze hides from the naked eye" {
  with_server(() => {
    (olga, ann) = meet_at(moonless)
    place(olga, "s", "star", 3.0, 90.0, 10.0)
    place(olga, "g", "galaxy", 5.0, 90.0, 13.0)
    expect answer(ann) == "no_star_chain"
    place(olga, "s", "star", 2.0, 90.0, 10.0)
    expect answer(ann) == "s 3.43, g 6.03 for 180"
  })
}

test "a galaxy that's sinking into the haze is hurried" {
  with_server(() => {
    (olga, ann) = meet_under_two_galaxies()
    expect answer(ann) == "s 1.47, g 8.56 for 35"
    expect save_site(olga, "roof", SentSite { ..open_sky, haze: 0.0 }).status() == 200
    expect answer(ann) == "s 1.00, g 8.00 for 105"
  })
}

test "a galaxy's time is up when the rising Moon will wash it out" {
  with_server(() => {
    (olga, ann) = meet_at("2027-01-24T19:28:00Z")
    place(olga, "s", "star", 1.0, 180.0, 53.0)
    place(olga, "g", "galaxy", 8.5, 180.0, 50.0)
    expect answer(ann) == "s 1.08, g 8.59 for 25"
    expect ann.get("/me/next").json_at("moon.lit") == "0.92"
  })
}

test "a miss only puts off what looks as faint as the missed object did" {
  with_server(() => {
    (olga, ann) = meet_under_two_galaxies(magnitude_of_g: 6.5)
    skyline: List<SentRooftop> = [rooftop(from: 260.0, to: 290.0, altitude: 15.0)]
    expect save_site(olga, "roof", SentSite { ..open_sky, skyline }).status() == 200
    (altitude, kept, expected) = each(
      (10.0, "7.43", "s 1.47, g 7.06 for 25"),
      (60.0, "6.05", "t 1.08, h 5.09 for 180"),
      (-10.0, "null", "s 1.47, g 7.06 for 25"),
    )
    place(olga, "m", "galaxy", 6.0, 90.0, altitude)
    expect report(ann, "m", "too_faint").json_at("dimmed_magnitude") == kept
    expect answer(ann) == expected
  })
}

// A hop is rounded up, so the least error in placing its ends can add 0.01.
fn is_hop(advice: Reply, at: Int, degrees: F64) -> Bool {
  [degrees, degrees + 0.01].any(hop => advice.json_at("chain.{at}.hop") == hop.to_fixed(2))
}

test "she gets the object that she names, however soon another vanishes" {
  with_server(() => {
    (_, ann) = meet_under_two_galaxies()
    expect answer(ann) == way_to_g and answer_for(ann, "h") == way_to_h
    usual = ann.get("/me/next")
    expect ask_for(ann, "h").json_at("moon") == usual.json_at("moon")
    expect ask_for(ann, "g").body == usual.body
  })
}

test "she may name what she has found" {
  with_server(() => {
    (olga, ann) = meet_under_two_galaxies()
    expect save_award(olga, "both", SentAward { name: "Both", objects: ["g", "h"] }).status() == 204
    expect report(ann, "h", "found").status() == 201
    expect answer_for(ann, "h") == way_to_h
    expect ann.get("/me/log").int_at("items.size") == 1
    expect ann.get("/awards").int_at("items.0.found") == 1
  })
}

test "she may name a plain star that's on no award" {
  with_server(() => {
    (olga, ann) = meet_under_two_galaxies()
    place(olga, "u", "star", 6.0, 180.0, 57.0)
    expect answer_for(ann, "u") == "t 1.08, u 6.06 for 180"
    expect is_hop(ask_for(ann, "u"), 1, 4.0)
    expect answer_for(ann, "t") == "t 1.08 for 180"
  })
}

test "naming a miss lifts its rest for that answer alone" {
  with_server(() => {
    (_, ann) = meet_under_two_galaxies()
    expect report(ann, "g", "found").status() == 201
    expect report(ann, "h", "too_faint").status() == 201
    expect answer_for(ann, "h") == way_to_h
    expect answer(ann) == "nothing_in_view"
  })
}

test "she may name a resting star, but isn't sent by way of one" {
  with_server(() => {
    (_, ann) = meet_under_two_galaxies()
    expect report(ann, "t", "too_faint").status() == 201
    expect answer_for(ann, "t") == "t 1.08 for 180"
    expect answer_for(ann, "h") == "no_star_chain"
  })
}

test "what she names needs a chain, and gets the one with the fewest hops" {
  with_server(() => {
    (olga, ann) = meet_under_two_galaxies()
    place(olga, "k", "galaxy", 5.0, 180.0, 44.0)
    expect answer_for(ann, "k") == "no_star_chain"

    place(olga, "v", "star", 6.0, 180.0, 48.5)
    expect answer_for(ann, "k") == "t 1.08, v 6.10, k 5.13 for 180"
    for at in 1..=2 { expect is_hop(ask_for(ann, "k"), at, 4.5) }

    expect save_setup(ann, SentSetup { ..finder, field_of_view: 10.0 }).status() == 200
    expect answer_for(ann, "k") == "t 1.08, k 5.13 for 180"
  })
}

test "what she names is refused by day, behind a rooftop or in someone else's cloud" {
  with_server(() => {
    (olga, ann) = meet_under_two_galaxies()
    skyline: List<SentRooftop> = [rooftop(from: 260.0, to: 290.0, altitude: 21.0)]
    expect save_site(olga, "roof", SentSite { ..open_sky, skyline }).status() == 200
    expect answer_for(ann, "g") == "nothing_in_view" and answer_for(ann, "h") == way_to_h

    expect save_setup(olga, finder).status() == 200
    expect report(olga, "t", "clouded_over").status() == 201
    expect answer_for(ann, "h") == "nothing_in_view"

    set_clock("2027-01-07T12:00:00Z")
    expect answer_for(ann, "h") == "daylight"
  })
}

fn refusal(reply: Reply) -> (Int, Text) { (reply.status(), reply.text_at("error")) }

test "at any hour, naming takes a token, a well-formed id, a setup, a site and a known object" {
  with_server(() => {
    (olga, ann) = meet_under_two_galaxies()
    set_clock(each("2027-01-07T00:01:00Z", "2027-01-07T12:00:00Z"))
    bo = sign_up("bo")
    expect ask_for(anonymous(), "h").status() == 401
    for id in ["", "M%2031", "H", "%FF", "h".repeat(41)] {
      expect ask_for(ann, id).status() == 400
      expect refusal(ask_for(bo, id)) == refusal(report(bo, id, "found"))
    }

    expect ann.get("/me/next?object=g&object=h").status() == 400
    for id in ["zz", "null"] { expect refusal(ask_for(ann, id)) == (400, "unknown_object") }
    for id in ["h", "zz"] { expect refusal(ask_for(bo, id)) == (409, "no_setup") }
    expect olga.delete("/sites/roof").status() == 204
    for id in ["h", "zz"] { expect refusal(ask_for(ann, id)) == (409, "site_removed") }
  })
}

test "she may name what's likely too faint, and a removed object's miss puts off nothing" {
  with_server(() => {
    (olga, ann) = meet_under_two_galaxies()
    place(olga, "m", "galaxy", 6.0, 90.0, 60.0)
    expect report(ann, "m", "too_faint").status() == 201
    expect answer(ann) == way_to_h and answer_for(ann, "g") == way_to_g
    expect olga.delete("/catalog/m").status() == 204
    expect answer(ann) == way_to_g
  })
}

test "however many objects she names at once, each gets its own answer and nothing changes" {
  with_server(() => {
    (olga, ann) = meet_under_two_galaxies()
    expect save_award(olga, "both", SentAward { name: "Both", objects: ["g", "h"] }).status() == 204
    expect report(ann, "g", "found").status() == 201
    expect report(ann, "h", "too_faint").status() == 201
    (paths, tables) = (["/me/log", "/awards/both", "/me/next"], ["log", "setups", "patches"])
    set_clock("2027-01-07T00:00:01Z")
    (replies, rows) = (paths.map(path => ann.get(path).body), tables.map(it => stored_rows(it)))

    ids = ["g", "h", "t", "h"]
    answers = simulate(only: [], () => tasks.map_index(ids.size + 1, i => {
      if ids.get(i) is some(id) { answer_for(ann, id) } else { answer(ann) }
    }))

    expect answers == [way_to_g, way_to_h, "t 1.08 for 180", way_to_h, "nothing_in_view"]
    set_clock("2027-01-07T00:00:01Z")  // The Moon has moved on meanwhile.
    expect paths.map(path => ann.get(path).body) == replies
    expect tables.map(it => stored_rows(it)) == rows
  })
}

// Galaxies a, b and c are going down behind a rooftop, and star s leads to each of them.
fn place_three_setting_galaxies(olga: TestClient) {
  skyline: List<SentRooftop> = [rooftop(from: 240.0, to: 330.0, altitude: 20.0)]
  expect save_site(olga, "roof", SentSite { ..open_sky, skyline }).status() == 200
  place(olga, "s", "star", 1.0, 270.0, 25.5)
  for (id, altitude) in [("a", 21.5), ("b", 24.3), ("c", 28.2)] {
    place(olga, id, "galaxy", 5.0, 270.0, altitude)
  }
}

test "she's offered the first to vanish of those that have the time that she needs" {
  with_server(() => {
    (olga, ann) = meet_under_one_galaxy()
    place_three_setting_galaxies(olga)
    expect answer(ann) == "s 1.40, a 5.52 for 5"
    for (needed, expected) in [
      (20, "s 1.40, b 5.43 for 20"),
      (25, "s 1.40, c 5.33 for 40"),
      (45, way_to_h),
    ] {
      expect save_setup(ann, SentSetup { ..finder, minutes_needed: needed }).status() == 200
      expect answer(ann) == expected
    }
  })
}

test "if nothing has the time that she needs she gets the most, and she may name what has less" {
  with_server(() => {
    (olga, ann) = meet_under_one_galaxy()
    place_three_setting_galaxies(olga)
    expect save_setup(ann, SentSetup { ..finder, minutes_needed: 60 }).status() == 200
    expect answer_for(ann, "a") == "s 1.40, a 5.52 for 5"
    expect report(ann, "h", "found").status() == 201
    expect answer(ann) == "s 1.40, c 5.33 for 40"
  })
}

test "a miss at dusk stops resting its object once that looks a magnitude brighter" {
  with_server(() => {
    (olga, ann) = meet_at("2027-01-07T17:25:00Z")
    place(olga, "s", "star", 1.0, 90.0, 43.0)
    place(olga, "g", "galaxy", 6.5, 90.0, 40.0)
    expect report(ann, "g", "too_faint").json_at("dimmed_magnitude") == "8.48"

    set_clock("2027-01-07T17:45:00Z")
    expect ask_for(ann, "g").json_at("chain.1.dimmed_magnitude") == "7.56"
    expect answer(ann) == "nothing_in_view"
    for (when, dimmed) in [("17:50", "7.33"), ("19:00", "6.55")] {
      set_clock("2027-01-07T{when}:00Z")
      expect answer(ann).ends_with(", g {dimmed} for 180")
    }
  })
}

test "an object that dims again within the 12 hours rests again" {
  with_server(() => {
    (olga, ann) = meet_at("2027-01-07T17:25:00Z")
    place(olga, "s", "star", 1.0, 90.0, 43.0)
    place(olga, "g", "galaxy", 6.5, 90.0, 40.0)
    expect report(ann, "g", "too_faint").status() == 201
    set_clock("2027-01-08T01:00:00Z")
    expect answer(ann) == "s 1.18, g 6.66 for 180"

    set_clock("2027-01-08T03:30:00Z")  // It's sinking into the haze.
    expect answer(ann) == "nothing_in_view" and ask_for(ann, "g").text_at("target") == "g"
  })
}

test "a find cancels her older misses of that object at that site, until she deletes it" {
  with_server(() => {
    (olga, ann) = meet_under_one_galaxy()
    expect report(ann, "t", "too_faint").status() == 201
    expect answer_for(ann, "h") == "no_star_chain"
    find = report(ann, "t", "found").text_at("id")
    expect answer_for(ann, "h") == way_to_h
    expect ann.delete("/me/log/{find}").status() == 204
    expect answer_for(ann, "h") == "no_star_chain"

    expect save_site(olga, "yard", open_sky).status() == 200
    expect save_setup(ann, SentSetup { ..finder, site: "yard" }).status() == 200
    expect report(ann, "t", "found").status() == 201
    expect save_setup(ann, finder).status() == 200
    expect answer_for(ann, "h") == "no_star_chain"

    for outcome in ["found", "too_faint"] { expect report(ann, "t", outcome).status() == 201 }
    expect answer_for(ann, "h") == "no_star_chain"
  })
}

test "a miss that a find cancels makes nothing likely too faint, and stays in her log" {
  with_server(() => {
    (olga, ann) = meet_under_one_galaxy()
    place(olga, "k", "galaxy", 6.0, 90.0, 60.0)
    place(olga, "v", "star", 1.0, 270.0, 23.0)
    place(olga, "m", "galaxy", 8.0, 270.0, 20.5)
    expect report(ann, "k", "too_faint").status() == 201
    expect answer(ann) == way_to_h
    expect report(ann, "k", "found").status() == 201
    expect answer(ann) == "v 1.47, m 8.56 for 35"

    log = ann.get("/me/log")
    expect log.text_at("items.0.outcome") == "found"
      and log.text_at("items.1.outcome") == "too_faint"
  })
}

test "a find cancels by the order of her log, even after a restart with the clock set back" {
  with_server(() => {
    (_, ann) = meet_under_one_galaxy()
    (first, second, expected) =
      each(("too_faint", "found", way_to_h), ("found", "too_faint", "no_star_chain"))
    set_clock("2027-01-07T01:00:00Z")
    expect report(ann, "t", first).status() == 201
    kill()
    set_clock(moonless)
    start([])
    expect report(ann, "t", second).status() == 201
    expect answer_for(ann, "h") == expected
  })
}

test "she isn't sent to something that's about to enter a cloudy patch" {
  with_server(() => {
    (olga, ann) = meet_under_one_galaxy()
    (azimuth, expected) = each((204.2, "nothing_in_view"), (207.0, way_to_h))
    place(olga, "c", "star", 9.0, azimuth, 50.0)
    expect report(ann, "c", "clouded_over").status() == 201
    expect answer_for(ann, "h") == expected and answer(ann) == expected
  })
}

test "she isn't sent by way of a star that's about to enter a cloudy patch" {
  with_server(() => {
    (olga, ann) = meet_at(moonless)
    place(olga, "t", "star", 1.0, 180.0, 50.0)
    place(olga, "h", "galaxy", 5.0, 175.0, 50.0)
    place(olga, "c", "star", 9.0, 204.2, 50.0)
    expect report(ann, "c", "clouded_over").status() == 201
    expect answer_for(ann, "h") == "no_star_chain"
  })
}

test "one member's clouds steer the others at her site, even after a power failure" {
  with_server(() => {
    (olga, ann, bo, cy) = (open_club(), observer("ann"), observer("bo"), observer("cy"))
    expect add_objects(olga, gemini_catalog).status() == 200
    expect save_site(olga, "yard", honolulu).status() == 200
    expect save_setup(cy, SentSetup { ..binoculars, site: "yard" }).status() == 200
    expect report(ann, "m42", "clouded_over").status() == 201

    power_loss()
    start([])
    expect bo.get("/me/next").text_at("target") == "m35"
    expect cy.get("/me/next").text_at("target") == "m42"
    move_clock(30m)
    expect bo.get("/me/next").text_at("target") == "m42"
  })
}

test "when two members report cloud at once, neither is sent into either patch" {
  with_server(() => {
    expect add_objects(open_club(), gemini_catalog).status() == 200
    (people, objects) = ([observer("ann"), observer("bo")], ["m42", "m35"])
    offers = simulate(only: [], () => tasks.map_index(2, i => {
      expect report(people[i], objects[i], "clouded_over").status() == 201
      people[i].get("/me/next")
    }))

    for i, member in people {
      expect not offers[i].body.contains(objects[i])
      expect member.get("/me/next").text_at("reason") == "nothing_in_view"
    }
  })
}

test "a flood of cloud reports at another site doesn't get Bo sent into his own clouds" {
  set_time_limit(120s)
  with_server(() => {
    (olga, ann, bo) = (open_club(), observer("ann"), observer("bo"))
    expect save_site(olga, "yard", honolulu).status() == 200
    expect save_setup(ann, SentSetup { ..binoculars, site: "yard" }).status() == 200
    for _ in 0..2_000 { _ = report(ann, "m42", "clouded_over") }

    expect report(bo, "m42", "clouded_over").status() == 201
    expect bo.get("/me/next").text_at("reason") == "nothing_in_view"
  })
}
