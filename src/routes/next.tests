// Scenes of which target comes next, and how long she has. The other next_*.tests have the scenes
// of clouds, dimming, misses and naming an object.
import server/scenarios { day, move_clock, TestClient }
import /src/club {
  add_objects, binoculars, gemini_catalog, listing, observer, open_club, organizer, report, rooftop,
  save_award, save_setup, save_site, SentAward, SentRooftop, SentSetup, SentSite, set_clock,
  sign_up, with_server,
}
import /src/made_up_sky {
  answer, answer_for, finder, meet_under_one_galaxy, moonless, open_sky, place, way_to_h,
}

with scenarios

test "a member is led to each target in turn, until there's none left" {
  with_server(() => {
    (olga, ann) = (open_club(), observer("ann"))
    expect add_objects(olga, gemini_catalog).status() == 200
    first = ann.get("/me/next")
    expect first.text_at("target") == "m42" and first.int_at("minutes_left") == 75
    expect first.text_at("chain.0.id") == "alnilam" and first.json_at("chain.1.hop") == "4.20"
    expect first.json_at("chain.1.azimuth") == "248.40"

    expect report(ann, "m42", "found").status() == 201
    expect ann.get("/me/next").int_at("chain.size") == 2
    expect save_setup(ann, SentSetup { ..binoculars, field_of_view: 3.0 }).status() == 200
    expect ann.get("/me/next").text_at("chain.1.id") == "propus"
    expect save_setup(ann, SentSetup { ..binoculars, field_of_view: 2.0 }).status() == 200
    expect ann.get("/me/next").text_at("reason") == "no_star_chain"

    expect report(ann, "m35", "found").status() == 201
    last = ann.get("/me/next")
    expect last.body
      == `{"target":null,"minutes_left":null,"chain":[],"reason":"nothing_in_view","moon":`
        + "{last.json_at("moon")}}"
  })
}

test "the next target follows the sky through the night" {
  with_server(() => {
    (olga, ann) = (open_club(), observer("ann"))
    expect sign_up("bo").get("/me/next").text_at("error") == "no_setup"
    expect add_objects(olga, gemini_catalog).status() == 200
    move_clock(90m)  // Orion is still up, but behind the building.
    expect ann.get("/me/next").text_at("target") == "m35"
    move_clock(3h)
    expect ann.get("/me/next").text_at("reason") == "nothing_in_view"
    move_clock(6h)
    expect ann.get("/me/next").text_at("reason") == "daylight"
  })
}

test "her misses and the awards that she hasn't earned change her next target" {
  with_server(() => {
    (olga, ann, bo) = (open_club(), observer("ann"), observer("bo"))
    expect add_objects(olga, gemini_catalog).status() == 200
    twins = SentAward { name: "Twins", objects: ["m35", "tejat"], needed: 1 }
    expect save_award(olga, "twins", twins).status() == 204
    expect report(bo, "m35", "found").status() == 201
    expect ann.get("/me/next").text_at("target") == "m35"
    expect bo.get("/me/next").text_at("target") == "m42"

    expect report(bo, "m42", "too_faint").status() == 201
    expect bo.get("/me/next").text_at("reason") == "nothing_in_view"
    move_clock(day)
    expect bo.get("/me/next").text_at("target") == "m42"
  })
}

// Galaxies a, b and c are going down behind a rooftop, and star s leads to each of them.
fn place_three_setting_galaxies(olga: TestClient) {
  skyline: List<SentRooftop> = [rooftop(from: 240.0, to: 330.0, altitude: 20.0)]
  expect save_site(olga, "roof", SentSite { ..open_sky, skyline }).status() == 200
  place(olga, "s", "star", 1.0, 270.0, 25.5)
  for (id, altitude) in [("a", 21.5), ("b", 24.3), ("c", 28.2)] {
    place(olga, id, "galaxy", 5.0, 270.0, altitude)
  }
}

test "she's offered the first to vanish of those that have the time that she needs" {
  with_server(() => {
    (olga, ann) = meet_under_one_galaxy()
    place_three_setting_galaxies(olga)
    expect answer(ann) == "s 1.40, a 5.52 for 5"
    for (needed, expected) in [
      (20, "s 1.40, b 5.43 for 20"),
      (25, "s 1.40, c 5.33 for 40"),
      (45, way_to_h),
    ] {
      expect save_setup(ann, SentSetup { ..finder, minutes_needed: needed }).status() == 200
      expect answer(ann) == expected
    }
  })
}

test "if nothing has the time that she needs she gets the most, and she may name what has less" {
  with_server(() => {
    (olga, ann) = meet_under_one_galaxy()
    place_three_setting_galaxies(olga)
    expect save_setup(ann, SentSetup { ..finder, minutes_needed: 60 }).status() == 200
    expect answer_for(ann, "a") == "s 1.40, a 5.52 for 5"
    expect report(ann, "h", "found").status() == 201
    expect answer(ann) == "s 1.40, c 5.33 for 40"
  })
}

test "the minutes that she needs and is told are the target's, though its guide star sets sooner" {
  with_server(() => {
    (olga, ann) = meet_under_one_galaxy()
    skyline: List<SentRooftop> = [rooftop(from: 240.0, to: 330.0, altitude: 20.0)]
    expect save_site(olga, "roof", SentSite { ..open_sky, skyline }).status() == 200

    // These are exactly one field apart, so the sky mustn't turn between placing them.
    for (id, kind, magnitude, altitude) in [("s", "star", 1.0, 21.5), ("g", "galaxy", 5.0, 26.5)] {
      set_clock(moonless)
      place(olga, id, kind, magnitude, 270.0, altitude)
    }

    expect save_setup(ann, SentSetup { ..finder, minutes_needed: 30 }).status() == 200
    expect answer(ann) == "s 1.52, g 5.37 for 30"
    expect answer_for(ann, "s") == "s 1.52 for 5"
  })
}

test "README.md's example answers as it says, at midnight, when the galaxy is down and by day" {
  with_server(() => {
    set_clock("2027-01-07T00:00:00Z")
    (olga, ann) = (organizer(), sign_up("ann"))
    andromeda = [
      listing("mirach", "Mirach", "star", 17.433, 35.6206, 2.05),
      listing("mu-and", "Mu Andromedae", "star", 14.1884, 38.4993, 3.87),
      listing("m31", "Andromeda Galaxy", "galaxy", 10.6847, 41.2691, 3.4),
    ]
    skyline: List<SentRooftop> = [rooftop(from: 280.0, to: 330.0, altitude: 15.0)]
    chicago = SentSite { name: "Library roof", latitude: 41.88, longitude: -87.63, skyline }
    expect add_objects(olga, andromeda).status() == 200
    expect save_site(olga, "roof", chicago).status() == 200
    expect save_setup(ann, finder).status() == 200

    for (when, expected) in [
      ("01-07T06:00", "mirach 2.54, mu-and 4.38, m31 3.92 for 40"),
      ("01-07T10:00", "nothing_in_view"),
      ("01-07T18:00", "daylight"),
    ] {
      set_clock("2027-{when}:00Z")
      expect answer(ann) == expected
    }
  })
}
