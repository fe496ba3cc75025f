// Scenes of what a miss holds back, and for how long.
import server/scenarios { kill, start }
import /src/club {
  report, rooftop, save_setup, save_site, SentRooftop, SentSetup, SentSite, set_clock, with_server,
}
import /src/made_up_sky {
  answer, answer_for, ask_for, finder, meet_at, meet_under_one_galaxy, meet_under_two_galaxies,
  moonless, open_sky, place, way_to_h,
}

with scenarios

test "a miss only puts off what looks as faint as the missed object did" {
  with_server(() => {
    (olga, ann) = meet_under_two_galaxies(magnitude_of_g: 6.5)
    skyline: List<SentRooftop> = [rooftop(from: 260.0, to: 290.0, altitude: 15.0)]
    expect save_site(olga, "roof", SentSite { ..open_sky, skyline }).status() == 200
    (altitude, kept, expected) = each(
      (10.0, "7.43", "s 1.47, g 7.06 for 25"),
      (60.0, "6.05", "t 1.08, h 5.09 for 180"),
      (-10.0, "null", "s 1.47, g 7.06 for 25"),
    )
    place(olga, "m", "galaxy", 6.0, 90.0, altitude)
    expect report(ann, "m", "too_faint").json_at("dimmed_magnitude") == kept
    expect answer(ann) == expected
  })
}

test "a miss at dusk stops resting its object once that looks a magnitude brighter" {
  with_server(() => {
    (olga, ann) = meet_at("2027-01-07T17:25:00Z")
    place(olga, "s", "star", 1.0, 90.0, 43.0)
    place(olga, "g", "galaxy", 6.5, 90.0, 40.0)
    expect report(ann, "g", "too_faint").json_at("dimmed_magnitude") == "8.48"

    set_clock("2027-01-07T17:45:00Z")
    expect ask_for(ann, "g").json_at("chain.1.dimmed_magnitude") == "7.56"
    expect answer(ann) == "nothing_in_view"
    for (when, dimmed) in [("17:50", "7.33"), ("19:00", "6.55")] {
      set_clock("2027-01-07T{when}:00Z")
      expect answer(ann).ends_with(", g {dimmed} for 180")
    }
  })
}

test "an object that dims again within the 12 hours rests again" {
  with_server(() => {
    (olga, ann) = meet_at("2027-01-07T17:25:00Z")
    place(olga, "s", "star", 1.0, 90.0, 43.0)
    place(olga, "g", "galaxy", 6.5, 90.0, 40.0)
    expect report(ann, "g", "too_faint").status() == 201
    set_clock("2027-01-08T01:00:00Z")
    expect answer(ann) == "s 1.18, g 6.66 for 180"

    set_clock("2027-01-08T03:30:00Z")  // It's sinking into the haze.
    expect answer(ann) == "nothing_in_view" and ask_for(ann, "g").text_at("target") == "g"
  })
}

test "raising her limit doesn't end a rest" {
  with_server(() => {
    (_, ann) = meet_under_one_galaxy()
    expect report(ann, "t", "too_faint").status() == 201
    expect save_setup(ann, SentSetup { ..finder, limiting_magnitude: 14.0 }).status() == 200
    expect answer_for(ann, "h") == "no_star_chain"
  })
}

test "a find cancels her older misses of that object at that site, until she deletes it" {
  with_server(() => {
    (olga, ann) = meet_under_one_galaxy()
    expect report(ann, "t", "too_faint").status() == 201
    expect answer_for(ann, "h") == "no_star_chain"
    find = report(ann, "t", "found").text_at("id")
    expect answer_for(ann, "h") == way_to_h
    expect ann.delete("/me/log/{find}").status() == 204
    expect answer_for(ann, "h") == "no_star_chain"

    expect save_site(olga, "yard", open_sky).status() == 200
    expect save_setup(ann, SentSetup { ..finder, site: "yard" }).status() == 200
    expect report(ann, "t", "found").status() == 201
    expect save_setup(ann, finder).status() == 200
    expect answer_for(ann, "h") == "no_star_chain"

    for outcome in ["found", "too_faint"] { expect report(ann, "t", outcome).status() == 201 }
    expect answer_for(ann, "h") == "no_star_chain"
  })
}

test "a miss that a find cancels makes nothing likely too faint, and stays in her log" {
  with_server(() => {
    (olga, ann) = meet_under_one_galaxy()
    place(olga, "k", "galaxy", 6.0, 90.0, 60.0)
    place(olga, "v", "star", 1.0, 270.0, 23.0)
    place(olga, "m", "galaxy", 8.0, 270.0, 20.5)
    expect report(ann, "k", "too_faint").status() == 201
    expect answer(ann) == way_to_h
    expect report(ann, "k", "found").status() == 201
    expect answer(ann) == "v 1.47, m 8.56 for 35"

    log = ann.get("/me/log")
    expect log.text_at("items.0.outcome") == "found"
      and log.text_at("items.1.outcome") == "too_faint"
  })
}

test "a find cancels by the order of her log, even after a restart with the clock set back" {
  with_server(() => {
    (_, ann) = meet_under_one_galaxy()
    (first, second, expected) =
      each(("too_faint", "found", way_to_h), ("found", "too_faint", "no_star_chain"))
    set_clock("2027-01-07T01:00:00Z")
    expect report(ann, "t", first).status() == 201
    kill()
    set_clock(moonless)
    start([])
    expect report(ann, "t", second).status() == 201
    expect answer_for(ann, "h") == expected
  })
}
