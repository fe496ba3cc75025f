// Scenes of how haze, twilight and the Moon change what a member is offered.
import server/scenarios
import /src/club { rooftop, save_site, SentRooftop, SentSite, set_clock, with_server }
import /src/made_up_sky {
  answer, full_moon, meet_at, meet_under_two_galaxies, moonless, open_sky, place,
}

with scenarios

test "she's told where the Moon is even with no target, and whether it's up or not" {
  with_server(() => {
    (_, ann) = meet_at(full_moon)
    night = ann.get("/me/next")
    expect night.text_at("reason") == "nothing_in_view"
    expect night.json_at("moon") == `{"altitude":72.81,"azimuth":193.73,"lit":1.00}`

    set_clock("2027-01-24T12:00:00Z")
    noon = ann.get("/me/next")
    expect noon.text_at("reason") == "daylight"
    expect noon.json_at("moon.altitude").starts_with("-") and noon.json_at("moon.lit") == "0.94"
  })
}

test "a galaxy that's low in the haze isn't in view" {
  with_server(() => {
    (olga, ann) = meet_at(moonless)
    place(olga, "s", "star", 1.0, 90.0, 8.0)
    place(olga, "g", "galaxy", 8.0, 90.0, 5.0)
    expect answer(ann) == "nothing_in_view"
    expect save_site(olga, "roof", SentSite { ..open_sky, haze: 0.0 }).status() == 200
    expect answer(ann) == "s 1.00, g 8.00 for 180"
  })
}

test "a faint galaxy has to wait for twilight to deepen" {
  with_server(() => {
    // The sum for g is within 0.002 of 8.615, so an almanac's Sun may make it 8.62.
    (when, expected) = each(("17:32", "nothing_in_view"), ("17:54", "s 1.60, g 8.61 for 180"))
    (olga, ann) = meet_at("2027-01-07T{when}:00Z")
    place(olga, "s", "star", 1.0, 180.0, 53.0)
    place(olga, "g", "galaxy", 8.0, 180.0, 50.0)
    expect answer(ann) == expected
  })
}

test "the Moon dims everything, even from behind a rooftop, and most of all what's near it" {
  with_server(() => {
    (olga, ann) = meet_at(full_moon)
    tower = rooftop(from: 170.0, to: 250.0, altitude: 85.0)
    skyline: List<SentRooftop> = each([], [tower])
    expect save_site(olga, "roof", SentSite { ..open_sky, skyline }).status() == 200
    place(olga, "s", "star", 1.0, 90.0, 33.0)
    place(olga, "g", "galaxy", 7.0, 90.0, 30.0)
    expect answer(ann) == "s 2.24, g 8.29 for 180"
    advice = ann.get("/me/next")
    expect advice.json_at("chain.1.magnitude") == "7"

    place(olga, "g", "galaxy", 8.0, 90.0, 30.0)
    expect answer(ann) == "nothing_in_view"
    expect ann.get("/me/next").json_at("moon") == advice.json_at("moon")

    expect save_site(olga, "roof", open_sky).status() == 200
    place(olga, "s", "star", 1.0, 206.0, 54.0)
    place(olga, "g", "galaxy", 5.0, 206.0, 57.0)
    expect answer(ann) == "s 2.76, g 6.94 for 180"
  })
}

test "a chain doesn't start at a star that the haze hides from the naked eye" {
  with_server(() => {
    (olga, ann) = meet_at(moonless)
    place(olga, "s", "star", 3.0, 90.0, 10.0)
    place(olga, "g", "galaxy", 5.0, 90.0, 13.0)
    expect answer(ann) == "no_star_chain"
    place(olga, "s", "star", 2.0, 90.0, 10.0)
    expect answer(ann) == "s 3.43, g 6.03 for 180"
  })
}

test "a galaxy that's sinking into the haze is hurried" {
  with_server(() => {
    (olga, ann) = meet_under_two_galaxies()
    expect answer(ann) == "s 1.47, g 8.56 for 35"
    expect save_site(olga, "roof", SentSite { ..open_sky, haze: 0.0 }).status() == 200
    expect answer(ann) == "s 1.00, g 8.00 for 105"
  })
}

test "a galaxy's time is up when the rising Moon will wash it out" {
  with_server(() => {
    (olga, ann) = meet_at("2027-01-24T19:28:00Z")
    place(olga, "s", "star", 1.0, 180.0, 53.0)
    place(olga, "g", "galaxy", 8.5, 180.0, 50.0)
    expect answer(ann) == "s 1.08, g 8.59 for 25"
    expect ann.get("/me/next").json_at("moon.lit") == "0.92"
  })
}
