// Scenes of what a member can really see, through haze, twilight and moonlight.
import server/scenarios { TestClient }
import /src/club { full_moon, meet_at, moonless, open_sky, place, report, set_clock, set_haze }
import /src/main { with_server }

with scenarios

// Each stop with its dimmed magnitude, and then the minutes left. With no target, it's the reason.
fn answer(member: TestClient) -> Text {
  advice = member.get("/me/next")
  if advice.json_at("target") == "null" { return advice.text_at("reason") }
  stops = List.filled_by(advice.int_at("chain.size"), at => {
    "{advice.text_at("chain.{at}.id")} {advice.json_at("chain.{at}.dimmed_magnitude")}"
  })

  "{stops.join(", ")} for {advice.int_at("minutes_left")}"
}

test "she's told where the Moon is even with no target, and whether it's up or not" {
  with_server(() => {
    (_, ann) = meet_at(full_moon)
    night = ann.get("/me/next")
    expect night.text_at("reason") == "nothing_in_view"
    expect night.json_at("moon") == `{"altitude":72.81,"azimuth":193.73,"lit":1.00}`

    set_clock("2027-01-24T12:00:00Z")
    noon = ann.get("/me/next")
    expect noon.text_at("reason") == "daylight"
    expect noon.json_at("moon.altitude").starts_with("-") and noon.json_at("moon.lit") == "0.94"
  })
}

test "a galaxy that's low in the haze isn't in view" {
  with_server(() => {
    (olga, ann) = meet_at(moonless)
    place(olga, "s", "star", 1.0, 90.0, 8.0)
    place(olga, "g", "galaxy", 8.0, 90.0, 5.0)
    expect answer(ann) == "nothing_in_view"
    expect set_haze(olga, "0").status() == 200
    expect answer(ann) == "s 1.00, g 8.00 for 180"
  })
}

test "a faint galaxy has to wait for twilight to deepen" {
  with_server(() => {
    // The sum for g is within 0.002 of 8.615, so an almanac's Sun may make it 8.62.
    (when, expected) = each(("17:32", "nothing_in_view"), ("17:54", "s 1.60, g 8.61 for 180"))
    (olga, ann) = meet_at("2027-01-07T{when}:00Z")
    place(olga, "s", "star", 1.0, 180.0, 53.0)
    place(olga, "g", "galaxy", 8.0, 180.0, 50.0)
    expect answer(ann) == expected
  })
}

test "the Moon dims everything, even from behind a rooftop, and most of all what's near it" {
  with_server(() => {
    (olga, ann) = meet_at(full_moon)
    skyline = each("[]", `[{"from":170,"to":250,"altitude":85}]`)
    expect olga.put("/sites/roof", open_sky.replace("[]", skyline)).status() == 200
    place(olga, "s", "star", 1.0, 90.0, 33.0)
    place(olga, "g", "galaxy", 7.0, 90.0, 30.0)
    expect answer(ann) == "s 2.24, g 8.29 for 180"
    advice = ann.get("/me/next")
    expect advice.json_at("chain.1.magnitude") == "7"

    place(olga, "g", "galaxy", 8.0, 90.0, 30.0)
    expect answer(ann) == "nothing_in_view"
    expect ann.get("/me/next").json_at("moon") == advice.json_at("moon")

    expect olga.put("/sites/roof", open_sky).status() == 200
    place(olga, "s", "star", 1.0, 206.0, 54.0)
    place(olga, "g", "galaxy", 5.0, 206.0, 57.0)
    expect answer(ann) == "s 2.76, g 6.94 for 180"
  })
}

test "a chain doesn't start at a star that the haze hides from the naked eye" {
  with_server(() => {
    (olga, ann) = meet_at(moonless)
    place(olga, "s", "star", 3.0, 90.0, 10.0)
    place(olga, "g", "galaxy", 5.0, 90.0, 13.0)
    expect answer(ann) == "no_star_chain"
    place(olga, "s", "star", 2.0, 90.0, 10.0)
    expect answer(ann) == "s 3.43, g 6.03 for 180"
  })
}

// Galaxy g is sinking in the west, and h is high in the south.
fn place_two_galaxies(olga: TestClient, magnitude_of_g: F64) {
  place(olga, "s", "star", 1.0, 270.0, 23.0)
  place(olga, "g", "galaxy", magnitude_of_g, 270.0, 20.5)
  place(olga, "t", "star", 1.0, 180.0, 53.0)
  place(olga, "h", "galaxy", 5.0, 180.0, 50.0)
}

test "a galaxy that's sinking into the haze is hurried" {
  with_server(() => {
    (olga, ann) = meet_at(moonless)
    place_two_galaxies(olga, 8.0)
    expect answer(ann) == "s 1.47, g 8.56 for 35"
    expect set_haze(olga, "0").status() == 200
    expect answer(ann) == "s 1.00, g 8.00 for 105"
  })
}

test "a galaxy's time is up when the rising Moon will wash it out" {
  with_server(() => {
    (olga, ann) = meet_at("2027-01-24T19:28:00Z")
    place(olga, "s", "star", 1.0, 180.0, 53.0)
    place(olga, "g", "galaxy", 8.5, 180.0, 50.0)
    expect answer(ann) == "s 1.08, g 8.59 for 25"
    expect ann.get("/me/next").json_at("moon.lit") == "0.92"
  })
}

test "a miss only puts off what looks as faint as the missed object did" {
  with_server(() => {
    (olga, ann) = meet_at(moonless)
    skyline = `[{"from":260,"to":290,"altitude":15}]`
    expect olga.put("/sites/roof", open_sky.replace("[]", skyline)).status() == 200
    place_two_galaxies(olga, 6.5)
    (altitude, kept, expected) = each(
      (10.0, "7.43", "s 1.47, g 7.06 for 25"),
      (60.0, "6.05", "t 1.08, h 5.09 for 180"),
      (-10.0, "null", "s 1.47, g 7.06 for 25"),
    )
    place(olga, "m", "galaxy", 6.0, 90.0, altitude)
    expect report(ann, "m", "too_faint").json_at("dimmed_magnitude") == kept
    expect answer(ann) == expected
  })
}
