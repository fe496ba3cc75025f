// Scenes of what a member can really see, through haze, twilight and moonlight.
import server/scenarios
import /src/club { full_moon, meet_at, set_clock }
import /src/main { with_server }

with scenarios

test "she's told where the Moon is even with no target, and whether it's up or not" {
  with_server(() => {
    (_, ann) = meet_at(full_moon)
    night = ann.get("/me/next")
    expect night.text_at("reason") == "nothing_in_view"
    expect night.json_at("moon") == `{"altitude":72.81,"azimuth":193.73,"lit":1.00}`

    set_clock("2027-01-24T12:00:00Z")
    noon = ann.get("/me/next")
    expect noon.text_at("reason") == "daylight"
    expect noon.json_at("moon.altitude").starts_with("-") and noon.json_at("moon.lit") == "0.94"
  })
}
