// Scenes of the dimmed magnitude that a report keeps.
import server/scenarios { as_user, kill, start }
import /src/club { save_site, SentSite, set_clock }
import /src/made_up_sky { meet_at, moonless, open_sky, place }
import /src/main { before_dimming, with_old_data, with_server }

with scenarios

test "a report keeps its object's dimmed magnitude, whatever becomes of the site or the catalog" {
  with_server(() => {
    (olga, ann) = meet_at(moonless)
    (altitude, kept) = each((10.0, "7.43"), (0.3, "63.00"), (-10.0, "null"))
    place(olga, "m", "galaxy", 6.0, 90.0, altitude)
    expect club.report(ann, "m", each(Outcome.all).name).json_at("dimmed_magnitude") == kept
    log = ann.get("/me/log")
    expect log.contains(`"dimmed_magnitude":` + kept)

    expect save_site(olga, "roof", SentSite { ..open_sky, haze: 0.0 }).status() == 200
    place(olga, "m", "galaxy", 5.0, 90.0, 60.0)
    expect ann.get("/me/log").body == log.body
    expect ["/catalog/m", "/sites/roof"].all(path => olga.delete(path).status() == 204)
    expect ann.get("/me/log").body == log.body
  })
}

test "data that was saved before there was haze still opens, and nothing in it is lost" {
  with_old_data(before_dimming, () => {
    // A scene can't check a real password hash, so these are sessions in that sample data.
    olga = as_user("olga").with_header("authorization", "Bearer [REDACTED]")
    ann = as_user("ann").with_header("authorization", "Bearer [REDACTED]")
    set_clock(moonless)
    start([])

    expect ann.get("/sites").json_at("items")
      == `[{"id":"roof","name":"Roof","latitude":40,"longitude":0,"naked_eye_magnitude":3,`
        + `"haze":0.3,"skyline":[]},`
        + `{"id":"yard","name":"Yard","latitude":21.3,"longitude":-157.86,`
        + `"naked_eye_magnitude":2.5,"haze":0.3,`
        + `"skyline":[{"from":240.00,"to":300.00,"altitude":15.00}]}]`
    expect ann.get("/me/setup").body
      == `{"site":"roof","field_of_view":5.00,"limiting_magnitude":9,"minutes_needed":5}`
    expect ann.get("/awards/orion").json_at("found") == `["alnilam"]`
    expect ann.get("/catalog").int_at("items.size") == 2

    place(olga, "g", "galaxy", 6.0, 90.0, 10.0)
    expect club.report(ann, "g", "found").json_at("dimmed_magnitude") == "7.43"
    expect save_site(olga, "roof", SentSite { ..open_sky, haze: 0.0 }).status() == 200
    kill()
    start([])
    log = ann.get("/me/log")
    for at, outcome in ["found", "clouded_over", "too_faint", "found"] {
      expect log.text_at("items.{at}.outcome") == outcome
      expect log.json_at("items.{at}.dimmed_magnitude") == if at == 0 { "7.43" } else { "null" }
    }
  })
}
