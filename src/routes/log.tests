// Scenes of the dimmed magnitude that a report keeps.
import server/scenarios
import /src/club { save_site, SentSite, with_server }
import /src/made_up_sky { meet_at, moonless, open_sky, place }

with scenarios

test "a report keeps its object's dimmed magnitude, whatever becomes of the site or the catalog" {
  with_server(() => {
    (olga, ann) = meet_at(moonless)
    (altitude, kept) = each((10.0, "7.43"), (0.3, "63.00"), (-10.0, "null"))
    place(olga, "m", "galaxy", 6.0, 90.0, altitude)
    expect club.report(ann, "m", each(Outcome.all).name).json_at("dimmed_magnitude") == kept
    log = ann.get("/me/log")
    expect log.contains(`"dimmed_magnitude":` + kept)

    expect save_site(olga, "roof", SentSite { ..open_sky, haze: 0.0 }).status() == 200
    place(olga, "m", "galaxy", 5.0, 90.0, 60.0)
    expect ann.get("/me/log").body == log.body
    expect ["/catalog/m", "/sites/roof"].all(path => olga.delete(path).status() == 204)
    expect ann.get("/me/log").body == log.body
  })
}
