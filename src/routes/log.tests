// Scenes of a member's reports: her log, what each one keeps, and the patches that cloud leaves.
import tasks
import server/scenarios { move_clock, stored_rows, wait }
import /src/club { honolulu, observer, open_club, save_site, SentSite, sign_up, with_server }
import /src/made_up_sky { meet_at, meet_under_one_galaxy, moonless, open_sky, place }

with scenarios

test "a member's reports make her log, newest first, and she can take one back" {
  with_server(() => {
    _ = open_club()
    (ann, bo) = (observer("ann"), observer("bo"))
    expect club.report(ann, "m42", "too_faint").status() == 201
    id = club.report(ann, "m42", "found").text_at("id")
    entries = ann.get("/me/log")
    expect entries.text_at("items.0.outcome") == "found"
      and entries.text_at("items.0.site") == "roof"
    expect entries.int_at("items.size") == 2 and bo.get("/me/log").int_at("items.size") == 0

    expect bo.delete("/me/log/{id}").status() == 404
    expect ann.delete("/me/log/{id}").status() == 204
    expect ann.get("/me/log").text_at("items.0.outcome") == "too_faint"
  })
}

test "her log comes in pages of 1 to 1,000 entries" {
  with_server(() => {
    (_, ann) = meet_under_one_galaxy()
    for outcome in ["found", "too_faint", "clouded_over"] {
      expect club.report(ann, "h", outcome).status() == 201
    }

    first = ann.get("/me/log?limit=2")
    expect first.int_at("items.size") == 2
    expect first.text_at("items.0.outcome") == "clouded_over"
    expect first.text_at("items.1.outcome") == "too_faint"

    last = ann.get("/me/log?limit=2&from={first.text_at("next")}")
    expect last.int_at("items.size") == 1 and last.text_at("items.0.outcome") == "found"
    expect last.json_at("next") == "null"
    for (limit, status) in [(1_000, 200), (0, 400), (1_001, 400)] {
      expect ann.get("/me/log?limit={limit}").status() == status
    }
  })
}

test "a report needs a setup, a site, an object and an outcome" {
  with_server(() => {
    (olga, ann) = (open_club(), observer("ann"))
    expect club.report(sign_up("bo"), "m42", "found").text_at("error") == "no_setup"
    expect club.report(ann, "m999", "found").text_at("error") == "unknown_object"
    expect club.report(ann, "m42", "lovely").status() == 400
    expect olga.delete("/sites/roof").status() == 204
    expect club.report(ann, "m42", "found").text_at("error") == "site_removed"
    expect ann.get("/me/log").int_at("items.size") == 0
  })
}

// `simulate` runs this many times, with a crash, a power loss or a bad disk at each write in turn.
test "whatever fails, an acknowledged report is kept and a retry doesn't log it twice" {
  with_server(() => {
    _ = open_club()
    ann = observer("ann")
    tries = List.filled_by(3, i => ann.with_header("idempotency-key", "key-{i}"))
    replies = simulate(() => tasks.map_index(3, i => club.report(tries[i], "m42", "found")))

    saved = ann.get("/me/log")
    for reply in replies {
      if reply.end is :status(201) { expect saved.contains(reply.text_at("id")) }
    }

    expect tries.all(retry => club.report(retry, "m42", "found").status() == 201)
    expect ann.get("/me/log").int_at("items.size") == 3
  })
}

test "a report keeps its object's dimmed magnitude, whatever becomes of the site or the catalog" {
  with_server(() => {
    (olga, ann) = meet_at(moonless)
    (altitude, kept) = each((10.0, "7.43"), (0.3, "63.00"), (-10.0, "null"))
    place(olga, "m", "galaxy", 6.0, 90.0, altitude)
    expect club.report(ann, "m", each(Outcome.all).name).json_at("dimmed_magnitude") == kept
    log = ann.get("/me/log")
    expect log.contains(`"dimmed_magnitude":` + kept)

    expect save_site(olga, "roof", SentSite { ..open_sky, haze: 0.0 }).status() == 200
    place(olga, "m", "galaxy", 5.0, 90.0, 60.0)
    expect ann.get("/me/log").body == log.body
    expect ["/catalog/m", "/sites/roof"].all(path => olga.delete(path).status() == 204)
    expect ann.get("/me/log").body == log.body
  })
}

test "a report of cloud marks a patch at that site for half an hour" {
  with_server(() => {
    (olga, ann, bo) = (open_club(), observer("ann"), observer("bo"))
    expect save_site(olga, "yard", honolulu).status() == 200
    expect club.report(ann, "m42", each("found", "too_faint")).status() == 201
    id = club.report(ann, "m42", "clouded_over").text_at("id")
    expect ann.delete("/me/log/{id}").status() == 204

    over_roof = bo.get("/sites/roof/clouds")
    expect over_roof.int_at("patches.size") == 1
    expect over_roof.json_at("patches.0.azimuth") == "248.40"
    expect over_roof.json_at("patches.0.altitude") == "32.54"
    expect bo.get("/sites/yard/clouds").int_at("patches.size") == 0

    move_clock(30m)
    expect bo.get("/sites/roof/clouds").int_at("patches.size") == 0
  })
}

test "a member may report cloud 200 times in half an hour, and old patches don't pile up" {
  with_server(() => {
    (_, ann) = (open_club(), observer("ann"))
    statuses = tasks.map_index(210, _ => club.report(ann, "m42", "clouded_over").status())
    expect statuses.sorted() == List.filled(200, 201) + List.filled(10, 429)
    expect stored_rows("patches").size == 200 and stored_rows("log").size == 200
    expect ["too_faint", "found"].all(outcome => club.report(ann, "m42", outcome).status() == 201)

    wait(29m)
    expect club.report(ann, "m42", "clouded_over").status() == 429
    wait(2m)
    expect club.report(ann, "m42", "clouded_over").status() == 201
    expect stored_rows("patches").size == 1
  })
}
