// Scenes of keeping the club's catalog.
import server/scenarios { anonymous, kill, start }
import /src/club {
  add_objects, alnilam, m42, open_club, organizer, report, save_site, SentObject, sign_up,
  winter_catalog, with_server,
}
import /src/made_up_sky { answer, answer_for, ask_for, meet_under_one_galaxy, open_sky, place }

with scenarios

test "only the organizer adds to the catalog, which survives a crash" {
  with_server(() => {
    expect add_objects(anonymous(), winter_catalog).status() == 401
    expect add_objects(sign_up("ann"), winter_catalog).status() == 403
    olga = organizer()
    for _ in 0..2 {
      expect add_objects(olga, winter_catalog).int_at("catalog_size") == 2
    }

    kill()
    start([])
    expect add_objects(olga, []).int_at("catalog_size") == 2
  })
}

test "a batch with a bad object adds nothing" {
  with_server(() => {
    olga = organizer()
    for bad in [
      SentObject { ..m42, ra: 361.0 },
      SentObject { ..m42, dec: -91.0 },
      SentObject { ..m42, id: "M42" },
      SentObject { ..m42, id: "alnilam" },
    ] {
      expect add_objects(olga, [alnilam, bad]).status() == 400
    }

    expect add_objects(olga, []).int_at("catalog_size") == 0
  })
}

test "members read the catalog in pages, and the organizer removes an object" {
  with_server(() => {
    (olga, ann) = (open_club(), sign_up("ann"))
    first = ann.get("/catalog?limit=1")
    expect first.text_at("items.0.id") == "alnilam" and first.int_at("items.size") == 1
    expect ann.get("/catalog?from={first.text_at("next")}").text_at("items.0.id") != "alnilam"

    expect ann.delete("/catalog/m42").status() == 403
    expect olga.delete("/catalog/m42").status() == 204
    expect olga.delete("/catalog/m42").status() == 404
    expect not ann.get("/catalog").contains("Orion Nebula")
  })
}

test "an id that's used again inherits the old object's reports, or the old site's members" {
  with_server(() => {
    (olga, ann) = meet_under_one_galaxy()
    expect report(ann, "h", "found").status() == 201
    expect olga.delete("/catalog/h").status() == 204
    place(olga, "h", "nebula", 5.0, 180.0, 56.0)
    expect answer(ann) == "nothing_in_view"

    expect olga.delete("/sites/roof").status() == 204
    refused = ask_for(ann, "h")
    expect refused.status() == 409 and refused.text_at("error") == "site_removed"
    expect save_site(olga, "roof", open_sky).status() == 200
    expect answer_for(ann, "h") == "t 1.08, h 5.06 for 180"
  })
}
