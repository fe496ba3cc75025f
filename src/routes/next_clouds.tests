// Scenes of how cloudy patches steer the members at a site.
import tasks
import server/scenarios { move_clock, power_loss, start }
import /src/club {
  add_objects, binoculars, gemini_catalog, honolulu, observer, open_club, report, save_setup,
  save_site, SentSetup, with_server,
}
import /src/made_up_sky {
  answer, answer_for, meet_at, meet_under_one_galaxy, moonless, place, way_to_h,
}

with scenarios

test "one member's clouds steer the others at her site, even after a power failure" {
  with_server(() => {
    (olga, ann, bo, cy) = (open_club(), observer("ann"), observer("bo"), observer("cy"))
    expect add_objects(olga, gemini_catalog).status() == 200
    expect save_site(olga, "yard", honolulu).status() == 200
    expect save_setup(cy, SentSetup { ..binoculars, site: "yard" }).status() == 200
    expect report(ann, "m42", "clouded_over").status() == 201

    power_loss()
    start([])
    expect bo.get("/me/next").text_at("target") == "m35"
    expect cy.get("/me/next").text_at("target") == "m42"
    move_clock(30m)
    expect bo.get("/me/next").text_at("target") == "m42"
  })
}

test "she isn't sent to something that's about to enter a cloudy patch" {
  with_server(() => {
    (olga, ann) = meet_under_one_galaxy()
    (azimuth, expected) = each((204.2, "nothing_in_view"), (207.0, way_to_h))
    place(olga, "c", "star", 9.0, azimuth, 50.0)
    expect report(ann, "c", "clouded_over").status() == 201
    expect answer_for(ann, "h") == expected and answer(ann) == expected
  })
}

test "she isn't sent by way of a star that's about to enter a cloudy patch" {
  with_server(() => {
    (olga, ann) = meet_at(moonless)
    place(olga, "t", "star", 1.0, 180.0, 50.0)
    place(olga, "h", "galaxy", 5.0, 175.0, 50.0)
    place(olga, "c", "star", 9.0, 204.2, 50.0)
    expect report(ann, "c", "clouded_over").status() == 201
    expect answer_for(ann, "h") == "no_star_chain"
  })
}

test "a find doesn't clear the patch that she reported" {
  with_server(() => {
    (_, ann) = meet_under_one_galaxy()
    for outcome in ["clouded_over", "found"] { expect report(ann, "h", outcome).status() == 201 }
    expect ann.get("/sites/roof/clouds").int_at("patches.size") == 1
    expect answer_for(ann, "h") == "nothing_in_view"
  })
}

test "cloud counts even on an object that's below the horizon" {
  with_server(() => {
    (olga, ann) = meet_at(moonless)
    place(olga, "s", "star", 1.0, 180.0, 11.0)
    place(olga, "g", "galaxy", 5.0, 180.0, 9.0)
    place(olga, "c", "galaxy", 5.0, 180.0, -2.0)
    expect ann.get("/me/next").text_at("target") == "g"

    reported = report(ann, "c", "clouded_over")
    expect reported.status() == 201 and reported.json_at("dimmed_magnitude") == "null"
    expect answer(ann) == "nothing_in_view"
  })
}

test "when two members report cloud at once, neither is sent into either patch" {
  with_server(() => {
    expect add_objects(open_club(), gemini_catalog).status() == 200
    (people, objects) = ([observer("ann"), observer("bo")], ["m42", "m35"])
    offers = simulate(only: [], () => tasks.map_index(2, i => {
      expect report(people[i], objects[i], "clouded_over").status() == 201
      people[i].get("/me/next")
    }))

    for i, member in people {
      expect not offers[i].body.contains(objects[i])
      expect member.get("/me/next").text_at("reason") == "nothing_in_view"
    }
  })
}

test "a flood of cloud reports at another site doesn't get Bo sent into his own clouds" {
  set_time_limit(120s)
  with_server(() => {
    (olga, ann, bo) = (open_club(), observer("ann"), observer("bo"))
    expect save_site(olga, "yard", honolulu).status() == 200
    expect save_setup(ann, SentSetup { ..binoculars, site: "yard" }).status() == 200
    for _ in 0..2_000 { _ = report(ann, "m42", "clouded_over") }

    expect report(bo, "m42", "clouded_over").status() == 201
    expect bo.get("/me/next").text_at("reason") == "nothing_in_view"
  })
}
