// These tests run the real server on a simulated network, disk and clock.
import json
import tasks
import server/access_test { Customer }
import server/request_search
import server/scenarios {
  Reply, TestClient, anonymous, as_user, day, kill, move_clock, power_loss, start, stored_rows,
  wait,
}
import server/two_worlds
import ./club {
  add_objects, alnilam, binoculars, gemini_catalog, honolulu, leave, log_in, m42, observer,
  open_club, organizer, orion_award, report, rooftop, save_award, save_setup, save_site, SentAward,
  SentObject, SentSetup, SentSite, sign_up, winter_catalog, with_server,
}
import ./made_up_sky { open_sky }
import ./plain_club { Action, PlainClub }

with scenarios

test "only the organizer adds to the catalog, which survives a crash" {
  with_server(() => {
    expect add_objects(anonymous(), winter_catalog).status() == 401
    expect add_objects(sign_up("ann"), winter_catalog).status() == 403
    olga = organizer()
    for _ in 0..2 {
      expect add_objects(olga, winter_catalog).int_at("catalog_size") == 2
    }

    kill()
    start([])
    expect add_objects(olga, []).int_at("catalog_size") == 2
  })
}

test "a batch with a bad object adds nothing" {
  with_server(() => {
    olga = organizer()
    for bad in [
      SentObject { ..m42, ra: 361.0 },
      SentObject { ..m42, dec: -91.0 },
      SentObject { ..m42, id: "M42" },
      SentObject { ..m42, id: "alnilam" },
    ] {
      expect add_objects(olga, [alnilam, bad]).status() == 400
    }

    expect add_objects(olga, []).int_at("catalog_size") == 0
  })
}

test "the organizer saves and removes a site, and members read it" {
  with_server(() => {
    (olga, ann) = (organizer(), sign_up("ann"))
    expect save_site(ann, "roof", honolulu).status() == 403
    expect save_site(olga, "roof", SentSite { ..honolulu, latitude: 91.0 }).status() == 400
    past_north = rooftop(from: 240.0, to: 361.0, altitude: 15.0)
    expect save_site(olga, "roof", SentSite { ..honolulu, skyline: [past_north] }).status() == 400
    expect save_site(olga, "roof", honolulu).status() == 200
    expect ann.get("/sites").json_at("items.0.skyline")
      == `[{"from":240.00,"to":300.00,"altitude":15.00}]`

    expect ann.delete("/sites/roof").status() == 403
    expect olga.delete("/sites/roof").status() == 204
    expect olga.delete("/sites/roof").status() == 404
    expect ann.get("/sites").int_at("items.size") == 0
  })
}

test "a skyline may have 360 rooftops, and one with no width anywhere among them is refused" {
  with_server(() => {
    (size, no_width_at, status) = each((360, -1, 200), (361, -1, 400), (360, 359, 400))
    skyline = List.filled_by(size, at => {
      rooftop(from: 10.0, to: if at == no_width_at { 10.0 } else { 20.0 }, altitude: 5.0)
    })

    olga = organizer()
    expect save_site(olga, "roof", SentSite { ..open_sky, skyline }).status() == status
    expect olga.get("/sites").int_at("items.size") == if status == 200 { 1 } else { 0 }
  })
}

// `haze` is any JSON.
fn send_haze(olga: TestClient, haze: Str) -> Reply {
  site = json.object().put("name", "Roof").put("latitude", 40).put("longitude", 0)
  olga.put("/sites/roof", site.raw("skyline", "[]").raw("haze", haze).finish())
}

test "a site's haze is from 0 to 1, and is 0.3 if it's left out" {
  with_server(() => {
    olga = organizer()
    for haze in ["0", "1"] { expect send_haze(olga, haze).json_at("haze") == haze }
    for haze in ["1.5", "-0.1", "1.0001", "1e999", "null", "true", `"0.5"`] {
      expect send_haze(olga, haze).status() == 400
    }

    expect olga.get("/sites").json_at("items.0.haze") == "1"
    expect save_site(olga, "roof", honolulu).json_at("haze") == "0.3"
  })
}

test "a member saves her site and field of view" {
  with_server(() => {
    _ = open_club()
    (ann, bo) = (observer("ann"), sign_up("bo"))
    expect bo.get("/me/setup").status() == 404
    expect save_setup(ann, SentSetup { ..binoculars, site: "yard" }).text_at("error")
      == "unknown_site"
    expect save_setup(ann, SentSetup { ..binoculars, field_of_view: 0.0 }).status() == 400
    expect ann.get("/me/setup").json_at("field_of_view") == "6.00"
  })
}

// `minutes` is any JSON.
fn send_minutes_needed(member: TestClient, minutes: Str) -> Reply {
  setup = json.object().put("site", "roof").put("field_of_view", 5).put("limiting_magnitude", 9)
  member.put("/me/setup", setup.raw("minutes_needed", minutes).finish())
}

test "the minutes that she needs are a multiple of 5 from 5 to 60, and 5 if they're left out" {
  with_server(() => {
    (_, ann) = (open_club(), observer("ann"))
    expect ann.get("/me/setup").int_at("minutes_needed") == 5
    for minutes in 5..=60 by 5 {
      expect send_minutes_needed(ann, "{minutes}").int_at("minutes_needed") == minutes
    }

    for minutes in ["0", "7", "65", "-5", "4", "61", "7.5", "1e99", "null", "true", `"20"`] {
      expect send_minutes_needed(ann, minutes).status() == 400
    }

    expect ann.get("/me/setup").int_at("minutes_needed") == 60
    expect save_setup(ann, binoculars).int_at("minutes_needed") == 5
  })
}

// The proofs begin at what's stored, so that has to be what was sent.
test "an object, a site and a setup are saved as they're sent, and replace the old ones" {
  with_server(() => {
    (olga, ann) = (open_club(), observer("ann"))
    object = `{"id":"alnilam","name":"Sirius","kind":"double_star","ra":101.2872,"dec":-16.7161,`
      + `"magnitude":-1.46}`
    expect olga.post("/catalog", "\{\"objects\":[{object}]}").status() == 200
    site = `"name":"Quay","latitude":-33.87,"longitude":151.21,"naked_eye_magnitude":1.5,`
      + `"haze":0.125,`
      + `"skyline":[{"from":350.25,"to":10.50,"altitude":40.75},{"from":0.00,"to":360.00,"altitude":5.00}]`
    expect olga.put("/sites/roof", "\{{site}}").status() == 200
    setup = `{"site":"roof","field_of_view":1.25,"limiting_magnitude":11.5,"minutes_needed":35}`
    expect ann.put("/me/setup", setup).status() == 200

    kill()
    start([])
    expect ann.get("/catalog").json_at("items.0") == object
    expect ann.get("/sites").json_at("items.0") == "\{\"id\":\"roof\",{site}}"
    expect ann.get("/me/setup").body == setup
  })
}

test "members read the catalog in pages, and the organizer removes an object" {
  with_server(() => {
    (olga, ann) = (open_club(), sign_up("ann"))
    first = ann.get("/catalog?limit=1")
    expect first.text_at("items.0.id") == "alnilam" and first.int_at("items.size") == 1
    expect ann.get("/catalog?from={first.text_at("next")}").text_at("items.0.id") != "alnilam"

    expect ann.delete("/catalog/m42").status() == 403
    expect olga.delete("/catalog/m42").status() == 204
    expect olga.delete("/catalog/m42").status() == 404
    expect not ann.get("/catalog").contains("Orion Nebula")
  })
}

test "a member's reports make her log, newest first, and she can take one back" {
  with_server(() => {
    _ = open_club()
    (ann, bo) = (observer("ann"), observer("bo"))
    expect report(ann, "m42", "too_faint").status() == 201
    id = report(ann, "m42", "found").text_at("id")
    entries = ann.get("/me/log")
    expect entries.text_at("items.0.outcome") == "found"
      and entries.text_at("items.0.site") == "roof"
    expect entries.int_at("items.size") == 2 and bo.get("/me/log").int_at("items.size") == 0

    expect bo.delete("/me/log/{id}").status() == 404
    expect ann.delete("/me/log/{id}").status() == 204
    expect ann.get("/me/log").text_at("items.0.outcome") == "too_faint"
  })
}

test "a report needs a setup, a site, an object and an outcome" {
  with_server(() => {
    (olga, ann) = (open_club(), observer("ann"))
    expect report(sign_up("bo"), "m42", "found").text_at("error") == "no_setup"
    expect report(ann, "m999", "found").text_at("error") == "unknown_object"
    expect report(ann, "m42", "lovely").status() == 400
    expect olga.delete("/sites/roof").status() == 204
    expect report(ann, "m42", "found").text_at("error") == "site_removed"
    expect ann.get("/me/log").int_at("items.size") == 0
  })
}

// `simulate` runs this many times, with a crash, a power loss or a bad disk at each write in turn.
test "whatever fails, an acknowledged report is kept and a retry doesn't log it twice" {
  with_server(() => {
    _ = open_club()
    ann = observer("ann")
    tries = List.filled_by(3, i => ann.with_header("idempotency-key", "key-{i}"))
    replies = simulate(() => tasks.map_index(3, i => report(tries[i], "m42", "found")))

    saved = ann.get("/me/log")
    for reply in replies {
      if reply.end is :status(201) { expect saved.contains(reply.text_at("id")) }
    }

    expect tries.all(retry => report(retry, "m42", "found").status() == 201)
    expect ann.get("/me/log").int_at("items.size") == 3
  })
}

test "a report of cloud marks a patch at that site for half an hour" {
  with_server(() => {
    (olga, ann, bo) = (open_club(), observer("ann"), observer("bo"))
    expect save_site(olga, "yard", honolulu).status() == 200
    expect report(ann, "m42", each("found", "too_faint")).status() == 201
    id = report(ann, "m42", "clouded_over").text_at("id")
    expect ann.delete("/me/log/{id}").status() == 204

    over_roof = bo.get("/sites/roof/clouds")
    expect over_roof.int_at("patches.size") == 1
    expect over_roof.json_at("patches.0.azimuth") == "248.40"
    expect over_roof.json_at("patches.0.altitude") == "32.54"
    expect bo.get("/sites/yard/clouds").int_at("patches.size") == 0

    move_clock(30m)
    expect bo.get("/sites/roof/clouds").int_at("patches.size") == 0
  })
}

test "an object counts once toward an award, however often it's seen" {
  with_server(() => {
    (olga, ann, bo) = (open_club(), observer("ann"), observer("bo"))
    expect save_award(olga, "orion", orion_award).status() == 204
    statuses =
      simulate(only: [], () => tasks.map_index(3, _ => report(ann, "m42", "found").status()))
    expect statuses == [201, 201, 201]
    expect report(ann, "alnilam", "too_faint").status() == 201
    expect ann.get("/awards/orion").body
      == `{"award":{"id":"orion","name":"Orion","needed":2,"found":1,"earned":false},`
        + `"found":["m42"],"not_found":["alnilam"]}`

    id = report(ann, "alnilam", "found").text_at("id")
    expect ann.get("/awards").json_at("items.0.earned") == "true"
    expect bo.get("/awards").int_at("items.0.found") == 0
    expect ann.delete("/me/log/{id}").status() == 204
    expect ann.get("/awards").json_at("items.0.earned") == "false"
  })
}

test "an award lists distinct objects from the catalog, and may need only some" {
  with_server(() => {
    (olga, ann) = (open_club(), observer("ann"))
    expect report(ann, "m42", "found").status() == 201
    expect save_award(ann, "orion", orion_award).status() == 403
    twice = SentAward { ..orion_award, objects: ["m42", "m42"] }
    expect save_award(olga, "orion", twice).status() == 400
    unknown = SentAward { ..orion_award, objects: ["m42", "m999"] }
    expect save_award(olga, "orion", unknown).text_at("field") == "objects[1]"
    for (needed, status) in [(0, 400), (3, 400), (1, 204)] {
      expect save_award(olga, "orion", SentAward { ..orion_award, needed }).status() == status
    }

    expect ann.get("/awards").json_at("items.0.earned") == "true"
    expect olga.delete("/catalog/m42").status() == 409
    expect olga.delete("/awards/orion").status() == 204
    expect ann.get("/awards/orion").status() == 404
    expect olga.delete("/catalog/m42").status() == 204
  })
}

test "a member is led to each target in turn, until there's none left" {
  with_server(() => {
    (olga, ann) = (open_club(), observer("ann"))
    expect add_objects(olga, gemini_catalog).status() == 200
    first = ann.get("/me/next")
    expect first.text_at("target") == "m42" and first.int_at("minutes_left") == 75
    expect first.text_at("chain.0.id") == "alnilam" and first.json_at("chain.1.hop") == "4.20"
    expect first.json_at("chain.1.azimuth") == "248.40"

    expect report(ann, "m42", "found").status() == 201
    expect ann.get("/me/next").int_at("chain.size") == 2
    expect save_setup(ann, SentSetup { ..binoculars, field_of_view: 3.0 }).status() == 200
    expect ann.get("/me/next").text_at("chain.1.id") == "propus"
    expect save_setup(ann, SentSetup { ..binoculars, field_of_view: 2.0 }).status() == 200
    expect ann.get("/me/next").text_at("reason") == "no_star_chain"

    expect report(ann, "m35", "found").status() == 201
    last = ann.get("/me/next")
    expect last.body
      == `{"target":null,"minutes_left":null,"chain":[],"reason":"nothing_in_view","moon":`
        + "{last.json_at("moon")}}"
  })
}

test "the next target follows the sky through the night" {
  with_server(() => {
    (olga, ann) = (open_club(), observer("ann"))
    expect sign_up("bo").get("/me/next").text_at("error") == "no_setup"
    expect add_objects(olga, gemini_catalog).status() == 200
    move_clock(90m)  // Orion is still up, but behind the building.
    expect ann.get("/me/next").text_at("target") == "m35"
    move_clock(3h)
    expect ann.get("/me/next").text_at("reason") == "nothing_in_view"
    move_clock(6h)
    expect ann.get("/me/next").text_at("reason") == "daylight"
  })
}

test "one member's clouds steer the others at her site, even after a power failure" {
  with_server(() => {
    (olga, ann, bo, cy) = (open_club(), observer("ann"), observer("bo"), observer("cy"))
    expect add_objects(olga, gemini_catalog).status() == 200
    expect save_site(olga, "yard", honolulu).status() == 200
    expect save_setup(cy, SentSetup { ..binoculars, site: "yard" }).status() == 200
    expect report(ann, "m42", "clouded_over").status() == 201

    power_loss()
    start([])
    expect bo.get("/me/next").text_at("target") == "m35"
    expect cy.get("/me/next").text_at("target") == "m42"
    move_clock(30m)
    expect bo.get("/me/next").text_at("target") == "m42"
  })
}

test "when two members report cloud at once, neither is sent into either patch" {
  with_server(() => {
    expect add_objects(open_club(), gemini_catalog).status() == 200
    (people, objects) = ([observer("ann"), observer("bo")], ["m42", "m35"])
    offers = simulate(only: [], () => tasks.map_index(2, i => {
      expect report(people[i], objects[i], "clouded_over").status() == 201
      people[i].get("/me/next")
    }))

    for i, member in people {
      expect not offers[i].body.contains(objects[i])
      expect member.get("/me/next").text_at("reason") == "nothing_in_view"
    }
  })
}

test "a flood of cloud reports at another site doesn't get Bo sent into his own clouds" {
  set_time_limit(120s)
  with_server(() => {
    (olga, ann, bo) = (open_club(), observer("ann"), observer("bo"))
    expect save_site(olga, "yard", honolulu).status() == 200
    expect save_setup(ann, SentSetup { ..binoculars, site: "yard" }).status() == 200
    for _ in 0..2_000 { _ = report(ann, "m42", "clouded_over") }

    expect report(bo, "m42", "clouded_over").status() == 201
    expect bo.get("/me/next").text_at("reason") == "nothing_in_view"
  })
}

test "a member may report cloud 200 times in half an hour, and old patches don't pile up" {
  with_server(() => {
    (_, ann) = (open_club(), observer("ann"))
    statuses = tasks.map_index(210, _ => report(ann, "m42", "clouded_over").status())
    expect statuses.sorted() == List.filled(200, 201) + List.filled(10, 429)
    expect stored_rows("patches").size == 200 and stored_rows("log").size == 200
    expect ["too_faint", "found"].all(outcome => report(ann, "m42", outcome).status() == 201)

    wait(29m)
    expect report(ann, "m42", "clouded_over").status() == 429
    wait(2m)
    expect report(ann, "m42", "clouded_over").status() == 201
    expect stored_rows("patches").size == 1
  })
}

test "her misses and the awards that she hasn't earned change her next target" {
  with_server(() => {
    (olga, ann, bo) = (open_club(), observer("ann"), observer("bo"))
    expect add_objects(olga, gemini_catalog).status() == 200
    twins = SentAward { name: "Twins", objects: ["m35", "tejat"], needed: 1 }
    expect save_award(olga, "twins", twins).status() == 204
    expect report(bo, "m35", "found").status() == 201
    expect ann.get("/me/next").text_at("target") == "m35"
    expect bo.get("/me/next").text_at("target") == "m42"

    expect report(bo, "m42", "too_faint").status() == 201
    expect bo.get("/me/next").text_at("reason") == "nothing_in_view"
    move_clock(day)
    expect bo.get("/me/next").text_at("target") == "m42"
  })
}

type Actions = List<Action> where it.size <= 24

test "whatever members do, each is sent what a plain club would send her" (actions: Actions) {
  with_server(() => {
    var club = PlainClub.open()
    for action in actions {
      club.act(action)
      club.check_replies()
    }
  })
}

test "a member who leaves takes her setup and log with her, but not her clouds" {
  with_server(() => {
    (_, ann) = (open_club(), observer("ann"))
    expect report(ann, "m42", "clouded_over").status() == 201
    expect stored_rows("log").size == 1 and stored_rows("setups").size == 1
    expect ann.call("DELETE", "/me", `{"password":"ann password"}`).status() == 204
    expect ann.get("/me/log").status() == 401
    wait(1m)
    expect stored_rows("log").is_empty() and stored_rows("setups").is_empty()

    namesake = sign_up("ann")
    expect namesake.get("/me/setup").status() == 404
    expect namesake.get("/me/log").int_at("items.size") == 0
    expect namesake.get("/sites/roof/clouds").int_at("patches.size") == 1
  })
}

// Creates one member, and takes her through each route. The tests below find the routes by
// themselves, and copy these requests.
fn set_up_customer(name: Str) -> Customer {
  olga = open_club()
  (member, spare) = (observer(name), log_in(name))
  _ = member.get("/me/next")
  _ = member.get("/me/next?object=m42")
  _ = report(member, "m42", "too_faint")
  _ = report(member, "alnilam", "clouded_over")
  _ = save_award(olga, "orion", orion_award)

  // Someone with the same password leaves, so that a copy of that request works for the member too.
  joined = anonymous().post("/join", "name={name}2&password={name}+password", :form)
  _ = leave(as_user("{name}2").with_login(joined), "{name} password")
  Customer {
    people: [member],
    staff: [olga],
    staff_only: ["POST DELETE /catalog/*", "PUT DELETE /sites/*", "PUT DELETE /awards/*"],
    leavers: [(spare, spare.new_request("POST", "/logout", ""))],
  }
}

// This fails if one member can see or change another's data.
test "each route keeps members apart" {
  set_time_limit(5m)
  access_test.run(with_server, set_up_customer, [
    :shared_table("patches"),
    :shared("/catalog/*"),
    :shared("/sites/*"),
  ])
}

// This sends thousands of generated requests, and fails if one breaks a rule in state.stet, causes
// a panic or gets a 500.
test "no sequence of requests breaks a rule" (seed: request_search.Seed) {
  request_search.run(with_server, seed, set_up_customer)
}

// This runs in two worlds, and Ann reports in only one. Then Bo and a guest try every route, and
// the test fails if they're sent anything different.
test "nobody else can tell what Ann has found" {
  two_worlds.run(with_server, worlds => {
    (ann, bo) = (set_up_customer("ann").people[0], set_up_customer("bo").people[0])
    _ = worlds.secretly(owner: ann, outsiders: [bo, anonymous()], () => report(ann, "m42", "found"))
  })
}

test "nobody else can tell what was too faint for Ann, or what she observes with" {
  two_worlds.run(with_server, worlds => {
    (ann, bo) = (set_up_customer("ann").people[0], set_up_customer("bo").people[0])
    expect add_objects(organizer(), gemini_catalog).status() == 200
    _ = worlds.secretly(owner: ann, outsiders: [bo, organizer(), anonymous()], () => {
      expect save_setup(ann, SentSetup { ..binoculars, field_of_view: 7.0 }).status() == 200
      report(ann, "m35", "too_faint")
    })
  })
}

test "others see a cloudy patch, but can't tell who reported it" {
  two_worlds.run(with_server, worlds => {
    (olga, ann, bo, cy) = (open_club(), observer("ann"), observer("bo"), observer("cy"))
    expect save_award(olga, "orion", orion_award).status() == 204
    _ = worlds.secretly_either(
      owner: ann,
      outsiders: [cy, olga, anonymous()],
      () => report(ann, "m42", "clouded_over"),
      () => report(bo, "m42", "clouded_over"),
    )
  })
}

test "an old session needs the password to delete the account" {
  with_server(() => {
    ann = sign_up("ann")
    wait(day)
    expect ann.delete("/me").status() == 403
    expect ann.call("DELETE", "/me", `{"password":"ann password"}`).status() == 204
  })
}

test "a member who has just joined needs her password to leave" {
  with_server(() => {
    (_, ann) = (open_club(), observer("ann"))
    expect report(ann, "m42", "found").status() == 201
    log = ann.get("/me/log").body

    expect leave(ann, "wrong password").status() == 403
    expect ann.delete("/me").status() == 403
    expect ann.get("/me/log").body == log
    expect leave(ann, "ann password").status() == 204
  })
}

test "nothing but her own password deletes her account, whenever she logged in" {
  with_server(() => {
    (_, ann) = (open_club(), observer("ann"))
    expect report(ann, "m42", "found").status() == 201
    move_clock(each(-1h, 0s, 5m, day))
    body = each(
      "",
      `{}`,
      `{"password":""}`,
      `{"password":"ann passwor"}`,
      `{"password":"olga password"}`,
      `{"password":true}`,
    )

    expect ann.call("DELETE", "/me", body).status() == 403
    wait(1m)
    expect ann.get("/me/log").int_at("items.size") == 1
  })
}

test "the only organizer can't leave, and trying changes nothing" {
  with_server(() => {
    (olga, _) = (open_club(), sign_up("ann"))
    expect save_setup(olga, binoculars).status() == 200
    expect report(olga, "m42", "found").status() == 201
    log = olga.get("/me/log").body

    refusal = leave(olga, "olga password")
    expect refusal.status() == 409 and refusal.contains("only organizer")
    wait(1m)
    expect olga.get("/me/log").body == log
    expect add_objects(olga, gemini_catalog).status() == 200
  })
}

fn add_organizer(name: Str) -> TestClient {
  start(["ORGANIZER_NAME={name}", "ORGANIZER_PASSWORD={name} password"])
  log_in(name)
}

test "an organizer may leave once there's another" {
  with_server(() => {
    (olga, pia) = (organizer(), add_organizer("pia"))
    expect leave(olga, "olga password").status() == 204
    expect leave(pia, "pia password").status() == 409
  })
}

test "when everyone leaves at once, just one organizer is left" {
  with_server(() => {
    organizers = ["olga", "pia", "quinn"][..each(1..=3)]
    for name in organizers[1..] { _ = add_organizer(name) }

    _ = sign_up("ann")
    names = organizers + ["ann"]
    people = names.map(log_in)
    statuses = simulate(only: [], () => tasks.map_index(names.size, i => {
      leave(people[i], "{names[i]} password").status()
    }))

    expect statuses.sorted() == List.filled(organizers.size, 204) + [409]
    kill()
    start([])
    for i, person in people {
      expect add_objects(person, winter_catalog).status()
        == if statuses[i] == 409 { 200 } else { 401 }
    }
  })
}
