// Scenes that take in the whole server: what it stores, a plain model of it, who may send each
// request, and what one member can learn of another. Each route's own scenes are beside it.
import server/access_test { Customer }
import server/request_search
import server/scenarios { anonymous, as_user, kill, start }
import server/two_worlds
import ./club {
  add_objects, binoculars, gemini_catalog, leave, log_in, observer, open_club, organizer,
  orion_award, report, save_award, save_setup, SentSetup, with_server,
}
import ./plain_club { Action, PlainClub }

with scenarios

// The proofs begin at what's stored, so that has to be what was sent.
test "an object, a site and a setup are saved as they're sent, and replace the old ones" {
  with_server(() => {
    (olga, ann) = (open_club(), observer("ann"))
    object = `{"id":"alnilam","name":"Sirius","kind":"double_star","ra":101.2872,"dec":-16.7161,`
      + `"magnitude":-1.46}`
    expect olga.post("/catalog", "\{\"objects\":[{object}]}").status() == 200
    site = `"name":"Quay","latitude":-33.87,"longitude":151.21,"naked_eye_magnitude":1.5,`
      + `"haze":0.125,`
      + `"skyline":[{"from":350.25,"to":10.50,"altitude":40.75},{"from":0.00,"to":360.00,"altitude":5.00}]`
    expect olga.put("/sites/roof", "\{{site}}").status() == 200
    setup = `{"site":"roof","field_of_view":1.25,"limiting_magnitude":11.5,"minutes_needed":35}`
    expect ann.put("/me/setup", setup).status() == 200

    kill()
    start([])
    expect ann.get("/catalog").json_at("items.0") == object
    expect ann.get("/sites").json_at("items.0") == "\{\"id\":\"roof\",{site}}"
    expect ann.get("/me/setup").body == setup
  })
}

type Actions = List<Action> where it.size <= 24

test "whatever members do, each is sent what a plain club would send her" (actions: Actions) {
  with_server(() => {
    var club = PlainClub.open()
    for action in actions {
      club.act(action)
      club.check_replies()
    }
  })
}

// Creates one member, and takes her through each route. The tests below find the routes by
// themselves, and copy these requests.
fn set_up_customer(name: Str) -> Customer {
  olga = open_club()
  (member, spare) = (observer(name), log_in(name))
  _ = member.get("/me/next")
  _ = member.get("/me/next?object=m42")
  _ = report(member, "m42", "too_faint")
  _ = report(member, "alnilam", "clouded_over")
  _ = save_award(olga, "orion", orion_award)

  // Someone with the same password leaves, so that a copy of that request works for the member too.
  joined = anonymous().post("/join", "name={name}2&password={name}+password", :form)
  _ = leave(as_user("{name}2").with_login(joined), "{name} password")
  Customer {
    people: [member],
    staff: [olga],
    staff_only: ["POST DELETE /catalog/*", "PUT DELETE /sites/*", "PUT DELETE /awards/*"],
    leavers: [(spare, spare.new_request("POST", "/logout", ""))],
  }
}

// This fails if one member can see or change another's data.
test "each route keeps members apart" {
  set_time_limit(5m)
  access_test.run(with_server, set_up_customer, [
    :shared_table("patches"),
    :shared("/catalog/*"),
    :shared("/sites/*"),
  ])
}

// This sends thousands of generated requests, and fails if one breaks one of `State.rules`, causes
// a panic or gets a 500.
test "no sequence of requests breaks a rule" (seed: request_search.Seed) {
  request_search.run(with_server, seed, set_up_customer)
}

// This runs in two worlds, and Ann reports in only one. Then Bo and a guest try every route, and
// the test fails if they're sent anything different.
test "nobody else can tell what Ann has found" {
  two_worlds.run(with_server, worlds => {
    (ann, bo) = (set_up_customer("ann").people[0], set_up_customer("bo").people[0])
    _ = worlds.secretly(owner: ann, outsiders: [bo, anonymous()], () => report(ann, "m42", "found"))
  })
}

test "nobody else can tell what was too faint for Ann, or what she observes with" {
  two_worlds.run(with_server, worlds => {
    (ann, bo) = (set_up_customer("ann").people[0], set_up_customer("bo").people[0])
    expect add_objects(organizer(), gemini_catalog).status() == 200
    _ = worlds.secretly(owner: ann, outsiders: [bo, organizer(), anonymous()], () => {
      expect save_setup(ann, SentSetup { ..binoculars, field_of_view: 7.0 }).status() == 200
      report(ann, "m35", "too_faint")
    })
  })
}

test "others see a cloudy patch, but can't tell who reported it" {
  two_worlds.run(with_server, worlds => {
    (olga, ann, bo, cy) = (open_club(), observer("ann"), observer("bo"), observer("cy"))
    expect save_award(olga, "orion", orion_award).status() == 204
    _ = worlds.secretly_either(
      owner: ann,
      outsiders: [cy, olga, anonymous()],
      () => report(ann, "m42", "clouded_over"),
      () => report(bo, "m42", "clouded_over"),
    )
  })
}
