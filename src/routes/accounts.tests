// Scenes of leaving the club, and of who its organizers are.
import json
import tasks
import server/scenarios { anonymous, day, kill, move_clock, start, stored_rows, TestClient, wait }
import /src/club {
  add_objects, binoculars, gemini_catalog, observer, open_club, organizer, report, save_setup,
  sign_up, winter_catalog, with_server,
}

with scenarios

test "a member who leaves takes her setup and log with her, but not her clouds" {
  with_server(() => {
    (_, ann) = (open_club(), observer("ann"))
    expect report(ann, "m42", "clouded_over").status() == 201
    expect stored_rows("log").size == 1 and stored_rows("setups").size == 1
    expect ann.call("DELETE", "/me", `{"password":"ann password"}`).status() == 204
    expect ann.get("/me/log").status() == 401
    wait(1m)
    expect stored_rows("log").is_empty() and stored_rows("setups").is_empty()

    namesake = sign_up("ann")
    expect namesake.get("/me/setup").status() == 404
    expect namesake.get("/me/log").int_at("items.size") == 0
    expect namesake.get("/sites/roof/clouds").int_at("patches.size") == 1
  })
}

test "an old session needs the password to delete the account" {
  with_server(() => {
    ann = sign_up("ann")
    wait(day)
    expect ann.delete("/me").status() == 403
    expect ann.call("DELETE", "/me", `{"password":"ann password"}`).status() == 204
  })
}

test "a member who has just joined needs her password to leave" {
  with_server(() => {
    (_, ann) = (open_club(), observer("ann"))
    expect report(ann, "m42", "found").status() == 201
    log = ann.get("/me/log").body

    expect club.leave(ann, "wrong password").status() == 403
    expect ann.delete("/me").status() == 403
    expect ann.get("/me/log").body == log
    expect club.leave(ann, "ann password").status() == 204
  })
}

test "nothing but her own password deletes her account, whenever she logged in" {
  with_server(() => {
    (_, ann) = (open_club(), observer("ann"))
    expect report(ann, "m42", "found").status() == 201
    move_clock(each(-1h, 0s, 5m, day))
    body = each(
      "",
      `{}`,
      `{"password":""}`,
      `{"password":"ann passwor"}`,
      `{"password":"olga password"}`,
      `{"password":true}`,
    )

    expect ann.call("DELETE", "/me", body).status() == 403
    wait(1m)
    expect ann.get("/me/log").int_at("items.size") == 1
  })
}

test "the only organizer can't leave, and trying changes nothing" {
  with_server(() => {
    (olga, _) = (open_club(), sign_up("ann"))
    expect save_setup(olga, binoculars).status() == 200
    expect report(olga, "m42", "found").status() == 201
    log = olga.get("/me/log").body

    refusal = club.leave(olga, "olga password")
    expect refusal.status() == 409 and refusal.contains("only organizer")
    wait(1m)
    expect olga.get("/me/log").body == log
    expect add_objects(olga, gemini_catalog).status() == 200
  })
}

fn add_organizer(name: Str) -> TestClient {
  start(["ORGANIZER_NAME={name}", "ORGANIZER_PASSWORD={name} password"])
  club.log_in(name)
}

test "an organizer may leave once there's another" {
  with_server(() => {
    (olga, pia) = (organizer(), add_organizer("pia"))
    expect club.leave(olga, "olga password").status() == 204
    expect club.leave(pia, "pia password").status() == 409
  })
}

test "when everyone leaves at once, just one organizer is left" {
  with_server(() => {
    organizers = ["olga", "pia", "quinn"][..each(1..=3)]
    for name in organizers[1..] { _ = add_organizer(name) }

    _ = sign_up("ann")
    names = organizers + ["ann"]
    people = names.map(club.log_in)
    statuses = simulate(only: [], () => tasks.map_index(names.size, i => {
      club.leave(people[i], "{names[i]} password").status()
    }))

    expect statuses.sorted() == List.filled(organizers.size, 204) + [409]
    kill()
    start([])
    for i, person in people {
      expect add_objects(person, winter_catalog).status()
        == if statuses[i] == 409 { 200 } else { 401 }
    }
  })
}

fn login_status(name: Str, password: Str) -> Int {
  login = json.object().put("name", name).put("password", password).finish()
  anonymous().post("/login", login).status()
}

test "restarting with a name that's taken changes neither its password nor its role" {
  with_server(() => {
    _ = sign_up("ann")
    for name in ["olga", "ann"] {
      start(["ORGANIZER_NAME={name}", "ORGANIZER_PASSWORD=a new password"])
      expect login_status(name, "{name} password") == 200
      expect login_status(name, "a new password") == 401
    }

    expect add_objects(club.log_in("ann"), winter_catalog).status() == 403
  })
}
