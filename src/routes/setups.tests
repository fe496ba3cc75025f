// Scenes of saving a member's setup.
import json
import server/scenarios { Reply, TestClient }
import /src/club { binoculars, observer, open_club, save_setup, SentSetup, sign_up, with_server }

with scenarios

test "a member saves her site and field of view" {
  with_server(() => {
    _ = open_club()
    (ann, bo) = (observer("ann"), sign_up("bo"))
    expect bo.get("/me/setup").status() == 404
    expect save_setup(ann, SentSetup { ..binoculars, site: "yard" }).text_at("error")
      == "unknown_site"
    expect save_setup(ann, SentSetup { ..binoculars, field_of_view: 0.0 }).status() == 400
    expect ann.get("/me/setup").json_at("field_of_view") == "6.00"
  })
}

// `minutes` is any JSON.
fn send_minutes_needed(member: TestClient, minutes: Str) -> Reply {
  setup = json.object().put("site", "roof").put("field_of_view", 5).put("limiting_magnitude", 9)
  member.put("/me/setup", setup.raw("minutes_needed", minutes).finish())
}

test "the minutes that she needs are a multiple of 5 from 5 to 60, and 5 if they're left out" {
  with_server(() => {
    (_, ann) = (open_club(), observer("ann"))
    expect ann.get("/me/setup").int_at("minutes_needed") == 5
    for minutes in 5..=60 by 5 {
      expect send_minutes_needed(ann, "{minutes}").int_at("minutes_needed") == minutes
    }

    for minutes in ["0", "7", "65", "-5", "4", "61", "7.5", "1e99", "null", "true", `"20"`] {
      expect send_minutes_needed(ann, minutes).status() == 400
    }

    expect ann.get("/me/setup").int_at("minutes_needed") == 60
    expect save_setup(ann, binoculars).int_at("minutes_needed") == 5
  })
}
