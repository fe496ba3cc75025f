// Scenes of keeping the club's sites.
import json
import server/scenarios { Reply, TestClient }
import /src/club { honolulu, organizer, rooftop, save_site, SentSite, sign_up, with_server }
import /src/made_up_sky { answer, meet_under_one_galaxy, open_sky, way_to_h }

with scenarios

test "the organizer saves and removes a site, and members read it" {
  with_server(() => {
    (olga, ann) = (organizer(), sign_up("ann"))
    expect save_site(ann, "roof", honolulu).status() == 403
    expect save_site(olga, "roof", SentSite { ..honolulu, latitude: 91.0 }).status() == 400
    past_north = rooftop(from: 240.0, to: 361.0, altitude: 15.0)
    expect save_site(olga, "roof", SentSite { ..honolulu, skyline: [past_north] }).status() == 400
    expect save_site(olga, "roof", honolulu).status() == 200
    expect ann.get("/sites").json_at("items.0.skyline")
      == `[{"from":240.00,"to":300.00,"altitude":15.00}]`

    expect ann.delete("/sites/roof").status() == 403
    expect olga.delete("/sites/roof").status() == 204
    expect olga.delete("/sites/roof").status() == 404
    expect ann.get("/sites").int_at("items.size") == 0
  })
}

test "a skyline may have 360 rooftops, and one with no width anywhere among them is refused" {
  with_server(() => {
    (size, no_width_at, status) = each((360, -1, 200), (361, -1, 400), (360, 359, 400))
    skyline = List.filled_by(size, at => {
      rooftop(from: 10.0, to: if at == no_width_at { 10.0 } else { 20.0 }, altitude: 5.0)
    })

    olga = organizer()
    expect save_site(olga, "roof", SentSite { ..open_sky, skyline }).status() == status
    expect olga.get("/sites").int_at("items.size") == if status == 200 { 1 } else { 0 }
  })
}

fn build_rooftop(olga: TestClient, from: F64, to: F64) -> Reply {
  save_site(olga, "roof", SentSite { ..open_sky, skyline: [rooftop(from, to, altitude: 60.0)] })
}

test "a rooftop with no width is refused, since it could mean a wall or a mast" {
  with_server(() => {
    (olga, ann) = meet_under_one_galaxy()
    for (from, to) in [(0.0, 0.0), (90.0, 90.0), (360.0, 360.0), (360.0, 0.0)] {
      refused = build_rooftop(olga, from, to)
      expect refused.status() == 400
      expect refused.contains("a wall all round runs from 0 to 360, and a mast needs some width")
      expect ann.get("/sites").json_at("items.0.skyline") == "[]"
    }

    expect build_rooftop(olga, 90.0, 90.01).status() == 200 and answer(ann) == way_to_h
    expect build_rooftop(olga, 0.0, 360.0).status() == 200 and answer(ann) == "nothing_in_view"
  })
}

// `haze` is any JSON.
fn send_haze(olga: TestClient, haze: Str) -> Reply {
  site = json.object().put("name", "Roof").put("latitude", 40).put("longitude", 0)
  olga.put("/sites/roof", site.raw("skyline", "[]").raw("haze", haze).finish())
}

test "a site's haze is from 0 to 1, and is 0.3 if it's left out" {
  with_server(() => {
    olga = organizer()
    for haze in ["0", "1"] { expect send_haze(olga, haze).json_at("haze") == haze }
    for haze in ["1.5", "-0.1", "1.0001", "1e999", "null", "true", `"0.5"`] {
      expect send_haze(olga, haze).status() == 400
    }

    expect olga.get("/sites").json_at("items.0.haze") == "1"
    expect save_site(olga, "roof", honolulu).json_at("haze") == "0.3"
  })
}
