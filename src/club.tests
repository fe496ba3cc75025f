// Helpers for the scenes, which run the real server on a simulated network, disk and clock.
import json
import time
import server/scenarios { Reply, TestClient, anonymous, as_user, move_clock }
import ./plain_sky { Point }

pub const club_settings: List<Text> = ["ORGANIZER_NAME=olga", "ORGANIZER_PASSWORD=olga password"]

pub fn sign_up(name: Str) -> TestClient {
  as_user(name).with_login(anonymous().post("/join", "name={name}&password={name}+password", :form))
}

pub fn log_in(name: Str) -> TestClient {
  as_user(name)
    .with_login(anonymous().post("/login", "name={name}&password={name}+password", :form))
}

pub fn organizer() -> TestClient { log_in("olga") }

// Some of the winter sky.
pub const winter_catalog = `
  {"objects":[
    {"id":"alnilam","name":"Alnilam","kind":"star","ra":84.0534,"dec":-1.2019,"magnitude":1.69},
    {"id":"m42","name":"Orion Nebula","kind":"nebula","ra":83.8221,"dec":-5.3911,"magnitude":4}
  ]}
  `

// These are well away from Orion, and set later.
pub const gemini_catalog = `
  {"objects":[
    {"id":"tejat","name":"Tejat","kind":"star","ra":95.7401,"dec":22.5136,"magnitude":2.87},
    {"id":"propus","name":"Propus","kind":"star","ra":93.7194,"dec":22.5068,"magnitude":3.28},
    {"id":"m35","name":"M35","kind":"cluster","ra":92.225,"dec":24.3333,"magnitude":5.3}
  ]}
  `

// Scenes begin on 2027-03-01 at 09:00 UTC, which is 11 at night in Honolulu. Orion is going down in
// the west, toward this site's one building.
pub const honolulu = `
  {"name":"School roof","latitude":21.3,"longitude":-157.86,
   "skyline":[{"from":240,"to":300,"altitude":15}]}
  `

pub const orion_award = `{"name":"Orion","objects":["m42","alnilam"]}`

pub const binoculars = `{"site":"roof","field_of_view":6,"limiting_magnitude":9}`

// Returns the organizer, who has loaded the catalog and added the site.
pub fn open_club() -> TestClient {
  olga = organizer()
  expect olga.post("/catalog", winter_catalog).status() == 200
  expect olga.put("/sites/roof", honolulu).status() == 200
  olga
}

// Returns a new member, who's at the site with her binoculars.
pub fn observer(name: Str) -> TestClient {
  member = sign_up(name)
  expect member.put("/me/setup", binoculars).status() == 200
  member
}

pub fn need(member: TestClient, minutes: Str) -> Reply {
  setup = `{"site":"roof","field_of_view":5,"limiting_magnitude":9,"minutes_needed":N}`
  member.put("/me/setup", setup.replace("N", minutes))
}

pub fn report(member: TestClient, object: Str, outcome: Str) -> Reply {
  member.post("/me/log", json.object().put("object", object).put("outcome", outcome).finish())
}

pub fn leave(member: TestClient, password: Str) -> Reply {
  member.call("DELETE", "/me", json.object().put("password", password).finish())
}

pub fn set_clock(to: Str) {
  move_clock((time.parse(to) else panic("that's a time")) - Clock.now())
}

pub const open_sky = `{"name":"Roof","latitude":40,"longitude":0,"skyline":[]}`

pub fn set_haze(olga: TestClient, haze: Str) -> Reply {
  olga.put("/sites/roof", open_sky.replace("[]", "[],\"haze\":{haze}"))
}

// These are midnights at that site.
pub const moonless = "2027-01-07T00:00:00Z"
pub const full_moon = "2027-01-22T00:00:00Z"

// Returns the organizer, and a member who's at that site with a field of 5° and a limit of 9.
pub fn meet_at(when: Str) -> (TestClient, TestClient) {
  set_clock(when)
  (olga, ann) = (organizer(), sign_up("ann"))
  expect olga.put("/sites/roof", open_sky).status() == 200
  expect ann.put("/me/setup", binoculars.replace("6", "5")).status() == 200
  (olga, ann)
}

// Adds or replaces an object, so that it's at this azimuth and altitude from that site now.
pub fn place(olga: TestClient, id: Str, kind: Str, magnitude: F64, azimuth: F64, altitude: F64) {
  point = plain_sky.coordinates(Point { around: azimuth, up: altitude }, 40.0, 0.0, Clock.now())
  object = json.object()
    .put("id", id)
    .put("name", "Something")
    .put("kind", kind)
    .put("ra", point.around.floor_mod(360.0))
    .put("dec", point.up)
    .put("magnitude", magnitude)
  expect olga.post("/catalog", "\{\"objects\":[{object.finish()}]}").status() == 200
}
