// Helpers for the scenes, which run the real server on a simulated network, disk and clock.
import json { Json }
import time
import server/scenarios { Reply, TestClient, anonymous, as_user, move_clock }
import ./main

// Starts the server on an empty disk, with Olga as its organizer.
pub fn with_server(scene: fn()) {
  scenarios.run(
    main.main,
    settings: ["ORGANIZER_NAME=olga", "ORGANIZER_PASSWORD=olga password"],
    scene,
  )
}

pub fn sign_up(name: Str) -> TestClient {
  as_user(name).with_login(anonymous().post("/join", "name={name}&password={name}+password", :form))
}

pub fn log_in(name: Str) -> TestClient {
  as_user(name)
    .with_login(anonymous().post("/login", "name={name}&password={name}+password", :form))
}

pub fn organizer() -> TestClient { log_in("olga") }

// What the scenes send. These aren't the server's own types, so they can hold what it has to
// refuse. A field that's none is left out.
pub data SentObject is Json { id: Text, name: Text, kind: Text, ra: F64, dec: F64, magnitude: F64 }
pub data SentRooftop is Json { from: F64, to: F64, altitude: F64 }

pub data SentSite is Json {
  name: Text,
  latitude: F64,
  longitude: F64,
  skyline: List<SentRooftop>,
  haze: F64? = none,
}

pub data SentSetup is Json {
  site: Text,
  field_of_view: F64,
  limiting_magnitude: F64,
  minutes_needed: Int? = none,
}

pub data SentAward is Json { name: Text, objects: List<Text>, needed: Int? = none }

pub fn add_objects(sender: TestClient, objects: [SentObject]) -> Reply {
  sender.post("/catalog", json.object().raw("objects", json.encode(objects)).finish())
}

pub fn save_site(sender: TestClient, id: Str, site: SentSite) -> Reply {
  sender.put("/sites/{id}", json.encode(site))
}

pub fn save_award(sender: TestClient, id: Str, award: SentAward) -> Reply {
  sender.put("/awards/{id}", json.encode(award))
}

pub fn save_setup(member: TestClient, setup: SentSetup) -> Reply {
  member.put("/me/setup", json.encode(setup))
}

pub fn report(member: TestClient, object: Str, outcome: Str) -> Reply {
  member.post("/me/log", json.object().put("object", object).put("outcome", outcome).finish())
}

pub fn leave(member: TestClient, password: Str) -> Reply {
  member.call("DELETE", "/me", json.object().put("password", password).finish())
}

pub fn rooftop(from: F64, to: F64, altitude: F64) -> SentRooftop {
  SentRooftop { from, to, altitude }
}

pub fn listing(id: Str, name: Str, kind: Str, ra: F64, dec: F64, magnitude: F64) -> SentObject {
  SentObject { id, name, kind, ra, dec, magnitude }
}

// Some of the winter sky.
pub const alnilam = listing("alnilam", "Alnilam", "star", 84.0534, -1.2019, 1.69)
pub const m42 = listing("m42", "Orion Nebula", "nebula", 83.8221, -5.3911, 4.0)
pub const winter_catalog: List<SentObject> = [alnilam, m42]

// These are well away from Orion, and set later.
pub const gemini_catalog: List<SentObject> = [
  listing("tejat", "Tejat", "star", 95.7401, 22.5136, 2.87),
  listing("propus", "Propus", "star", 93.7194, 22.5068, 3.28),
  listing("m35", "M35", "cluster", 92.225, 24.3333, 5.3),
]

// Scenes begin on 2027-03-01 at 09:00 UTC, which is 11 at night in Honolulu. Orion is going down in
// the west, toward this site's one building.
pub const honolulu = SentSite {
  name: "School roof",
  latitude: 21.3,
  longitude: -157.86,
  skyline: [rooftop(from: 240.0, to: 300.0, altitude: 15.0)],
}

pub const orion_award = SentAward { name: "Orion", objects: ["m42", "alnilam"] }

pub const binoculars = SentSetup { site: "roof", field_of_view: 6.0, limiting_magnitude: 9.0 }

// Returns the organizer, who has loaded the catalog and added the site.
pub fn open_club() -> TestClient {
  olga = organizer()
  expect add_objects(olga, winter_catalog).status() == 200
  expect save_site(olga, "roof", honolulu).status() == 200
  olga
}

// Returns a new member, who's at the site with her binoculars.
pub fn observer(name: Str) -> TestClient {
  member = sign_up(name)
  expect save_setup(member, binoculars).status() == 200
  member
}

pub fn set_clock(to: Str) {
  move_clock((time.parse(to) else panic("that's a time")) - Clock.now())
}
