// Helpers for the scenes, which run the real server on a simulated network, disk and clock.
import server/scenarios { TestClient, anonymous, as_user }

pub const club_settings: List<Text> = ["ORGANIZER_NAME=olga", "ORGANIZER_PASSWORD=olga password"]

pub fn sign_up(name: Str) -> TestClient {
  as_user(name).with_login(anonymous().post("/join", "name={name}&password={name}+password", :form))
}

pub fn log_in(name: Str) -> TestClient {
  as_user(name)
    .with_login(anonymous().post("/login", "name={name}&password={name}+password", :form))
}

pub fn organizer() -> TestClient { log_in("olga") }

// Some of the winter sky.
pub const winter_catalog = `
  {"objects":[
    {"id":"alnilam","name":"Alnilam","kind":"star","ra":84.0534,"dec":-1.2019,"magnitude":1.69},
    {"id":"m42","name":"Orion Nebula","kind":"nebula","ra":83.8221,"dec":-5.3911,"magnitude":4}
  ]}
  `

// Scenes begin on 2027-03-01 at 09:00 UTC, which is 11 at night in Honolulu. Orion is going down in
// the west, toward this site's one building.
pub const honolulu = `
  {"name":"School roof","latitude":21.3,"longitude":-157.86,
   "skyline":[{"from":240,"to":300,"altitude":15}]}
  `
