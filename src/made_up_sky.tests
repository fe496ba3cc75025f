// Helpers for the scenes that put objects where they need them, and read what a member is told.
import server/scenarios { Reply, TestClient }
import ./club {
  add_objects, listing, organizer, save_setup, save_site, SentSetup, SentSite, set_clock, sign_up,
}
import ./plain_sky { Point }

pub const open_sky = SentSite { name: "Roof", latitude: 40.0, longitude: 0.0, skyline: [] }
pub const finder = SentSetup { site: "roof", field_of_view: 5.0, limiting_magnitude: 9.0 }

// These are midnights at that site.
pub const moonless = "2027-01-07T00:00:00Z"
pub const full_moon = "2027-01-22T00:00:00Z"

// Returns the organizer, and a member who's at that site with her finder.
pub fn meet_at(when: Str) -> (TestClient, TestClient) {
  set_clock(when)
  (olga, ann) = (organizer(), sign_up("ann"))
  expect save_site(olga, "roof", open_sky).status() == 200
  expect save_setup(ann, finder).status() == 200
  (olga, ann)
}

// Adds or replaces an object, so that it's at this azimuth and altitude from that site now.
pub fn place(olga: TestClient, id: Str, kind: Str, magnitude: F64, azimuth: F64, altitude: F64) {
  point = plain_sky.coordinates(Point { around: azimuth, up: altitude }, 40.0, 0.0, Clock.now())
  object = listing(id, "Something", kind, point.around.floor_mod(360.0), point.up, magnitude)
  expect add_objects(olga, [object]).status() == 200
}

// Galaxy h is high in the south, and star t leads to it.
pub fn place_southern_galaxy(olga: TestClient) {
  place(olga, "t", "star", 1.0, 180.0, 53.0)
  place(olga, "h", "galaxy", 5.0, 180.0, 50.0)
}

// Returns the organizer and a member, on a moonless night with that galaxy.
pub fn meet_under_one_galaxy() -> (TestClient, TestClient) {
  (olga, ann) = meet_at(moonless)
  place_southern_galaxy(olga)
  (olga, ann)
}

// This adds galaxy g, which is sinking in the west, and star s, which leads to it.
pub fn meet_under_two_galaxies(magnitude_of_g: F64 = 8.0) -> (TestClient, TestClient) {
  (olga, ann) = meet_under_one_galaxy()
  place(olga, "s", "star", 1.0, 270.0, 23.0)
  place(olga, "g", "galaxy", magnitude_of_g, 270.0, 20.5)
  (olga, ann)
}

// The answers that lead to those two, as they're first placed.
pub const way_to_g = "s 1.47, g 8.56 for 35"
pub const way_to_h = "t 1.08, h 5.09 for 180"

pub fn ask_for(member: TestClient, id: Str) -> Reply { member.get("/me/next?object={id}") }

pub fn answer(member: TestClient) -> Text { summary(member.get("/me/next")) }

pub fn answer_for(member: TestClient, id: Str) -> Text {
  advice = ask_for(member, id)
  expect advice.json_at("target") == "null" or advice.text_at("target") == id
  summary(advice)
}

// Each stop with its dimmed magnitude, and then the minutes left. With no target, it's the reason.
fn summary(advice: Reply) -> Text {
  if advice.json_at("target") == "null" { return advice.text_at("reason") }
  size = advice.int_at("chain.size")
  expect advice.text_at("target") == advice.text_at("chain.{size - 1}.id")
  stops = List.filled_by(size, at => {
    "{advice.text_at("chain.{at}.id")} {advice.json_at("chain.{at}.dimmed_magnitude")}"
  })

  "{stops.join(", ")} for {advice.int_at("minutes_left")}"
}
