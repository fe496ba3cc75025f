// Scenes that start the server on data that older releases saved.
import server/scenarios { as_user, kill, start, TestClient }
import ./club { report, save_site, SentSite, set_clock }
import ./made_up_sky { answer, moonless, open_sky, place, place_southern_galaxy }
import ./main

with scenarios

// The builds of commits 8040751 and 19f5f0a wrote these. The room at the end of each state.1 has
// been cut off.
const before_dimming = embed "../test/before_dimming/"
const before_widths = embed "../test/before_widths/"

// A scene can't check a real password hash, so it signs in with sessions that are in those files.
data Tokens { olga: Str, ann: Str }

// Starts the server on a moonless night, and gives the scene the organizer and a member.
fn with_old_data(files: [(Str, [u8])], tokens: Tokens, scene: fn(TestClient, TestClient)) {
  scenarios.run(main.main, autostart: false, () => {
    for (name, bytes) in files { scenarios.write_file("data/{name}", bytes) }
    set_clock(moonless)
    start([])
    scene(signed_in("olga", tokens.olga), signed_in("ann", tokens.ann))
  })
}

fn signed_in(name: Str, token: Str) -> TestClient {
  as_user(name).with_header("authorization", "Bearer {token}")
}

test "data that was saved before there was haze still opens, and nothing in it is lost" {
  tokens = Tokens {
    olga: "s_3c5bc51977d548b8902b9b6f59a67175",
    ann: "s_a7ab49c81120a2af2502d74a6f8ec9ac",
  }

  with_old_data(before_dimming, tokens, (olga, ann) => {
    expect ann.get("/sites").json_at("items")
      == `[{"id":"roof","name":"Roof","latitude":40,"longitude":0,"naked_eye_magnitude":3,`
        + `"haze":0.3,"skyline":[]},`
        + `{"id":"yard","name":"Yard","latitude":21.3,"longitude":-157.86,`
        + `"naked_eye_magnitude":2.5,"haze":0.3,`
        + `"skyline":[{"from":240.00,"to":300.00,"altitude":15.00}]}]`
    expect ann.get("/me/setup").body
      == `{"site":"roof","field_of_view":5.00,"limiting_magnitude":9,"minutes_needed":5}`
    expect ann.get("/awards/orion").json_at("found") == `["alnilam"]`
    expect ann.get("/catalog").int_at("items.size") == 2

    place(olga, "g", "galaxy", 6.0, 90.0, 10.0)
    expect report(ann, "g", "found").json_at("dimmed_magnitude") == "7.43"
    expect save_site(olga, "roof", SentSite { ..open_sky, haze: 0.0 }).status() == 200
    kill()
    start([])
    log = ann.get("/me/log")
    for at, outcome in ["found", "clouded_over", "too_faint", "found"] {
      expect log.text_at("items.{at}.outcome") == outcome
      expect log.json_at("items.{at}.dimmed_magnitude") == if at == 0 { "7.43" } else { "null" }
    }
  })
}

test "a site that's already saved with rooftops of no width still has them as masts" {
  tokens = Tokens {
    olga: "s_f9e7db959eaae70aac998c35a729a651",
    ann: "s_0b49799e529906169d9a4391f82b51b4",
  }

  with_old_data(before_widths, tokens, (olga, ann) => {
    expect ann.get("/sites").json_at("items.0.skyline")
      == `[{"from":0.00,"to":0.00,"altitude":60.00},{"from":360.00,"to":0.00,"altitude":60.00},`
        + `{"from":188.20,"to":188.20,"altitude":80.00}]`
    expect save_site(olga, "yard", open_sky).status() == 200
    place_southern_galaxy(olga)
    expect answer(ann) == "t 1.08, h 5.09 for 20"
  })
}
