// Scenes in which a member names the object that she wants.
import tasks
import server/scenarios { anonymous, Reply, stored_rows }
import /src/club {
  report, rooftop, save_award, save_setup, save_site, SentAward, SentRooftop, SentSetup, SentSite,
  set_clock, sign_up, with_server,
}
import /src/made_up_sky {
  answer, answer_for, ask_for, finder, meet_under_two_galaxies, open_sky, place, way_to_g, way_to_h,
}

with scenarios

// A hop is rounded up, so the least error in placing its ends can add 0.01.
fn is_hop(advice: Reply, at: Int, degrees: F64) -> Bool {
  [degrees, degrees + 0.01].any(hop => advice.json_at("chain.{at}.hop") == hop.to_fixed(2))
}

test "she gets the object that she names, however soon another vanishes" {
  with_server(() => {
    (_, ann) = meet_under_two_galaxies()
    expect answer(ann) == way_to_g and answer_for(ann, "h") == way_to_h
    usual = ann.get("/me/next")
    expect ask_for(ann, "h").json_at("moon") == usual.json_at("moon")
    expect ask_for(ann, "g").body == usual.body
  })
}

test "she may name what she has found" {
  with_server(() => {
    (olga, ann) = meet_under_two_galaxies()
    expect save_award(olga, "both", SentAward { name: "Both", objects: ["g", "h"] }).status() == 204
    expect report(ann, "h", "found").status() == 201
    expect answer_for(ann, "h") == way_to_h
    expect ann.get("/me/log").int_at("items.size") == 1
    expect ann.get("/awards").int_at("items.0.found") == 1
  })
}

test "she may name a plain star that's on no award" {
  with_server(() => {
    (olga, ann) = meet_under_two_galaxies()
    place(olga, "u", "star", 6.0, 180.0, 57.0)
    expect answer_for(ann, "u") == "t 1.08, u 6.06 for 180"
    expect is_hop(ask_for(ann, "u"), 1, 4.0)
    expect answer_for(ann, "t") == "t 1.08 for 180"
  })
}

test "naming a miss lifts its rest for that answer alone" {
  with_server(() => {
    (_, ann) = meet_under_two_galaxies()
    expect report(ann, "g", "found").status() == 201
    expect report(ann, "h", "too_faint").status() == 201
    expect answer_for(ann, "h") == way_to_h
    expect answer(ann) == "nothing_in_view"
  })
}

test "she may name a resting star, but isn't sent by way of one" {
  with_server(() => {
    (_, ann) = meet_under_two_galaxies()
    expect report(ann, "t", "too_faint").status() == 201
    expect answer_for(ann, "t") == "t 1.08 for 180"
    expect answer_for(ann, "h") == "no_star_chain"
  })
}

test "what she names needs a chain, and gets the one with the fewest hops" {
  with_server(() => {
    (olga, ann) = meet_under_two_galaxies()
    place(olga, "k", "galaxy", 5.0, 180.0, 44.0)
    expect answer_for(ann, "k") == "no_star_chain"

    place(olga, "v", "star", 6.0, 180.0, 48.5)
    expect answer_for(ann, "k") == "t 1.08, v 6.10, k 5.13 for 180"
    for at in 1..=2 { expect is_hop(ask_for(ann, "k"), at, 4.5) }

    expect save_setup(ann, SentSetup { ..finder, field_of_view: 10.0 }).status() == 200
    expect answer_for(ann, "k") == "t 1.08, k 5.13 for 180"
  })
}

test "what she names is refused by day, behind a rooftop or in someone else's cloud" {
  with_server(() => {
    (olga, ann) = meet_under_two_galaxies()
    skyline: List<SentRooftop> = [rooftop(from: 260.0, to: 290.0, altitude: 21.0)]
    expect save_site(olga, "roof", SentSite { ..open_sky, skyline }).status() == 200
    expect answer_for(ann, "g") == "nothing_in_view" and answer_for(ann, "h") == way_to_h

    expect save_setup(olga, finder).status() == 200
    expect report(olga, "t", "clouded_over").status() == 201
    expect answer_for(ann, "h") == "nothing_in_view"

    set_clock("2027-01-07T12:00:00Z")
    expect answer_for(ann, "h") == "daylight"
  })
}

fn refusal(reply: Reply) -> (Int, Text) { (reply.status(), reply.text_at("error")) }

test "at any hour, naming takes a token, a well-formed id, a setup, a site and a known object" {
  with_server(() => {
    (olga, ann) = meet_under_two_galaxies()
    set_clock(each("2027-01-07T00:01:00Z", "2027-01-07T12:00:00Z"))
    bo = sign_up("bo")
    expect ask_for(anonymous(), "h").status() == 401
    for id in ["", "M%2031", "H", "%FF", "h".repeat(41)] {
      expect ask_for(ann, id).status() == 400
      expect refusal(ask_for(bo, id)) == refusal(report(bo, id, "found"))
    }

    expect ann.get("/me/next?object=g&object=h").status() == 400
    for id in ["zz", "null"] { expect refusal(ask_for(ann, id)) == (400, "unknown_object") }
    for id in ["h", "zz"] { expect refusal(ask_for(bo, id)) == (409, "no_setup") }
    expect olga.delete("/sites/roof").status() == 204
    for id in ["h", "zz"] { expect refusal(ask_for(ann, id)) == (409, "site_removed") }
  })
}

test "she may name what's likely too faint, and a removed object's miss puts off nothing" {
  with_server(() => {
    (olga, ann) = meet_under_two_galaxies()
    place(olga, "m", "galaxy", 6.0, 90.0, 60.0)
    expect report(ann, "m", "too_faint").status() == 201
    expect answer(ann) == way_to_h and answer_for(ann, "g") == way_to_g
    expect olga.delete("/catalog/m").status() == 204
    expect answer(ann) == way_to_g
  })
}

test "however many objects she names at once, each gets its own answer and nothing changes" {
  with_server(() => {
    (olga, ann) = meet_under_two_galaxies()
    expect save_award(olga, "both", SentAward { name: "Both", objects: ["g", "h"] }).status() == 204
    expect report(ann, "g", "found").status() == 201
    expect report(ann, "h", "too_faint").status() == 201
    (paths, tables) = (["/me/log", "/awards/both", "/me/next"], ["log", "setups", "patches"])
    set_clock("2027-01-07T00:00:01Z")
    (replies, rows) = (paths.map(path => ann.get(path).body), tables.map(it => stored_rows(it)))

    ids = ["g", "h", "t", "h"]
    answers = simulate(only: [], () => tasks.map_index(ids.size + 1, i => {
      if ids.get(i) is some(id) { answer_for(ann, id) } else { answer(ann) }
    }))

    expect answers == [way_to_g, way_to_h, "t 1.08 for 180", way_to_h, "nothing_in_view"]
    set_clock("2027-01-07T00:00:01Z")  // The Moon has moved on meanwhile.
    expect paths.map(path => ann.get(path).body) == replies
    expect tables.map(it => stored_rows(it)) == rows
  })
}
