// Scenes of the club's awards, and of progress toward them.
import tasks
import server/scenarios
import /src/club { observer, open_club, orion_award, report, save_award, SentAward, with_server }
import /src/made_up_sky { answer, meet_under_one_galaxy }

with scenarios

test "an award lists distinct objects from the catalog, and may need only some" {
  with_server(() => {
    (olga, ann) = (open_club(), observer("ann"))
    expect report(ann, "m42", "found").status() == 201
    expect save_award(ann, "orion", orion_award).status() == 403
    twice = SentAward { ..orion_award, objects: ["m42", "m42"] }
    expect save_award(olga, "orion", twice).status() == 400
    unknown = SentAward { ..orion_award, objects: ["m42", "m999"] }
    expect save_award(olga, "orion", unknown).text_at("field") == "objects[1]"
    for (needed, status) in [(0, 400), (3, 400), (1, 204)] {
      expect save_award(olga, "orion", SentAward { ..orion_award, needed }).status() == status
    }

    expect ann.get("/awards").json_at("items.0.earned") == "true"
    expect olga.delete("/catalog/m42").status() == 409
    expect olga.delete("/awards/orion").status() == 204
    expect ann.get("/awards/orion").status() == 404
    expect olga.delete("/catalog/m42").status() == 204
  })
}

test "an object counts once toward an award, however often it's seen" {
  with_server(() => {
    (olga, ann, bo) = (open_club(), observer("ann"), observer("bo"))
    expect save_award(olga, "orion", orion_award).status() == 204
    statuses =
      simulate(only: [], () => tasks.map_index(3, _ => report(ann, "m42", "found").status()))
    expect statuses == [201, 201, 201]
    expect report(ann, "alnilam", "too_faint").status() == 201
    expect ann.get("/awards/orion").body
      == `{"award":{"id":"orion","name":"Orion","needed":2,"found":1,"earned":false},`
        + `"found":["m42"],"not_found":["alnilam"]}`

    id = report(ann, "alnilam", "found").text_at("id")
    expect ann.get("/awards").json_at("items.0.earned") == "true"
    expect bo.get("/awards").int_at("items.0.found") == 0
    expect ann.delete("/me/log/{id}").status() == 204
    expect ann.get("/awards").json_at("items.0.earned") == "false"
  })
}

test "adding to an award's list undoes it for a member who had earned it" {
  with_server(() => {
    (olga, ann) = meet_under_one_galaxy()
    award = SentAward { name: "South", objects: ["h"] }
    expect save_award(olga, "south", award).status() == 204
    expect report(ann, "h", "found").status() == 201
    expect ann.get("/awards").json_at("items.0.earned") == "true"

    expect save_award(olga, "south", SentAward { ..award, objects: ["h", "t"] }).status() == 204
    expect ann.get("/awards").json_at("items.0")
      == `{"id":"south","name":"South","needed":2,"found":1,"earned":false}`
    expect answer(ann) == "t 1.08 for 180"
  })
}
