// The routes for the club's awards, which show each member her own progress.
import error
import json { Json }
import server/http { Request, Response, SignedIn, Staff }
import server/verbs { Verbs }
import /src/access
import /src/award { Award, found_objects }
import /src/names { Id, Name }
import /src/state { database }

pub fn add_routes(edit router: http.Router<Text>) {
  router.read("GET /awards", list)
  router.read("GET /awards/:id", show)
  router.write("DELETE /awards/:id", delete)
  router.with(http.Options { max_body: 1 << 20 }, group => group.write("PUT /awards/:id", save))
}

data Standing is Json { id: Text, name: Text, needed: Int, found: Int, earned: Bool }

fn standing(id: Str, award: Award, found: Set<Text>) -> Standing {
  Standing {
    id,
    name: award.name,
    needed: award.needed,
    found: award.progress(found),
    earned: award.is_earned(found),
  }
}

data Standings is Json { items: List<Standing> }

fn list(caller: SignedIn<Text>, request: Request) -> Standings {
  database.read(request, state => {
    found = found_objects(access.viewer_for(caller).log(state))
    Standings { items: state.awards.all().map(row => standing(row.key(), row.value(), found)) }
  })
}

data Checklist is Json { award: Standing, found: List<Text>, not_found: List<Text> }

fn show(caller: SignedIn<Text>, request: Request, id: Id) -> Checklist {
  database.read(request, state => {
    award = error.found(state.awards.get(id))
    found = found_objects(access.viewer_for(caller).log(state))
    objects = award.objects.keys()
    Checklist {
      award: standing(id, award, found),
      found: objects.filter(object => found.has(object)),
      not_found: objects.filter(object => not found.has(object)),
    }
  })
}

type Listed = List<Id> where 1 <= it.size <= 5_000, "must have 1 to 5,000 objects"

// Without `needed`, the award takes all of its objects.
data AwardForm is Json { name: Name, objects: Listed, needed: Int? }

fn save(caller: Staff<Text>, request: Request, id: Id, form: AwardForm) -> Response {
  objects = Set<Text>.of(form.objects)
  error.check(objects.size == form.objects.size, "an object is listed twice", code: "duplicate_id")
  needed = form.needed else objects.size
  if not (1 <= needed <= objects.size) {
    fail error.with_field(error.bad_request("must be from 1 to the number of objects"), "needed")
  }

  database.write(request, caller, (state, _) => {
    listed = objects.keys()  // in the order that they were sent
    if listed.find_where(object => not state.objects.has(object)) is some(at) {
      unknown = error.bad_request("there's no such object", code: "unknown_object")
      fail error.with_field(unknown, "objects[{at}]")
    }

    state.awards.put(id, Award { name: form.name, objects, needed })
    http.empty(204)
  })
}

fn delete(caller: Staff<Text>, request: Request, id: Id) -> Response {
  database.write(request, caller, (state, _) => {
    if not state.awards.has(id) { fail error.not_found() }
    state.awards.remove(id)
    http.empty(204)
  })
}
