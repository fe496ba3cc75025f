// The routes for the club's awards, which show each member her own progress.
import error
import json { Json }
import server/http { Request, Response, SignedIn, Staff }
import server/verbs { Verbs }
import /src/access { Viewer }
import /src/award { Award, found_objects, has_found }
import /src/names { Id, Name }
import /src/observer { Entry }
import /src/state { database, State }
import ./catalog { unknown_object }

pub fn add_routes(edit router: http.Router<Text>) {
  router.read("GET /awards", list)
  router.read("GET /awards/:id", show)
  router.write("DELETE /awards/:id", delete)
  router.with(http.Options { max_body: 1 << 20 }, group => group.write("PUT /awards/:id", save))
}

pub data Standing is Json { id: Text, name: Text, needed: Int, found: Int, earned: Bool }

fn standing(id: Str, award: Award, found: Set<Text>) -> Standing {
  Standing {
    id,
    name: award.name,
    needed: award.needed,
    found: award.progress(found),
    earned: award.is_earned(found),
  }
}

spec fn Standing.is_for(self, award: Award, log: [Entry]) -> Bool {
  @needed == award.needed and @found == award.finds_in(log) and @earned == (@found >= @needed)
}

pub data Standings is Json { items: List<Standing> }

fn list(caller: SignedIn<Text>, request: Request) -> Standings {
  database.read(request, state => standings(access.viewer_for(caller), state))
}

pub fn standings(viewer: Viewer, state: State) -> Standings {
  spec awards = state.awards.entries()
  claim result.items.size == awards.size and every i in 0..awards.size {
    result.items[i].id == awards[i].0 and result.items[i].is_for(awards[i].1, viewer.log(state))
  }

  log = viewer.log(state)
  found = found_objects(log)

  // Without this step, a fresh search doesn't find the proof.
  prove every award: Award { award.progress(found) == award.finds_in(log) }

  items = state.awards.all()
    .keys()
    .map(id => standing(id, state.awards.get(id) else panic("it was just listed"), found))
  Standings { items }
}

pub data Checklist is Json { award: Standing, found: List<Text>, not_found: List<Text> }

fn show(caller: SignedIn<Text>, request: Request, id: Id) -> Checklist {
  database.read(request, state => checklist(access.viewer_for(caller), state, id))
}

pub fn checklist(viewer: Viewer, state: State, id: Str) -> Checklist {
  spec log = viewer.log(state)
  claim succeeds == state.awards.has(id)
  claim if succeeds and state.awards.row(id) is some(award) {
    result.award.is_for(award, log)
      and result.found == award.objects.keys().filter(object => has_found(log, object))
      and result.not_found == award.objects.keys().filter(object => not has_found(log, object))
  }

  award = error.found(state.awards.get(id))
  found = found_objects(viewer.log(state))
  objects = award.objects.keys()
  Checklist {
    award: standing(id, award, found),
    found: objects.filter(object => found.has(object)),
    not_found: objects.filter(object => not found.has(object)),
  }
}

type Listed = List<Id> where 1 <= it.size <= 5_000, "must have 1 to 5,000 objects"

// Without `needed`, the award takes all of its objects.
data AwardForm is Json { name: Name, objects: Listed, needed: Int? }

fn save(caller: Staff<Text>, request: Request, id: Id, form: AwardForm) -> Response {
  objects = Set<Text>.of(form.objects)
  error.check(objects.size == form.objects.size, "an object is listed twice", code: "duplicate_id")
  needed = form.needed else objects.size
  if not (1 <= needed <= objects.size) {
    fail error.with_field(error.bad_request("must be from 1 to the number of objects"), "needed")
  }

  database.write(request, caller, (state, _) => {
    listed = objects.keys()  // in the order that they were sent
    if listed.find_where(object => not state.objects.has(object)) is some(at) {
      fail error.with_field(unknown_object(), "objects[{at}]")
    }

    state.awards.put(id, Award { name: form.name, objects, needed })
    http.empty(204)
  })
}

fn delete(caller: Staff<Text>, request: Request, id: Id) -> Response {
  database.write(request, caller, (state, _) => {
    if not state.awards.has(id) { fail error.not_found() }
    state.awards.remove(id)
    http.empty(204)
  })
}
