// The routes for the club's catalog.
import error
import json { Json }
import server/http { Request, Response, SignedIn, Staff }
import server/verbs { Verbs }
import /src/catalog { Declination, Kind, Magnitude, Object, RightAscension }
import /src/names { Id, Name }
import /src/state { database }
import ./paging { Page, Wanted }

pub fn add_routes(edit router: http.Router<Text>) {
  router.read("GET /catalog", list)
  router.write("DELETE /catalog/:id", delete)
  router.with(http.Options { max_body: 4 << 20, cpu: 2s }, group => {
    group.write("POST /catalog", add)
  })
}

// The refusal for any request that names an object which isn't in the catalog.
pub fn unknown_object() -> error.Error {
  error.bad_request("there's no such object", code: "unknown_object")
}

data Listing is Json {
  id: Id,
  name: Name,
  kind: Kind,
  ra: RightAscension,
  dec: Declination,
  magnitude: Magnitude,
}

data ObjectView is Json { id: Text, name: Text, kind: Kind, ra: F64, dec: F64, magnitude: F64 }

fn list(_: SignedIn<Text>, request: Request, wanted: Wanted) -> Page<ObjectView> {
  database.read(request, state => {
    page = state.objects.all().page(wanted.from, wanted.limit, (id, object) => {
      Object { name, kind, ra, dec, magnitude } = object
      ObjectView { id, name, kind, ra, dec, magnitude }
    })

    Page { items: page.items, next: page.next }
  })
}

// Other writers wait for a change, so a large catalog comes in several batches.
type Listings = List<Listing> where it.size <= 5_000, "can have at most 5,000 objects at a time"
data Batch is Json { objects: Listings }
data CatalogSize is Json { catalog_size: Int }

// Adds each object, or replaces the one that has its id.
fn add(caller: Staff<Text>, request: Request, batch: Batch) -> Response {
  ids = Set.of(batch.objects.map(listing => listing.id))
  error.check(ids.size == batch.objects.size, "two objects have the same id", code: "duplicate_id")

  database.write(request, caller, (state, _) => {
    for Listing { id, name, kind, ra, dec, magnitude } in batch.objects {
      state.objects.put(id, Object { name, kind, ra, dec, magnitude })
    }

    http.json_of(200, CatalogSize { catalog_size: state.objects.size() })
  })
}

fn delete(caller: Staff<Text>, request: Request, id: Id) -> Response {
  database.write(request, caller, (state, _) => {
    if not state.objects.has(id) { fail error.not_found() }
    state.objects.remove(id)
    http.empty(204)
  })
}
