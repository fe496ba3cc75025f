// The routes for the club's observing sites.
import error
import json { Json }
import server/http { Request, Response, SignedIn, Staff }
import server/verbs { Verbs }
import /src/catalog { Magnitude }
import /src/clouds { Patch }
import /src/names { Id, Name }
import /src/site { Haze, Site, Skyline }
import /src/sky { Latitude, Degrees, Longitude }
import /src/state { database }
import ./paging { Page, Wanted }

pub fn add_routes(edit router: http.Router<Text>) {
  router.read("GET /sites", list)
  router.read("GET /sites/:id/clouds", list_clouds)
  router.write("PUT /sites/:id", save)
  router.write("DELETE /sites/:id", delete)
}

data SiteView is Json {
  id: Text,
  name: Text,
  latitude: F64,
  longitude: F64,
  naked_eye_magnitude: F64,
  haze: F64,
  skyline: Skyline,
}

fn view(id: Str, site: Site) -> SiteView {
  Site { name, latitude, longitude, naked_eye_magnitude, haze, skyline } = site
  SiteView { id, name, latitude, longitude, naked_eye_magnitude, haze, skyline }
}

fn list(_: SignedIn<Text>, request: Request, wanted: Wanted) -> Page<SiteView> {
  database.read(request, state => {
    page = state.sites.all().page(wanted.from, wanted.limit, (id, site) => view(id, site))
    Page { items: page.items, next: page.next }
  })
}

data PatchView is Json { altitude: Degrees, azimuth: Degrees, until: Moment }
data CloudsView is Json { patches: List<PatchView> }

fn list_clouds(_: SignedIn<Text>, request: Request, id: Id) -> CloudsView {
  now = Clock.now()
  database.read(request, state => {
    if not state.sites.has(id) { fail error.not_found() }
    current = state.patches_over(id).filter(patch => now < patch.until)
    CloudsView { patches: current.map(patch => patch_view(patch)) }
  })
}

fn patch_view(patch: Patch) -> PatchView {
  PatchView { altitude: patch.center.altitude, azimuth: patch.center.azimuth, until: patch.until }
}

// A rooftop that ends where it begins could mean a wall or a mast. `Skyline` itself allows one, so
// that sites which an older release saved still open.
type NewSkyline = Skyline
  where it.all(rooftop => rooftop.has_width()),
    "has a rooftop with no width: a wall all round runs from 0 to 360, and a mast needs some width"

// The skyline has no default, so that leaving it out of an update can't flatten it.
data SiteForm is Json {
  name: Name,
  latitude: Latitude,
  longitude: Longitude,
  naked_eye_magnitude: Magnitude = 3.0,
  haze: Haze = 0.3,
  skyline: NewSkyline,
}

fn save(caller: Staff<Text>, request: Request, id: Id, form: SiteForm) -> Response {
  database.write(request, caller, (state, _) => {
    SiteForm { name, latitude, longitude, naked_eye_magnitude, haze, skyline } = form
    site = Site { name, latitude, longitude, naked_eye_magnitude, haze, skyline }
    state.sites.put(id, site)
    http.json_of(200, view(id, site))
  })
}

fn delete(caller: Staff<Text>, request: Request, id: Id) -> Response {
  database.write(request, caller, (state, _) => {
    if not state.sites.has(id) { fail error.not_found() }
    state.sites.remove(id)
    http.empty(204)
  })
}
