// The routes by which a member says where she's observing, and with what.
import error
import server/http { Request, Response, SignedIn }
import server/private_rows { Private }
import server/verbs { Verbs }
import /src/access { Viewer }
import /src/observer { Setup }
import /src/site { Site }
import /src/state { database, State }

pub fn add_routes(edit router: http.Router<Text>) {
  router.read("GET /me/setup", show)

  // allow(mass-assignment): a member chooses every field of her own setup
  router.write("PUT /me/setup", save)
}

fn show(caller: SignedIn<Text>, request: Request) -> Setup {
  database.read(request, state => error.found(access.viewer_for(caller).setup(state)))
}

fn save(caller: SignedIn<Text>, request: Request, setup: Setup) -> Response {
  database.write(request, caller, (state, tx) => {
    error.check(state.sites.has(setup.site), "there's no such site", code: "unknown_site")
    state.setups.put(tx.user_id, Private(tx.user_id, setup))
    http.json_of(200, setup)
  })
}

// Her setup and its site, for the routes that can't work without them.
pub fn current(state: State, viewer: Viewer) -> (Setup, Site) {
  setup = viewer.setup(state) else fail error.conflict("save your setup first", code: "no_setup")
  site = state.sites.get(setup.site)
    else fail error.conflict("your site has been removed, so choose another", code: "site_removed")
  (setup, site)
}
