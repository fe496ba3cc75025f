// The routes for a member's reports, which make up her log.
import error
import json { Json }
import server/http { Created, Reply, Request, Response, SignedIn }
import server/private_rows { Private }
import server/rate
import server/verbs { Verbs }
import /src/access
import /src/clouds
import /src/dimming { Dimmed, dimmed_at }
import /src/names { Id }
import /src/observer { Entry, Outcome }
import /src/state { database }
import ./catalog { unknown_object }
import ./paging { Page, Wanted }
import ./setups

pub fn add_routes(edit router: http.Router<Text>) {
  router.read("GET /me/log", list)
  router.write("POST /me/log", report)
  router.write("DELETE /me/log/:id", delete)
}

data EntryView {
  id: Text,
  object: Text,
  outcome: Outcome,
  site: Text,
  at: Moment,
  dimmed_magnitude: Dimmed?,
}

EntryView is Json { writes_null = true }

fn view(id: Str, entry: Entry) -> EntryView {
  Entry { object, outcome, site, at, dimmed_magnitude } = entry
  EntryView { id, object, outcome, site, at, dimmed_magnitude }
}

fn list(caller: SignedIn<Text>, request: Request, wanted: Wanted) -> Page<EntryView> {
  database.read(request, state => {
    viewer = access.viewer_for(caller)
    newest_first = state.log.all().under(caller.id).reversed()
    page = newest_first.page(wanted.from, wanted.limit, ((_, id), stored) => {
      view(id, try viewer.entry(stored))
    })

    Page { items: page.items, next: page.next }
  })
}

data Report is Json { object: Id, outcome: Outcome }

// Each patch slows the picks at its site. The limit is for each member, so that nobody can use up
// another's. Fewer than this cover the whole sky, if she reports each target that she's offered.
const cloud_reports = rate.Rate { name: "reports of cloud", n: 200, per: 30m }

fn report(caller: SignedIn<Text>, request: Request, sent: Report) -> Response {
  if sent.outcome is :clouded_over { rate.enforce(cloud_reports, caller.id) }

  database.write(request, caller, (state, tx) => {
    (setup, site) = setups.current(state, access.writer_for(tx))
    object = state.objects.get(sent.object) else fail unknown_object()

    id = tx.new_id()
    entry = Entry {
      object: sent.object,
      outcome: sent.outcome,
      site: setup.site,
      at: tx.now,
      dimmed_magnitude: dimmed_at(site, tx.now, object.direction(), object.magnitude),
    }

    state.log.insert((tx.user_id, id), Private(tx.user_id, entry))
    if sent.outcome is :clouded_over {
      center = site.sky(tx.now).position_of(object.direction())
      state.remove_expired_patches(tx.now)
      state.patches.insert((setup.site, id), clouds.patch_around(center, tx.now))
    }

    Created(view(id, entry)).respond()
  })
}

// This is how she takes back a mistaken report. A cloudy patch stays until its time is up.
fn delete(caller: SignedIn<Text>, request: Request, id: Str) -> Response {
  database.write(request, caller, (state, tx) => {
    if not state.log.has((tx.user_id, id)) { fail error.not_found() }
    state.log.remove((tx.user_id, id))
    http.empty(204)
  })
}
