// The route that gives a member her next target. It gathers her situation from the store, and
// advice.stet shapes the reply. Nothing is saved, so an offer is never stale when it's sent.
import server/http { Request, SignedIn }
import server/verbs { Verbs }
import /src/access { Viewer }
import /src/award { objects_for_awards }
import /src/clouds { is_cloudy, is_within_15_degrees, Patch }
import /src/names { Id }
import /src/picker { Situation }
import /src/site { clears }
import /src/state { database, State }
import ./advice { Advice }
import ./catalog { unknown_object }
import ./setups

pub fn add_routes(edit router: http.Router<Text>) {
  // With the largest catalog and skyline, a pick takes about as long as the default limit allows.
  router.with(http.Options { cpu: 3s }, group => group.read("GET /me/next", next))
}

// She may name the object that she wants. An empty id is refused, and isn't taken as naming none.
data Choice { object: Id? }
Choice is http.Query { null_is_none = false }

fn next(caller: SignedIn<Text>, request: Request, choice: Choice) -> Advice {
  now = Clock.now()
  database.read(request, state => advice_for(access.viewer_for(caller), state, now, choice.object))
}

// All that the route does once it has the caller and the time. privacy.stet proves more of it.
pub fn advice_for(viewer: Viewer, state: State, now: Moment, named: Id?) -> Advice {
  // The harm, in terms of just the reply and what's stored: no stop is behind her site's skyline,
  // or in a current patch there.
  claim if succeeds {
    viewer.setup(state) is some(setup)
      and state.sites.row(setup.site) is some(site)
      and every stop in result.chain {
        clears(site.skyline, stop.position()) and every patch: Patch {
          if state.has_patch(setup.site, patch) and now < patch.until {
            not is_within_15_degrees(patch.center, stop.position())
          }
        }
      }
  }

  // Nor will any stop's object be in one of those patches in 5 minutes.
  claim if succeeds {
    viewer.setup(state) is some(setup)
      and state.sites.row(setup.site) is some(site)
      and every stop in result.chain {
        state.objects.row(stop.id) is some(object) and every patch: Patch {
          if state.has_patch(setup.site, patch) and now < patch.until {
            not is_within_15_degrees(
              patch.center,
              site.sky(now + 5m).position_of(object.direction()),
            )
          }
        }
      }
  }

  // Nor does any stop look fainter than her limit.
  claim if succeeds {
    viewer.setup(state) is some(setup)
      and every stop in result.chain { F64(stop.dimmed_magnitude) <= setup.limiting_magnitude }
  }

  // If she names an object, neither the target nor the end of the chain is a different one.
  claim if succeeds and named is some(id) {
    (result.target is none or result.target == id)
      and (result.chain.is_empty() or result.chain[result.chain.size - 1].id == id)
  }

  spec has_site = viewer.setup(state) is some(setup) and state.sites.has(setup.site)
  spec is_unknown = named is some(id) and not state.objects.has(id)
  claim succeeds == (has_site and not is_unknown)

  situation = situation_of(viewer, state, now, named)

  // The picker's claims are about the catalog that it's given and the directions that it works out.
  // These two steps tie each stop of its offer back to the stored row.
  prove if picker.pick(situation) returns offer {
    every stop in offer.chain { identical(state.objects.row(stop.id), some(stop.object)) }
  }

  prove if picker.pick(situation) returns offer {
    every stop in offer.chain { identical(stop.object.direction(), stop.direction) }
  }

  reply = Advice(situation)

  // A reply has no directions, so this finds where each stop will be in 5 minutes by way of its id.
  prove every stop in reply.chain {
    state.objects.row(stop.id) is some(object)
      and not is_cloudy(
        situation.patches,
        situation.site.sky(now + 5m).position_of(object.direction()),
        now,
      )
  }

  reply
}

fn situation_of(viewer: Viewer, state: State, now: Moment, named: Id?) -> Situation {
  claim if succeeds {
    result.now == now
      and result.named == named
      and identical(result.catalog, state.objects.entries())
      and identical(viewer.setup(state), some(result.setup))
      and identical(state.sites.row(result.setup.site), some(result.site))
      and result.patches == state.patches_over(result.setup.site)
      and result.log == viewer.log(state)
      and identical(result.for_awards, objects_for_awards(state.awards, result.log))
  }

  (setup, site) = setups.current(state, viewer)
  if named is some(id) and not state.objects.has(id) { fail unknown_object() }

  log = viewer.log(state)
  for_awards = objects_for_awards(state.awards, log)
  patches = state.patches_over(setup.site)
  catalog = state.objects.all().to_list()
  Situation { now, catalog, site, patches, setup, log, for_awards, named }
}
