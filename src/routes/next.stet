// The route that gives a member her next target. Nothing is saved, so an offer is never stale when
// it's sent.
import json { Json }
import server/http { Request, SignedIn }
import server/verbs { Verbs }
import /src/access { Viewer }
import /src/award { found_objects }
import /src/catalog { Kind }
import /src/picker { NoTarget, Situation }
import /src/sky { Degrees }
import /src/star_hop { Visible }
import /src/state { database, State }
import ./setups

pub fn add_routes(edit router: http.Router<Text>) {
  // With the largest catalog and skyline, a pick takes about as long as the default limit allows.
  router.with(http.Options { cpu: 3s }, group => group.read("GET /me/next", next))
}

// `hop` is the distance from the stop before, which the first doesn't have.
data Stop is Json {
  id: Text,
  name: Text,
  kind: Kind,
  magnitude: F64,
  altitude: Degrees,
  azimuth: Degrees,
  hop: Degrees?,
}

data Advice {
  target: Text? = none,
  minutes_left: Int? = none,
  chain: List<Stop> = [],
  reason: NoTarget? = none,  // why there's no target
}

Advice is Json { writes_null = true }

fn next(caller: SignedIn<Text>, request: Request) -> Advice {
  now = Clock.now()
  database.read(request, state => advise(situation_of(access.viewer_for(caller), state, now)))
}

fn situation_of(viewer: Viewer, state: State, now: Moment) -> Situation {
  (setup, site) = setups.current(state, viewer)
  log = viewer.log(state)
  found = found_objects(log)
  var for_awards = Set<Text>()
  for row in state.awards.all() {
    award = row.value()
    if not award.is_earned(found) { for_awards.add_all(award.objects) }
  }

  patches = state.patches_over(setup.site)
  Situation { now, catalog: state.objects.all().to_list(), site, patches, setup, log, for_awards }
}

fn advise(situation: Situation) -> Advice {
  offer = picker.pick(situation) catch reason { return Advice { reason } }
  Advice {
    target: offer.target().id,
    minutes_left: offer.minutes_left,
    chain: List.filled_by(offer.chain.size, at => stop(offer.chain, at)),
  }
}

fn stop(chain: [Visible], at: Size) -> Stop {
  Visible { id, object, position, .. } = chain[at]
  Stop {
    id,
    name: object.name,
    kind: object.kind,
    magnitude: object.magnitude,
    altitude: position.altitude,
    azimuth: position.azimuth,
    hop: if at > 0 { star_hop.hop_length(chain[at - 1], chain[at]) } else { none },
  }
}
