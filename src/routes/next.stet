// The route that gives a member her next target. Nothing is saved, so an offer is never stale when
// it's sent.
import error
import json { Json }
import server/http { Request, SignedIn }
import server/store
import server/verbs { Verbs }
import /src/access { Viewer }
import /src/award { Award, found_objects }
import /src/catalog { Kind }
import /src/clouds { is_cloudy, is_within_15_degrees, Patch }
import /src/dimming { Dimmed }
import /src/names { Id }
import /src/observer { Entry }
import /src/picker { NoTarget, Situation }
import /src/site { clears }
import /src/sky { Azimuth, Degrees, Moon, Position }
import /src/star_hop { Visible }
import /src/state { database, State }
import ./setups

pub fn add_routes(edit router: http.Router<Text>) {
  // With the largest catalog and skyline, a pick takes about as long as the default limit allows.
  router.with(http.Options { cpu: 3s }, group => group.read("GET /me/next", next))
}

// `hop` is the distance from the stop before, which the first doesn't have.
pub data Stop is Json {
  id: Text,
  name: Text,
  kind: Kind,
  magnitude: F64,
  dimmed_magnitude: Dimmed,
  altitude: Degrees,
  azimuth: Azimuth,
  hop: Degrees?,
}

type Fraction = Decimal(2)
pub data MoonView is Json { altitude: Degrees, azimuth: Azimuth, lit: Fraction }

pub data Advice {
  target: Text? = none,
  minutes_left: Int? = none,
  chain: List<Stop> = [],
  reason: NoTarget? = none,  // why there's no target
  moon: MoonView,
}

pub Advice is Json { writes_null = true }

// She may name the object that she wants. An empty id is refused, and isn't taken as naming none.
data Choice { object: Id? }
Choice is http.Query { null_is_none = false }

fn next(caller: SignedIn<Text>, request: Request, choice: Choice) -> Advice {
  now = Clock.now()
  database.read(request, state => advice_for(access.viewer_for(caller), state, now, choice.object))
}

pub fn advice_for(viewer: Viewer, state: State, now: Moment, named: Id?) -> Advice {
  // The harm, in terms of just the reply and what's stored: no stop is behind her site's skyline,
  // or in a current patch there.
  claim if succeeds {
    viewer.setup(state) is some(setup)
      and state.sites.row(setup.site) is some(site)
      and every stop in result.chain {
        clears(site.skyline, stop.position()) and every patch: Patch {
          if state.has_patch(setup.site, patch) and now < patch.until {
            not is_within_15_degrees(patch.center, stop.position())
          }
        }
      }
  }

  // Nor will any stop's object be in one of those patches in 5 minutes.
  claim if succeeds {
    viewer.setup(state) is some(setup)
      and state.sites.row(setup.site) is some(site)
      and every stop in result.chain {
        state.objects.row(stop.id) is some(object) and every patch: Patch {
          if state.has_patch(setup.site, patch) and now < patch.until {
            not is_within_15_degrees(
              patch.center,
              site.sky(now + 5m).position_of(object.direction()),
            )
          }
        }
      }
  }

  // Nor does any stop look fainter than her limit.
  claim if succeeds {
    viewer.setup(state) is some(setup)
      and every stop in result.chain { F64(stop.dimmed_magnitude) <= setup.limiting_magnitude }
  }

  // If she names an object, neither the target nor the end of the chain is a different one.
  claim if succeeds and named is some(id) {
    (result.target is none or result.target == id)
      and (result.chain.is_empty() or result.chain[result.chain.size - 1].id == id)
  }

  spec has_site = viewer.setup(state) is some(setup) and state.sites.has(setup.site)
  spec is_unknown = named is some(id) and not state.objects.has(id)
  claim succeeds == (has_site and not is_unknown)

  situation = situation_of(viewer, state, now, named)
  prove if picker.pick(situation) returns offer {
    every stop in offer.chain { identical(state.objects.row(stop.id), some(stop.object)) }
  }

  prove if picker.pick(situation) returns offer {
    every stop in offer.chain { identical(stop.object.direction(), stop.direction) }
  }

  advice = advise(situation)
  prove every stop in advice.chain {
    state.objects.row(stop.id) is some(object)
      and not is_cloudy(
        situation.patches,
        situation.site.sky(now + 5m).position_of(object.direction()),
        now,
      )
  }

  advice
}

spec fn Stop.position(self) -> Position { Position { altitude: @altitude, azimuth: @azimuth } }

fn situation_of(viewer: Viewer, state: State, now: Moment, named: Id?) -> Situation {
  claim if succeeds {
    result.now == now
      and result.named == named
      and identical(result.catalog, state.objects.entries())
      and identical(viewer.setup(state), some(result.setup))
      and identical(state.sites.row(result.setup.site), some(result.site))
      and result.patches == state.patches_over(result.setup.site)
      and result.log == viewer.log(state)
      and identical(result.for_awards, objects_for_awards(state.awards, result.log))
  }

  (setup, site) = setups.current(state, viewer)
  if named is some(id) and not state.objects.has(id) {
    fail error.bad_request("there's no such object", code: "unknown_object")
  }

  log = viewer.log(state)
  for_awards = objects_for_awards(state.awards, log)
  patches = state.patches_over(setup.site)
  catalog = state.objects.all().to_list()
  Situation { now, catalog, site, patches, setup, log, for_awards, named }
}

// The objects of the awards that she hasn't earned.
fn objects_for_awards(awards: store.Table<Text, Award>, log: [Entry]) -> Set<Text> {
  claim every object: Text {
    result.has(object) == any id: Text { counts_toward(object, id, awards, log) }
  }

  found = found_objects(log)
  var objects = Set<Text>()
  ids = awards.all().keys()
  for at, id in ids {
    invariant every object: Text {
      objects.has(object) == any i in 0..at { counts_toward(object, ids[i], awards, log) }
    }

    if awards.get(id) is some(award) and not award.is_earned(found) {
      objects.add_all(award.objects)
    }
  }

  objects
}

spec fn counts_toward(
  object: Str,
  award_id: Str,
  awards: store.Table<Text, Award>,
  log: [Entry],
) -> Bool {
  awards.row(award_id) is some(award)
    and award.objects.has(object)
    and award.finds_in(log) < award.needed
}

fn advise(situation: Situation) -> Advice {
  claim if picker.pick(situation) returns offer {
    result.target == offer.target().id
      and result.minutes_left == offer.minutes_left
      and result.reason is none
      and result.chain.size == offer.chain.size
      and every at in 0..offer.chain.size { result.chain[at].shows(offer.chain, at) }
  }

  claim if picker.pick(situation) fails reason {
    result.reason == reason
      and result.target is none
      and result.minutes_left is none
      and result.chain.is_empty()
  }

  moon = moon_view(situation.site.sky(situation.now).moon())
  offer = picker.pick(situation) catch reason { return Advice { reason, moon } }
  Advice {
    target: offer.target().id,
    minutes_left: offer.minutes_left,
    chain: List.filled_by(offer.chain.size, at => stop(offer.chain, at)),
    moon,
  }
}

fn moon_view(moon: Moon) -> MoonView {
  MoonView {
    altitude: moon.position.altitude,
    azimuth: moon.position.azimuth,
    lit: Fraction.from_float(moon.lit, :half_up) else panic("it's from 0 to 1"),
  }
}

fn stop(chain: [Visible], at: Size) -> Stop {
  Visible { id, object, position, dimmed_magnitude, .. } = chain[at]
  Stop {
    id,
    name: object.name,
    kind: object.kind,
    magnitude: object.magnitude,
    dimmed_magnitude,
    altitude: position.altitude,
    azimuth: position.azimuth,
    hop: if at > 0 { star_hop.hop_length(chain[at - 1], chain[at]) } else { none },
  }
}

spec fn Stop.shows(self, chain: [Visible], at: Size) -> Bool {
  at < chain.size
    and @id == chain[at].id
    and @name == chain[at].object.name
    and @kind == chain[at].object.kind
    and @magnitude == chain[at].object.magnitude
    and @dimmed_magnitude == chain[at].dimmed_magnitude
    and @position() == chain[at].position
    and if at == 0 { @hop is none } else { @hop == star_hop.hop_length(chain[at - 1], chain[at]) }
}
