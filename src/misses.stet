// What a member's misses mean for her next target.
import ./catalog { Kind, Object }
import ./observer { Entry }

// How an object has gone for her, in the order that objects are tried. Being clouded over says
// nothing against one, so it gets a second chance.
pub type History = clouded_over | untried | too_faint

pub type Misses {
  clouded_over: Set<Text>,
  too_faint: Set<Text>,
  too_faint_tonight: Set<Text>,
  // The magnitude of the brightest object of each kind that was too faint tonight. Kinds are kept
  // apart since a galaxy is much harder to see than a cluster of the same magnitude.
  doubts: Map<Kind, F64>,
}

// Only her misses at `site` count as too faint, since another site may be darker.
pub fn Misses.new(log: [Entry], site: Str, catalog: [(Text, Object)], now: Moment) -> Misses {
  claim every object: Text {
    result.is_resting(object) == was_too_faint_tonight(log, site, object, now)
  }

  claim every object: Text { result.history(object) == history_in(log, site, object) }
  claim every object: Object {
    result.is_doubtful(object) == is_likely_too_faint(log, site, catalog, object, now)
  }

  var clouded_over = Set<Text>(), too_faint = Set<Text>(), too_faint_tonight = Set<Text>()
  for entry in log {
    if entry.outcome is :clouded_over { clouded_over.add(entry.object) }
    if entry.outcome is :too_faint and entry.site == site {
      too_faint.add(entry.object)
      if now - entry.at < one_night { too_faint_tonight.add(entry.object) }
    }
  }

  Misses {
    clouded_over,
    too_faint,
    too_faint_tonight,
    doubts: brightest_of_each_kind(too_faint_tonight, catalog),
  }
}

const one_night = 12h

fn brightest_of_each_kind(ids: Set<Text>, catalog: [(Text, Object)]) -> Map<Kind, F64> {
  claim are_brightest(result, ids, catalog)

  var brightest = Map<Kind, F64>()
  for at, (id, object) in catalog {
    invariant are_brightest(brightest, ids, catalog[..at])

    if not ids.has(id) { continue }
    brightest[object.kind] = min(object.magnitude, brightest.get(object.kind) else object.magnitude)
  }

  brightest
}

spec fn are_brightest(
  brightest: Map<Kind, F64>,
  ids: Set<Text>,
  catalog: [(Text, Object)],
) -> Bool {
  (every listed in catalog {
    if ids.has(listed.0) {
      brightest.get(listed.1.kind) is some(magnitude) and magnitude <= listed.1.magnitude
    }
  })
    and every kind, magnitude in brightest {
      any listed in catalog {
        ids.has(listed.0) and listed.1.kind == kind and listed.1.magnitude == magnitude
      }
    }
}

// She isn't sent to it again tonight, as a target or as a star to hop by.
pub fn Misses.is_resting(self, id: Str) -> Bool { @too_faint_tonight.has(id) }

// It's no brighter than something like it that was too faint tonight.
pub fn Misses.is_doubtful(self, object: Object) -> Bool {
  @doubts.get(object.kind) is some(magnitude) and object.magnitude >= magnitude
}

pub fn Misses.history(self, id: Str) -> History {
  if @too_faint.has(id) {
    :too_faint
  } else if @clouded_over.has(id) {
    :clouded_over
  } else {
    :untried
  }
}

pub spec fn was_too_faint_tonight(log: [Entry], site: Str, object: Str, now: Moment) -> Bool {
  any entry in log {
    entry.object == object
      and entry.outcome is :too_faint
      and entry.site == site
      and now - entry.at < 12h
  }
}

pub spec fn history_in(log: [Entry], site: Str, object: Str) -> History {
  if any entry in log {
    entry.object == object and entry.outcome is :too_faint and entry.site == site
  } {
    return :too_faint
  }

  if any entry in log { entry.object == object and entry.outcome is :clouded_over } {
    return :clouded_over
  }

  :untried
}

pub spec fn is_likely_too_faint(
  log: [Entry],
  site: Str,
  catalog: [(Text, Object)],
  object: Object,
  now: Moment,
) -> Bool {
  any listed in catalog {
    was_too_faint_tonight(log, site, listed.0, now) and is_as_hard(object, listed.1)
  }
}

spec fn is_as_hard(object: Object, missed: Object) -> Bool {
  object.kind == missed.kind and object.magnitude >= missed.magnitude
}
