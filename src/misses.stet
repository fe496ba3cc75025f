// What a member's misses mean for her next target.
import ./catalog { Kind, Object }
import ./dimming { Dimmed }
import ./observer { Entry }

// How an object has gone for her, in the order that objects are tried. Being clouded over says
// nothing against one, so it gets a second chance.
pub type History = clouded_over | untried | too_faint

pub type Misses {
  // These go by her whole log, even a miss that a find has canceled.
  ever_clouded_over: Set<Text>,
  ever_too_faint: Set<Text>,
  // These go by just her misses of the last 12 hours that no find has canceled.
  resting_tonight: Map<Text, Rest>,
  // Kinds are kept apart since a galaxy is much harder to see than a cluster of the same magnitude.
  brightest_miss_tonight: Map<Kind, Dimmed>,
}

// When an object rests, after one or more misses.
type Rest =
  | throughout                     // A miss kept no dimmed magnitude.
  | unless_brighter(than: Dimmed)  // This is the brightest that a miss kept.

// A rest is lifted while its object looks at least this many magnitudes brighter than at each miss.
const gain_to_lift_rest: Dimmed = 1

fn Rest.holds(self, dimmed: Dimmed) -> Bool {
  match self {
    :throughout => true
    :unless_brighter(kept) => dimmed > kept - gain_to_lift_rest
  }
}

// Only her misses at `site` count as too faint, since another site may be darker. The log is oldest
// first.
pub fn Misses.new(log: [Entry], site: Str, catalog: [(Text, Object)], now: Moment) -> Misses {
  claim every object: Text {
    every dimmed: Dimmed {
      result.is_resting(object, dimmed) == should_rest(log, site, object, dimmed, now)
    }
  }

  claim every object: Text { result.history(object) == history_in(log, site, object) }
  claim every kind: Kind {
    every dimmed: Dimmed {
      result.is_likely_too_faint(kind, dimmed)
        == is_likely_too_faint_in(log, site, catalog, kind, dimmed, now)
    }
  }

  // The harm: if she has gone on to find all that she missed here, nothing is held back.
  claim if has_found_each_miss(log, site) {
    every dimmed: Dimmed {
      (every object: Text { not result.is_resting(object, dimmed) })
        and every kind: Kind { not result.is_likely_too_faint(kind, dimmed) }
    }
  }

  var ever_clouded_over = Set<Text>(), ever_too_faint = Set<Text>()
  for entry in log {
    if entry.outcome is :clouded_over { ever_clouded_over.add(entry.object) }
    if entry.outcome is :too_faint and entry.site == site { ever_too_faint.add(entry.object) }
  }

  tonight = misses_tonight(log, site, now)
  brightest = brightest_of_each_object(tonight)
  Misses {
    ever_clouded_over,
    ever_too_faint,
    resting_tonight: rests_after(tonight, brightest),
    brightest_miss_tonight: brightest_of_each_kind(brightest, catalog),
  }
}

const one_night = 12h

// A find cancels the misses of its object, at its site, that come before it in the log. That goes
// by the log's order and not by `at`, since the clock may have been set back.
fn misses_tonight(log: [Entry], site: Str, now: Moment) -> List<Entry> {
  claim every entry: Entry { result.has(entry) == is_miss_tonight(entry, log, site, now) }

  var misses = List<Entry>(), found_later = Set<Text>()
  for at, entry in reverse log {
    invariant every object: Text {
      found_later.has(object) == is_found_after(at - 1, log, object, site)
    }

    invariant every miss in misses { is_miss_tonight(miss, log, site, now) }
    invariant every i in at..log.size {
      if log[i].outcome is :too_faint
          and log[i].site == site
          and now - log[i].at < 12h
          and not is_found_after(i, log, log[i].object, site) {
        misses.has(log[i])
      }
    }

    if entry.site != site { continue }
    if entry.outcome is :found { found_later.add(entry.object) }
    if entry.outcome is :too_faint
        and now - entry.at < one_night
        and not found_later.has(entry.object) {
      misses.push(entry)
    }
  }

  misses
}

fn brightest_of_each_object(misses: [Entry]) -> Map<Text, Dimmed> {
  claim every miss in misses {
    if miss.dimmed_magnitude is some(kept) {
      result.get(miss.object) is some(magnitude) and magnitude <= kept
    }
  }

  claim every id, magnitude in result {
    any miss in misses { miss.object == id and miss.dimmed_magnitude == magnitude }
  }

  var brightest = Map<Text, Dimmed>()
  for miss in misses {
    kept = miss.dimmed_magnitude else continue
    brightest[miss.object] = min(kept, brightest.get(miss.object) else kept)
  }

  brightest
}

fn rests_after(misses: [Entry], brightest: Map<Text, Dimmed>) -> Map<Text, Rest> {
  claim every id: Text {
    result.get(id)
      == if any miss in misses { miss.object == id and miss.dimmed_magnitude is none } {
        some(Rest.throughout)
      } else {
        brightest.get(id).map(kept => Rest.unless_brighter(kept))
      }
  }

  var rests = Map<Text, Rest>()
  for id, kept in brightest { rests[id] = :unless_brighter(kept) }
  for miss in misses {
    if miss.dimmed_magnitude is none { rests[miss.object] = :throughout }
  }

  rests
}

fn brightest_of_each_kind(
  missed: Map<Text, Dimmed>,
  catalog: [(Text, Object)],
) -> Map<Kind, Dimmed> {
  claim are_brightest(result, missed, catalog)

  var brightest = Map<Kind, Dimmed>()
  for at, (id, object) in catalog {
    invariant are_brightest(brightest, missed, catalog[..at])

    kept = missed.get(id) else continue
    brightest[object.kind] = min(kept, brightest.get(object.kind) else kept)
  }

  brightest
}

spec fn are_brightest(
  brightest: Map<Kind, Dimmed>,
  missed: Map<Text, Dimmed>,
  catalog: [(Text, Object)],
) -> Bool {
  (every listed in catalog {
    if missed.get(listed.0) is some(kept) {
      brightest.get(listed.1.kind) is some(magnitude) and magnitude <= kept
    }
  })
    and every kind, magnitude in brightest {
      any listed in catalog { listed.1.kind == kind and missed.get(listed.0) == magnitude }
    }
}

// Unless she names it, she isn't sent to a resting object, as a target or as a star to hop by.
// `dimmed` is how it looks now.
pub fn Misses.is_resting(self, id: Str, dimmed: Dimmed) -> Bool {
  @resting_tonight.get(id) is some(rest) and rest.holds(dimmed)
}

// It looks no brighter than something of its kind did when that was too faint tonight.
pub fn Misses.is_likely_too_faint(self, kind: Kind, dimmed: Dimmed) -> Bool {
  @brightest_miss_tonight.get(kind) is some(magnitude) and dimmed >= magnitude
}

// A canceled miss counts here, but does no harm, since what she has found isn't put in order.
pub fn Misses.history(self, id: Str) -> History {
  if @ever_too_faint.has(id) {
    :too_faint
  } else if @ever_clouded_over.has(id) {
    :clouded_over
  } else {
    :untried
  }
}

// The rules again, for the claims. They spell out the 12 hours and the one magnitude on purpose.

// `dimmed` is how the object looks now, and its units are hundredths.
pub spec fn should_rest(log: [Entry], site: Str, object: Str, dimmed: Dimmed, now: Moment) -> Bool {
  any entry in log {
    entry.object == object
      and is_miss_tonight(entry, log, site, now)
      and not (entry.dimmed_magnitude is some(kept) and dimmed.units <= kept.units - 100)
  }
}

spec fn is_miss_tonight(entry: Entry, log: [Entry], site: Str, now: Moment) -> Bool {
  entry.outcome is :too_faint
    and entry.site == site
    and now - entry.at < 12h
    and any at in 0..log.size {
      log[at] == entry and not is_found_after(at, log, entry.object, site)
    }
}

spec fn is_found_after(at: Int, log: [Entry], object: Str, site: Str) -> Bool {
  any later in 0..log.size {
    later > at
      and log[later].outcome is :found
      and log[later].object == object
      and log[later].site == site
  }
}

spec fn has_found_each_miss(log: [Entry], site: Str) -> Bool {
  every at, entry in log {
    if entry.outcome is :too_faint and entry.site == site {
      is_found_after(at, log, entry.object, site)
    }
  }
}

pub spec fn history_in(log: [Entry], site: Str, object: Str) -> History {
  if any entry in log {
    entry.object == object and entry.outcome is :too_faint and entry.site == site
  } {
    return :too_faint
  }

  if any entry in log { entry.object == object and entry.outcome is :clouded_over } {
    return :clouded_over
  }

  :untried
}

pub spec fn is_likely_too_faint_in(
  log: [Entry],
  site: Str,
  catalog: [(Text, Object)],
  kind: Kind,
  dimmed: Dimmed,
  now: Moment,
) -> Bool {
  any listed in catalog {
    listed.1.kind == kind and any entry in log {
      entry.object == listed.0
        and is_miss_tonight(entry, log, site, now)
        and entry.dimmed_magnitude is some(kept)
        and dimmed >= kept
    }
  }
}
