// Picks a member's next target.
import json { Json }
import ./award { found_objects, has_found }
import ./catalog { Object }
import ./clouds { Cover, is_cloudy, Patch }
import ./dawn { is_dark_for, is_light_within, minutes_of_dark }
import ./dimming { Dimmed }
import ./forecast { Forecast }
import ./geometry { on_sphere }
import ./misses { History, history_in, is_likely_too_faint_in, Misses, should_rest }
import ./observer { Entry, Setup }
import ./site { clears, Site }
import ./sky { Degrees, Direction }
import ./star_hop { are_among, can_be_found, can_follow, Eyes, Visible }
import ./steps { step_minutes }

// All that a pick depends on. `for_awards` is the objects of the awards that she hasn't earned.
pub data Situation {
  now: Moment,
  catalog: List<(Text, Object)>,
  site: Site,
  patches: List<Patch>,
  setup: Setup,
  log: List<Entry>,  // oldest first
  for_awards: Set<Text>,
  named: Text? = none,  // the one object that she has asked for
}

// `minutes_left` is how long the target stays above the skyline and within her limit, in a dark
// sky.
pub data Offer { chain: List<Visible>, minutes_left: Int }

pub fn Offer.target(self) -> read Visible { @chain[@chain.size - 1] }

pub type NoTarget = daylight | nothing_in_view | no_star_chain
pub NoTarget is Json

pub fn pick(situation: Situation) -> Offer {
  claim if succeeds {
    every stop in result.chain { is_in_view(stop, situation) }
  }

  claim if succeeds { can_follow(result.chain, situation.eyes()) }
  claim if succeeds { is_wanted(result.target(), situation) }
  claim if succeeds { result.minutes_left == situation.time_left(result.target()) }

  // The harm: when she names an object, she's never offered a different one.
  claim if succeeds and situation.named is some(id) { result.target().id == id }

  // The harm: she doesn't lose it sooner than she's told, and isn't told 5 minutes too few.
  claim if succeeds {
    is_dark_for(situation.site, situation.now, result.minutes_left)
  }

  claim if succeeds {
    situation.forecast().is_up_for(result.target().direction, result.minutes_left)
  }

  claim if succeeds {
    every minutes in 0..=result.minutes_left {
      if minutes % 5 == 0 { situation.can_see_after(result.target(), minutes) }
    }
  }

  claim if succeeds and result.minutes_left != 180 {
    is_light_within(situation.site, situation.now, result.minutes_left + 5)
      or situation.forecast().is_hidden_within(result.target().direction, result.minutes_left + 5)
      or not situation.can_see_after(result.target(), result.minutes_left + 5)
  }

  // The harm: she's never sent to, or by way of, something that looks fainter than her limit.
  claim if succeeds {
    every stop in result.chain {
      situation.can_see_after(stop, 0) and situation.can_see_after(stop, 5)
    }
  }

  claim if succeeds {
    every stop in result.chain {
      F64(stop.dimmed_magnitude) <= situation.setup.limiting_magnitude
    }
  }

  // The harm: she's never sent to, or by way of, something that's about to enter a cloudy patch.
  claim if succeeds {
    every stop in result.chain {
      not is_cloudy(
        situation.patches,
        situation.site.sky(situation.now + 5m).position_of(stop.direction),
        situation.now,
      )
    }
  }

  // She has time to follow it.
  claim if succeeds {
    5 <= result.minutes_left <= 180 and result.minutes_left % 5 == 0
  }

  claim if succeeds {
    every stop in result.chain { situation.forecast().is_up_for(stop.direction, 5) }
  }

  claim if situation.site.sky(situation.now).sun().altitude > -6 { fails :daylight }
  claim if fails :daylight { is_light_within(situation.site, situation.now, 5) }

  spec is_dark = minutes_of_dark(situation.site, situation.now) >= 5
  claim (fails :daylight) == not is_dark
  claim if is_dark {
    (fails :nothing_in_view) == every target: Visible {
      not (is_in_view(target, situation) and is_wanted(target, situation))
    }
  }

  // After dark, if there's a chain that she could be offered, then she's offered one.
  claim every chain: List<Visible> {
    if is_dark and could_offer(chain, situation) { succeeds }
  }

  // None of the others comes before it.
  claim every chain: List<Visible> {
    if succeeds and could_offer(chain, situation) {
      not comes_before(chain[chain.size - 1], result.target(), situation)
    }
  }

  // The harm: she's never kept on something that can wait while another target, which has the time
  // that she needs, is about to vanish.
  claim every chain: List<Visible> {
    if succeeds
        and could_offer(chain, situation)
        and is_last_chance(chain[chain.size - 1], situation) {
      result.minutes_left <= situation.time_left(chain[chain.size - 1])
    }
  }

  // The harm: she's never offered less time than she needs while a target that she could reach has
  // more.
  claim every chain: List<Visible> {
    if succeeds and could_offer(chain, situation) {
      result.minutes_left >= situation.setup.minutes_needed
        or result.minutes_left >= situation.time_left(chain[chain.size - 1])
    }
  }

  forecast = situation.forecast()
  if forecast.dark_minutes == 0 { fail NoTarget.daylight }
  visible = visible_objects(situation, forecast)
  candidates = ranked_candidates(visible, situation, forecast)
  if candidates.is_empty() { fail NoTarget.nothing_in_view }

  prove is_in_view(visible[candidates[0].at], situation)
    and is_wanted(visible[candidates[0].at], situation)
  targets = candidates.map(candidate => candidate.at)
  prove every way: List<Visible> {
    if could_offer(way, situation) {
      are_among(way, visible)
        and any i in 0..targets.size { identical(way[way.size - 1], visible[targets[i]]) }
    }
  }

  (chosen, chain) =
    star_hop.first_reachable(visible, targets, situation.eyes()) else fail NoTarget.no_star_chain
  Visible { direction, object, .. } = visible[targets[chosen]]
  minutes_left =
    forecast.minutes_left(direction, object.magnitude, situation.setup.limiting_magnitude)

  // The chain ends at a copy of the target, which fades when the target does.
  spec target = chain[chain.size - 1]
  prove identical(target.direction, direction)
    and identical(target.object.magnitude, object.magnitude)
  prove situation.can_see_after(target, minutes_left + 5) == forecast.shows_after(
    direction,
    object.magnitude,
    situation.setup.limiting_magnitude,
    minutes_left + 5,
  )
  Offer { chain, minutes_left }
}

fn Situation.eyes(self) -> Eyes {
  claim result.field_of_view == @setup.field_of_view
  claim identical(result.naked_eye_magnitude, @site.naked_eye_magnitude)

  Eyes { field_of_view: @setup.field_of_view, naked_eye_magnitude: @site.naked_eye_magnitude }
}

spec fn could_offer(chain: [Visible], situation: Situation) -> Bool {
  can_be_found(chain, situation.eyes())
    and (every stop in chain { is_in_view(stop, situation) })
    and is_wanted(chain[chain.size - 1], situation)
}

spec fn is_wanted(target: Visible, situation: Situation) -> Bool {
  if situation.named is some(id) { return target.id == id }

  (target.object.kind is not :star or situation.for_awards.has(target.id))
    and not has_found(situation.log, target.id)
}

spec fn is_last_chance(target: Visible, situation: Situation) -> Bool {
  situation.setup.minutes_needed <= situation.time_left(target) < 60
    and not situation.is_likely_too_faint(target)
}

// The order in NOTES.md.
spec fn comes_before(a: Visible, b: Visible, situation: Situation) -> Bool {
  (a_minutes, b_minutes) = (situation.time_left(a), situation.time_left(b))
  needed = situation.setup.minutes_needed
  if a_minutes != b_minutes and (a_minutes < needed or b_minutes < needed) {
    return a_minutes > b_minutes
  }

  if situation.is_likely_too_faint(a) != situation.is_likely_too_faint(b) {
    return situation.is_likely_too_faint(b)
  }

  if a_minutes != b_minutes and (a_minutes < 60 or b_minutes < 60) { return a_minutes < b_minutes }

  (a_history, b_history) = (situation.history(a), situation.history(b))
  if a_history != b_history { return a_history is :clouded_over or b_history is :too_faint }

  for_awards = situation.for_awards
  if for_awards.has(a.id) != for_awards.has(b.id) { return for_awards.has(a.id) }
  if a_minutes != b_minutes { return a_minutes < b_minutes }
  if a.dimmed_magnitude != b.dimmed_magnitude { return a.dimmed_magnitude < b.dimmed_magnitude }
  a.id < b.id
}

spec fn Situation.is_likely_too_faint(self, target: Visible) -> Bool {
  is_likely_too_faint_in(
    @log, @setup.site, @catalog, target.object.kind, target.dimmed_magnitude, @now,
  )
}

spec fn Situation.history(self, target: Visible) -> History {
  history_in(@log, @setup.site, target.id)
}

spec fn is_in_view(stop: Visible, situation: Situation) -> Bool {
  is_listed(stop, situation.catalog)
    and is_in_clear_sky(stop, situation)
    and is_bright_enough(stop, situation)
    and situation.has_time_for(stop)
    and not situation.is_bound_for_cloud(stop.direction)
}

spec fn is_listed(stop: Visible, catalog: [(Text, Object)]) -> Bool {
  any listed in catalog { listed.0 == stop.id and identical(listed.1, stop.object) }
}

// The stop is where its coordinates put it, and neither a rooftop nor a cloud is in the way.
spec fn is_in_clear_sky(stop: Visible, situation: Situation) -> Bool {
  (x, y, z) = on_sphere(stop.object.ra, stop.object.dec)
  identical(stop.direction, Direction { x, y, z })
    and stop.position == situation.site.sky(situation.now).position_of(stop.direction)
    and clears(situation.site.skyline, stop.position)
    and not is_cloudy(situation.patches, stop.position, situation.now)
}

// In 5 minutes it will be in a patch that's current now, even if that ends sooner.
spec fn Situation.is_bound_for_cloud(self, object: Direction) -> Bool {
  opaque
  is_cloudy(@patches, @forecast().position_after(object, 5), @now)
}

// Something that grazes the skyline may count either way, so these two go by the forecast. Its own
// claims say which answers it may give.
spec fn Situation.time_left(self, target: Visible) -> Int {
  @forecast().minutes_left(target.direction, target.object.magnitude, @setup.limiting_magnitude)
}

spec fn Situation.has_time_for(self, stop: Visible) -> Bool {
  @forecast().clears_skyline_for_a_step(stop.direction)
}

fn Situation.forecast(self) -> Forecast {
  claim identical(result.site, @site) and result.now == @now
  claim result.dark_minutes == minutes_of_dark(@site, @now)

  Forecast(@site, @now)
}

fn Situation.misses(self) -> Misses { Misses(@log, @setup.site, @catalog, @now) }

spec fn is_bright_enough(stop: Visible, situation: Situation) -> Bool {
  limit = situation.setup.limiting_magnitude
  situation.forecast().dimmed_if_within(stop.direction, stop.object.magnitude, limit)
      == stop.dimmed_magnitude
    and (situation.named == stop.id
      or not should_rest(
        situation.log, situation.setup.site, stop.id, stop.dimmed_magnitude, situation.now,
      ))
}

// It's within her limit after that many minutes.
spec fn Situation.can_see_after(self, stop: Visible, minutes: Int) -> Bool {
  @forecast().shows_after(stop.direction, stop.object.magnitude, @setup.limiting_magnitude, minutes)
}

// What she can see now, and will stay long enough for her to hop there.
fn visible_objects(situation: Situation, forecast: Forecast) -> List<Visible> {
  proved require identical(forecast, situation.forecast())
  claim every seen in result { is_in_view(seen, situation) }
  claim every seen in result { situation.forecast().is_up_for(seen.direction, 5) }
  claim every stop: Visible {
    if is_in_view(stop, situation) {
      any seen in result { identical(stop, seen) }
    }
  }

  (overhead, cover) = (situation.site.sky(situation.now), Cover(situation.patches, situation.now))
  (missed, limit) = (situation.misses(), situation.setup.limiting_magnitude)
  var visible = List<Visible>()
  for at, (id, object) in situation.catalog {
    invariant every seen in visible { is_in_view(seen, situation) }
    invariant every seen in visible { situation.forecast().is_up_for(seen.direction, 5) }
    invariant every stop: Visible {
      if is_listed(stop, situation.catalog[..at])
          and is_in_clear_sky(stop, situation)
          and is_bright_enough(stop, situation)
          and situation.has_time_for(stop)
          and not situation.is_bound_for_cloud(stop.direction) {
        any seen in visible { identical(stop, seen) }
      }
    }

    direction = object.direction()
    dimmed_magnitude = forecast.dimmed_if_within(direction, object.magnitude, limit) else continue
    if missed.is_resting(id, dimmed_magnitude) and situation.named != id { continue }

    (position, soon) =
      (overhead.position_of(direction), forecast.position_after(direction, step_minutes))
    prove every stop: Visible {
      if identical(stop.object, object) and is_in_clear_sky(stop, situation) {
        identical(stop.direction, direction) and stop.position == position
      }
    }

    prove every stop: Visible {
      if identical(stop.direction, direction) {
        situation.is_bound_for_cloud(stop.direction) == cover.hides(soon)
      }
    }

    if site.is_above(situation.site.skyline, position)
        and forecast.clears_skyline_for_a_step(direction)
        and not cover.hides(position)
        and not cover.hides(soon) {
      visible.push(Visible { id, object, direction, position, dimmed_magnitude })
    }
  }

  visible
}

// `at` is its position in the list of visible objects.
data Candidate { at: Size, minutes_left: Int }

// The visible objects that she might be sent to, best first.
fn ranked_candidates(
  visible: [Visible],
  situation: Situation,
  forecast: Forecast,
) -> List<Candidate> {
  proved require identical(forecast, situation.forecast())
  claim every candidate in result {
    candidate.at < visible.size
      and is_wanted(visible[candidate.at], situation)
      and candidate.minutes_left == situation.time_left(visible[candidate.at])
  }

  claim every at in 0..visible.size {
    if is_wanted(visible[at], situation) {
      any candidate in result { candidate.at == at }
    }
  }

  claim every later in 0..result.size {
    every earlier in 0..later {
      not comes_before(visible[result[later].at], visible[result[earlier].at], situation)
    }
  }

  found = found_objects(situation.log)
  var candidates = List<Candidate>()
  for at, seen in visible {
    if not situation.wants(seen, found) { continue }

    minutes_left = forecast.minutes_left(
      seen.direction, seen.object.magnitude, situation.setup.limiting_magnitude,
    )
    candidates.push(Candidate { at, minutes_left })
  }

  missed = situation.misses()
  candidates.sort_by(
    candidate => situation.rank(visible[candidate.at], candidate.minutes_left, missed)
  )

  candidates
}

fn Situation.wants(self, seen: Visible, found: Set<Text>) -> Bool {
  if @named is some(id) { return seen.id == id }

  // A plain star is only there to hop by, unless an award asks for it.
  (seen.object.kind is not :star or @for_awards.has(seen.id)) and not found.has(seen.id)
}

// An object with less time than this is about to vanish. The others can wait.
const urgent_minutes = 60

// The lowest rank is offered first. Each part only settles a tie in those before it.
fn Situation.rank(
  self,
  target: Visible,
  minutes_left: Int,
  missed: Misses,
) -> (Int, Bool, Int, Int, Bool, Int, Dimmed, Str) {
  minutes_short = max(@setup.minutes_needed - minutes_left, 0)
  (
    minutes_short,
    missed.is_likely_too_faint(target.object.kind, target.dimmed_magnitude),
    min(minutes_left, urgent_minutes),
    Int(missed.history(target.id)),
    not @for_awards.has(target.id),
    minutes_left,
    target.dimmed_magnitude,
    target.id[..],
  )
}
