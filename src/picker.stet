// Picks a member's next target. picker/in_view.stet says what she can be sent to or by way of, and
// picker/order.stet says which of those are targets, and which comes first. As in steps.stet, the
// claims spell out their numbers on purpose.
part picker/in_view, picker/order, proofs/offers

import json { Json }
import ./award { found_objects, has_found }
import ./catalog { Object }
import ./clouds { Cover, is_cloudy, Patch }
import ./dawn { is_dark_for, is_light_within, minutes_of_dark }
import ./dimming { Dimmed }
import ./forecast { copies_fare_alike, Forecast }
import ./geometry { on_sphere }
import ./misses { History, history_in, is_likely_too_faint_in, Misses, should_rest }
import ./observer { Entry, Setup }
import ./site { clears, Site }
import ./sky { Direction }
import ./star_hop { are_among, can_be_found, can_follow, Eyes, Visible }
import ./steps { step_minutes }

// All that a pick depends on. `for_awards` is the objects of the awards that she hasn't earned.
pub data Situation {
  now: Moment,
  catalog: List<(Text, Object)>,
  site: Site,
  patches: List<Patch>,
  setup: Setup,
  log: List<Entry>,  // oldest first
  for_awards: Set<Text>,
  named: Text? = none,  // the one object that she has asked for
}

// `minutes_left` is how long the target stays above the skyline and within her limit, in a dark
// sky.
pub data Offer { chain: List<Visible>, minutes_left: Int }

pub fn Offer.target(self) -> read Visible { @chain[@chain.size - 1] }

pub type NoTarget = daylight | nothing_in_view | no_star_chain
pub NoTarget is Json

pub fn pick(situation: Situation) -> Offer {
  // Where she's sent.
  claim if succeeds {
    can_follow(result.chain, situation.eyes()) and is_wanted(result.target(), situation)
  }

  claim if succeeds {
    every stop in result.chain { is_in_view(stop, situation) }
  }

  // The harm: no stop looks fainter than her limit, or is about to enter a cloudy patch.
  claim if succeeds {
    every stop in result.chain {
      F64(stop.dimmed_magnitude) <= situation.setup.limiting_magnitude
        and not is_cloudy(
          situation.patches,
          situation.site.sky(situation.now + 5m).position_of(stop.direction),
          situation.now,
        )
    }
  }

  // How long she has. The harm is to lose it sooner than she's told, or be told 5 minutes too few.
  claim if succeeds {
    result.minutes_left == situation.minutes_left(result.target())
      and 5 <= result.minutes_left <= 180
      and result.minutes_left % 5 == 0
  }

  claim if succeeds { lasts_for(result.target(), result.minutes_left, situation) }
  claim if succeeds and result.minutes_left != 180 {
    is_lost_by(result.target(), result.minutes_left + 5, situation)
  }

  // When there's no offer, and why.
  spec is_dark = minutes_of_dark(situation.site, situation.now) >= 5
  claim (fails :daylight) == not is_dark
  claim if situation.site.sky(situation.now).sun().altitude > -6 { fails :daylight }
  claim if fails :daylight { is_light_within(situation.site, situation.now, 5) }
  claim if is_dark {
    (fails :nothing_in_view) == every target: Visible {
      not (is_in_view(target, situation) and is_wanted(target, situation))
    }
  }

  claim every chain: List<Visible> {
    if is_dark and could_offer(chain, situation) { succeeds }
  }

  // Which target it is. None that she could reach comes before it.
  claim every chain: List<Visible> {
    if succeeds and could_offer(chain, situation) {
      not comes_before(chain[chain.size - 1], result.target(), situation)
    }
  }

  // The harm: she's never kept on something that can wait while another target, which has the time
  // that she needs, is about to vanish.
  claim every chain: List<Visible> {
    if succeeds
        and could_offer(chain, situation)
        and is_last_chance(chain[chain.size - 1], situation) {
      result.minutes_left <= situation.minutes_left(chain[chain.size - 1])
    }
  }

  // Nor is she offered less time than she needs while a target that she could reach has more.
  claim every chain: List<Visible> {
    if succeeds and could_offer(chain, situation) {
      result.minutes_left >= situation.setup.minutes_needed
        or result.minutes_left >= situation.minutes_left(chain[chain.size - 1])
    }
  }

  forecast = situation.forecast()
  if forecast.dark_minutes == 0 { fail NoTarget.daylight }
  visible = visible_objects(situation, forecast)
  candidates = ranked_candidates(visible, situation, forecast)
  if candidates.is_empty() { fail NoTarget.nothing_in_view }

  // So there's a target in view, and any chain that she could be offered is open to the search.
  prove is_in_view(visible[candidates[0].at], situation)
    and is_wanted(visible[candidates[0].at], situation)
  targets = candidates.map(candidate => candidate.at)
  prove every way: List<Visible> {
    if could_offer(way, situation) {
      are_among(way, visible)
        and any i in 0..targets.size { identical(way[way.size - 1], visible[targets[i]]) }
    }
  }

  (chosen, chain) =
    star_hop.first_reachable(visible, targets, situation.eyes()) else fail NoTarget.no_star_chain
  minutes_left = candidates[chosen].minutes_left

  // The chain holds copies of what's visible, so it's in view, and its target has those minutes.
  spec seen = visible[candidates[chosen].at]
  proof copies_are_in_view(chain, visible, situation)
  prove every stop in chain {
    stays_within_limit(stop, situation)
      and stays_out_of_cloud(stop, situation)
      and forecast.position_after(stop.direction, 5)
        == situation.site.sky(situation.now + 5m).position_of(stop.direction)
  }

  proof its_minutes_are_right(chain[chain.size - 1], seen, minutes_left, situation)
  Offer { chain, minutes_left }
}

fn Situation.eyes(self) -> Eyes {
  claim result.field_of_view == @setup.field_of_view
  claim identical(result.naked_eye_magnitude, @site.naked_eye_magnitude)

  Eyes { field_of_view: @setup.field_of_view, naked_eye_magnitude: @site.naked_eye_magnitude }
}

fn Situation.forecast(self) -> Forecast {
  claim identical(result.site, @site) and result.now == @now
  claim result.dark_minutes == minutes_of_dark(@site, @now)

  Forecast(@site, @now)
}

fn Situation.misses(self) -> Misses { Misses(@log, @setup.site, @catalog, @now) }

spec fn could_offer(chain: [Visible], situation: Situation) -> Bool {
  can_be_found(chain, situation.eyes())
    and (every stop in chain { is_in_view(stop, situation) })
    and is_wanted(chain[chain.size - 1], situation)
}

// The minutes before the target goes behind the skyline or fades, or dawn comes. Something that
// grazes the skyline may count either way, so this goes by the forecast. The next two say which
// answers that may give.
spec fn Situation.minutes_left(self, target: Visible) -> Int {
  @forecast().minutes_left(target.direction, target.object.magnitude, @setup.limiting_magnitude)
}

// For that long the sky stays dark and the target stays up. It's within her limit at each fifth
// minute.
spec fn lasts_for(target: Visible, minutes: Int, situation: Situation) -> Bool {
  is_dark_for(situation.site, situation.now, minutes)
    and situation.forecast().is_up_for(target.direction, minutes)
    and every ahead in 0..=minutes {
      if ahead % 5 == 0 { situation.is_within_limit_after(target, ahead) }
    }
}

// By then it has got light or the target has been hidden, or at that moment it's past her limit.
spec fn is_lost_by(target: Visible, minutes: Int, situation: Situation) -> Bool {
  is_light_within(situation.site, situation.now, minutes)
    or situation.forecast().is_hidden_within(target.direction, minutes)
    or not situation.is_within_limit_after(target, minutes)
}

spec fn Situation.is_within_limit_after(self, stop: Visible, minutes: Int) -> Bool {
  @forecast().shows_after(stop.direction, stop.object.magnitude, @setup.limiting_magnitude, minutes)
}
