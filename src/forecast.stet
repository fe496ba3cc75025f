// How long an object has before it goes behind the skyline or fades, or dawn comes.
import ./catalog { Magnitude }
import ./dawn { minutes_of_dark }
import ./dimming { Dimmed, dimmed_at, Dimming, is_within }
import ./site { Site }
import ./sky { Direction, Position, Sky }
import ./track { Look, Track }

pub const step_minutes = 5
const step_ms = step_minutes * 60_000
pub const max_minutes = 180

pub type Step = Int where 0 <= it < 36

// The sky over a site now and after each step, and how long it stays dark.
pub type Forecast {
  pub readonly site: Site,
  pub readonly now: Moment,
  pub readonly dark_minutes: Int,
  skies: List<Sky>,
  dimmings: List<Dimming>,
}
  claim 0 <= @dark_minutes <= 180 and @dark_minutes % 5 == 0
  claim @skies.size == 37 and @dimmings.size == 37
  claim every step, sky in @skies { identical(sky, @site.sky(@now + 1ms * (300_000 * step))) }
  claim every step, kept in @dimmings {
    identical(kept, Dimming(@site, @now + 1ms * (300_000 * step)))
  }

pub fn Forecast.new(site: Site, now: Moment) -> Forecast {
  claim identical(result.site, site) and result.now == now
  claim result.dark_minutes == minutes_of_dark(site, now)

  steps = max_minutes / step_minutes
  skies = List.filled_by(steps + 1, step => site.sky(now + 1ms * (step_ms * step)))
  dimmings = List.filled_by(steps + 1, step => Dimming(site, now + 1ms * (step_ms * step)))
  Forecast { site, now, dark_minutes: minutes_of_dark(site, now), skies, dimmings }
}

// Rounded down to a whole step, and at most three hours. Its brightness is only compared with
// `limit` at the end of each step.
pub fn Forecast.minutes_left(
  self,
  object: Direction,
  magnitude: Magnitude,
  limit: Magnitude,
) -> Int {
  claim 0 <= result <= @dark_minutes and result % 5 == 0
  claim @is_up_for(object, result)
  claim every step in 1..=result / 5 { @shows_after(object, magnitude, limit, step) }
  claim result == @dark_minutes
    or @is_lost_within(object, result + 5)
    or not @shows_after(object, magnitude, limit, result / 5 + 1)
  claim (result >= 5)
    == (@dark_minutes >= 5 and @has_time_left(object) and @shows_after(object, magnitude, limit, 1))

  var from = @look(object, 0)
  for step in 0..@dark_minutes / step_minutes {
    invariant from == @look(object, step) and @is_up_for(object, 5 * step)
    invariant step == 0 or @has_time_left(object)

    to = @look(object, step + 1)
    dimmed = @dimmings[step + 1].dim(object, magnitude, to.position.altitude)
    prove dimmed == @dimmed(object, magnitude, step + 1)
    if not is_within(dimmed, limit) { return step * step_minutes }
    if not @track(object).stays_up(from, to) { return step * step_minutes }
    prove @is_up_during(object, step)
    from = to
  }

  @dark_minutes
}

// Whether the object stays above the skyline for the first step.
pub fn Forecast.has_time_left(self, object: Direction) -> Bool {
  claim if result { @is_up_for(object, 5) } else { @track(object).is_ever_hidden(0, 300_000) }

  @track(object).stays_up(@look(object, 0), @look(object, 1))
}

pub fn Forecast.position_in_5_minutes(self, object: Direction) -> Position {
  claim result == @site.sky(@now + 5m).position_of(object)

  @look(object, 1).position
}

// The object's dimmed magnitude now, if it's within the limit both now and after the first step.
pub fn Forecast.dimmed_if_within(
  self,
  object: Direction,
  magnitude: Magnitude,
  limit: Magnitude,
) -> Dimmed? {
  claim (result is not none)
    == (@shows_after(object, magnitude, limit, 0) and @shows_after(object, magnitude, limit, 1))
  claim if result is some(dimmed) {
    dimmed == @dimmed(object, magnitude, 0) and F64(dimmed) <= limit
  }

  dimmed = @dimmed(object, magnitude, 0)
  if not is_within(dimmed, limit) { return none }
  if not is_within(@dimmed(object, magnitude, 1), limit) { return none }
  dimmed
}

// The object's dimmed magnitude after that many steps.
fn Forecast.dimmed(self, object: Direction, magnitude: Magnitude, step: Size) -> Dimmed? {
  require step <= 36
  claim if dimmed_at(@site, @now + 1ms * (300_000 * step), object, magnitude) returns dimmed {
    result == dimmed
  }

  @dimmings[step].dim(object, magnitude, @look(object, step).position.altitude)
}

fn Forecast.track(self, object: Direction) -> Track { Track { site: @site, object, start: @now } }

fn Forecast.look(self, object: Direction, step: Size) -> Look {
  claim result == @track(object).look(300_000 * step)

  Look { ms: step_ms * step, position: @skies[step].position_of(object) }
}

// It's within the limit after that many steps.
pub spec fn Forecast.shows_after(
  self,
  object: Direction,
  magnitude: Magnitude,
  limit: Magnitude,
  steps: Int,
) -> Bool {
  opaque
  0 <= steps <= 36 and @dimmed(object, magnitude, steps) is some(dimmed) and F64(dimmed) <= limit
}

pub spec fn Forecast.is_lost_within(self, object: Direction, minutes: Int) -> Bool {
  opaque
  0 <= minutes <= 180 and @track(object).is_ever_hidden(0, 60_000 * minutes)
}

pub spec fn Forecast.is_up_for(self, object: Direction, minutes: Int) -> Bool {
  opaque
  minutes <= 180 and every step in 0..minutes / 5 { @is_up_during(object, step) }
}

spec fn Forecast.is_up_during(self, object: Direction, step: Step) -> Bool {
  opaque
  @track(object).is_up_throughout(300_000 * step, 300_000 * (step + 1))
}
