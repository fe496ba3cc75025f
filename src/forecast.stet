// How long an object has before it goes behind the skyline or fades, or dawn comes. As in
// steps.stet, the claims spell out their numbers on purpose.
import ./catalog { Magnitude }
import ./dawn { minutes_of_dark }
import ./dimming { Dimmed, dimmed_at, Dimming, is_within }
import ./site { Site }
import ./sky { Direction, Position, Sky }
import ./steps { max_minutes, MinutesAhead, step_minutes }
import ./track { Look, ms_in, Track }

// The sky over a site at one moment, and what dims it then.
data Outlook { sky: Sky, dimming: Dimming }

fn Outlook.new(site: Site, at: Moment) -> Outlook {
  Outlook { sky: site.sky(at), dimming: Dimming(site, at) }
}

// A site's outlook now and after each step, and how long it stays dark.
pub type Forecast {
  pub readonly site: Site,
  pub readonly now: Moment,
  pub readonly dark_minutes: Int,
  outlooks: List<Outlook>,
}
  claim 0 <= @dark_minutes <= 180 and @dark_minutes % 5 == 0
  claim @outlooks.size == 180 / 5 + 1
  claim every step, outlook in @outlooks {
    identical(outlook.sky, @site.sky(@now + 1m * (5 * step)))
      and identical(outlook.dimming, Dimming(@site, @now + 1m * (5 * step)))
  }

pub fn Forecast.new(site: Site, now: Moment) -> Forecast {
  claim identical(result.site, site) and result.now == now
  claim result.dark_minutes == minutes_of_dark(site, now)

  outlooks = List.filled_by(max_minutes / step_minutes + 1, step => {
    Outlook(site, now + 1m * (step_minutes * step))
  })

  Forecast { site, now, dark_minutes: minutes_of_dark(site, now), outlooks }
}

// Rounded down to a whole step, and at most three hours. Its brightness is only compared with
// `limit` at the end of each step.
pub fn Forecast.minutes_left(
  self,
  object: Direction,
  magnitude: Magnitude,
  limit: Magnitude,
) -> Int {
  claim 0 <= result <= @dark_minutes and result % 5 == 0
  claim @is_up_for(object, result)
  claim every minutes in 5..=result {
    if minutes % 5 == 0 { @shows_after(object, magnitude, limit, minutes) }
  }

  claim result == @dark_minutes
    or @is_hidden_within(object, result + 5)
    or not @shows_after(object, magnitude, limit, result + 5)
  claim (result >= 5)
    == (@dark_minutes >= 5
      and @clears_skyline_for_a_step(object)
      and @shows_after(object, magnitude, limit, 5))

  var from = @look(object, 0), minutes = 0
  while minutes < @dark_minutes {
    invariant from == @look(object, minutes) and @is_up_for(object, minutes)
    invariant minutes == 0 or @clears_skyline_for_a_step(object)

    next = minutes + step_minutes
    to = @look(object, next)
    dimmed = @outlook(next).dimming.dim(object, magnitude, to.position.altitude)
    prove dimmed == @dimmed_after(object, magnitude, next)
    if not is_within(dimmed, limit) { return minutes }
    if not @track(object).stays_up(from, to) { return minutes }
    prove @is_up_during_step(object, minutes)
    (from, minutes) = (to, next)
  }

  @dark_minutes
}

// Whether the object stays above the skyline for the first step, however faint it is.
pub fn Forecast.clears_skyline_for_a_step(self, object: Direction) -> Bool {
  claim if result { @is_up_for(object, 5) } else { @is_hidden_within(object, 5) }

  @track(object).stays_up(@look(object, 0), @look(object, step_minutes))
}

pub fn Forecast.position_after(self, object: Direction, minutes: MinutesAhead) -> Position {
  claim result == @site.sky(@now + 1m * minutes).position_of(object)

  @outlook(minutes).sky.position_of(object)
}

// The object's dimmed magnitude now, if it's within the limit both now and after the first step.
pub fn Forecast.dimmed_if_within(
  self,
  object: Direction,
  magnitude: Magnitude,
  limit: Magnitude,
) -> Dimmed? {
  claim (result is not none)
    == (@shows_after(object, magnitude, limit, 0) and @shows_after(object, magnitude, limit, 5))
  claim if result is some(dimmed) {
    dimmed == @dimmed_after(object, magnitude, 0) and F64(dimmed) <= limit
  }

  dimmed = @dimmed_after(object, magnitude, 0)
  if not is_within(dimmed, limit) { return none }
  if not is_within(@dimmed_after(object, magnitude, step_minutes), limit) { return none }
  dimmed
}

fn Forecast.dimmed_after(
  self,
  object: Direction,
  magnitude: Magnitude,
  minutes: MinutesAhead,
) -> Dimmed? {
  claim if dimmed_at(@site, @now + 1m * minutes, object, magnitude) returns dimmed {
    result == dimmed
  }

  @outlook(minutes).dimming.dim(object, magnitude, @position_after(object, minutes).altitude)
}

fn Forecast.outlook(self, minutes: MinutesAhead) -> read Outlook {
  @outlooks[minutes / step_minutes]
}

fn Forecast.track(self, object: Direction) -> Track { Track { site: @site, object, start: @now } }

fn Forecast.look(self, object: Direction, minutes: MinutesAhead) -> Look {
  claim result == @track(object).look(ms_in(minutes))

  Look { ms: (1m * minutes).ms(), position: @position_after(object, minutes) }
}

// It's within the limit after that many minutes.
pub spec fn Forecast.shows_after(
  self,
  object: Direction,
  magnitude: Magnitude,
  limit: Magnitude,
  minutes: Int,
) -> Bool {
  opaque
  0 <= minutes <= 180
    and minutes % 5 == 0
    and @dimmed_after(object, magnitude, minutes) is some(dimmed)
    and F64(dimmed) <= limit
}

// It's behind the skyline at some moment of that many minutes.
pub spec fn Forecast.is_hidden_within(self, object: Direction, minutes: Int) -> Bool {
  opaque
  0 <= minutes <= 180 and @track(object).is_ever_hidden(0, ms_in(minutes))
}

// It's above the skyline for each whole step of that many minutes.
pub spec fn Forecast.is_up_for(self, object: Direction, minutes: Int) -> Bool {
  opaque
  minutes <= 180 and every from in 0..=minutes - 5 {
    if from % 5 == 0 { @is_up_during_step(object, from) }
  }
}

// `from` is the minute at which the step begins.
spec fn Forecast.is_up_during_step(self, object: Direction, from: Int) -> Bool {
  opaque
  0 <= from <= 180 and @track(object).is_up_throughout(ms_in(from), ms_in(from + 5))
}

// The prover has to look inside the spec functions above to see this, which is slow in a large
// proof.
pub proof fn copies_fare_alike(
  forecast: Forecast,
  a: (Direction, Magnitude),
  b: (Direction, Magnitude),
  limit: Magnitude,
) {
  require identical(a, b)
  claim every minutes: Int {
    forecast.is_up_for(a.0, minutes) == forecast.is_up_for(b.0, minutes)
  }

  claim every minutes: Int {
    forecast.is_hidden_within(a.0, minutes) == forecast.is_hidden_within(b.0, minutes)
  }

  claim every minutes: Int {
    forecast.shows_after(a.0, a.1, limit, minutes) == forecast.shows_after(b.0, b.1, limit, minutes)
  }
}
