// How long an object has before it goes behind the skyline.
import ./site { Site }
import ./sky { Direction, Sky }
import ./track { Look, Track }

const step_minutes = 5
const step_ms = step_minutes * 60_000
const max_minutes = 180

// The sky over a site now, and after each step.
pub type Forecast { pub readonly site: Site, pub readonly now: Moment, skies: List<Sky> }
  claim @skies.size == 37
  claim every step, sky in @skies { identical(sky, @site.sky(@now + 1ms * (300_000 * step))) }

pub fn Forecast.new(site: Site, now: Moment) -> Forecast {
  claim identical(result.site, site) and result.now == now

  steps = max_minutes / step_minutes
  skies = List.filled_by(steps + 1, step => site.sky(now + 1ms * (step_ms * step)))
  Forecast { site, now, skies }
}

// Rounded down to a whole step, and at most three hours.
pub fn Forecast.minutes_left(self, object: Direction) -> Int {
  claim 0 <= result <= 180 and result % 5 == 0
  claim @is_up_for(object, result)
  claim result == 180 or @is_lost_within(object, result + 5)
  claim (result >= 5) == @has_time_left(object)

  var from = @look(object, 0)
  for step in 0..@skies.size - 1 {
    invariant from == @look(object, step) and @is_up_for(object, 5 * step)
    invariant step == 0 or @has_time_left(object)

    to = @look(object, step + 1)
    if not @track(object).stays_up(from, to) { return step * step_minutes }
    prove @is_up_during(object, step)
    from = to
  }

  (@skies.size - 1) * step_minutes
}

// Whether `minutes_left` is more than 0, which only takes one step.
pub fn Forecast.has_time_left(self, object: Direction) -> Bool {
  claim if result { @is_up_for(object, 5) } else { @track(object).is_ever_hidden(0, 300_000) }

  @track(object).stays_up(@look(object, 0), @look(object, 1))
}

fn Forecast.track(self, object: Direction) -> Track { Track { site: @site, object, start: @now } }

fn Forecast.look(self, object: Direction, step: Size) -> Look {
  claim result == @track(object).look(300_000 * step)

  Look { ms: step_ms * step, position: @skies[step].position_of(object) }
}

pub spec fn Forecast.is_lost_within(self, object: Direction, minutes: Int) -> Bool {
  opaque
  0 <= minutes <= 180 and @track(object).is_ever_hidden(0, 60_000 * minutes)
}

pub spec fn Forecast.is_up_for(self, object: Direction, minutes: Int) -> Bool {
  opaque
  minutes <= 180 and every step in 0..minutes / 5 { @is_up_during(object, step) }
}

type Step = Int where 0 <= it < 36

spec fn Forecast.is_up_during(self, object: Direction, step: Step) -> Bool {
  opaque
  @track(object).is_up_throughout(300_000 * step, 300_000 * (step + 1))
}
