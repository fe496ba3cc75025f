// How long an object has before it goes behind the skyline.
import ./site { Rooftop, Site }
import ./sky { Direction, Sky }

// Something that hides an object for less than a step, such as a mast, may go unnoticed.
const step_minutes = 5
const max_minutes = 180

// The sky over a site after each step.
pub type Forecast { skies: List<Sky> }

pub fn Forecast.new(site: Site, now: Moment) -> Forecast {
  Forecast {
    skies: List.filled_by(
      max_minutes / step_minutes,
      i => site.sky(now + 1m * (step_minutes * (i + 1))),
    ),
  }
}

// Rounded down to a whole step, and at most three hours.
pub fn Forecast.minutes_left(self, object: Direction, skyline: [Rooftop]) -> Int {
  first_hidden = @skies.find_where(sky => not site.is_above(skyline, sky.position_of(object)))
  (first_hidden else @skies.size) * step_minutes
}
