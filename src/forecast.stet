// How long an object has before it goes behind the skyline.
import ./site { clears, Rooftop, Site }
import ./sky { Direction, Sky }

// Something that hides an object for less than a step, such as a mast, may go unnoticed.
const step_minutes = 5
const max_minutes = 180

// The sky over a site after each step.
pub type Forecast { skies: List<Sky> }

pub fn Forecast.new(site: Site, now: Moment) -> Forecast {
  claim result.is_for(site, now)

  Forecast {
    skies: List.filled_by(
      max_minutes / step_minutes,
      i => site.sky(now + 1m * (step_minutes * (i + 1))),
    ),
  }
}

// Rounded down to a whole step, and at most three hours.
pub fn Forecast.minutes_left(self, object: Direction, skyline: [Rooftop]) -> Int {
  claim every place: Site {
    every now: Moment {
      if @is_for(place, now) and place.skyline == skyline {
        result == time_left(place, object, now)
      }
    }
  }

  first_hidden = @skies.find_where(sky => not site.is_above(skyline, sky.position_of(object)))
  (first_hidden else @skies.size) * step_minutes
}

// Whether `minutes_left` is more than 0, which only takes one look.
pub fn Forecast.has_time_left(self, object: Direction, skyline: [Rooftop]) -> Bool {
  claim every place: Site {
    every now: Moment {
      if @is_for(place, now) and place.skyline == skyline {
        result == (time_left(place, object, now) >= 5)
      }
    }
  }

  site.is_above(skyline, @skies[0].position_of(object))
}

pub spec fn Forecast.is_for(self, site: Site, now: Moment) -> Bool {
  @skies.size == 36 and every look in 0..36 { identical(@skies[look], sky_at(look, site, now)) }
}

// She looks every 5 minutes for three hours. This is when she last sees the object, before the
// first look that finds it behind the skyline.
pub spec fn time_left(site: Site, object: Direction, now: Moment) -> Int {
  claim 0 <= result <= 180 and result % 5 == 0
  claim every look in 0..result / 5 { is_up_at(look, site, object, now) }
  claim result == 180 or not is_up_at(result / 5, site, object, now)

  for look in 0..36 {
    if not is_up_at(look, site, object, now) { return 5 * look }
  }

  180
}

type Look = Int where 0 <= it < 36

spec fn is_up_at(look: Look, site: Site, object: Direction, now: Moment) -> Bool {
  clears(site.skyline, sky_at(look, site, now).position_of(object))
}

spec fn sky_at(look: Look, site: Site, now: Moment) -> Sky { site.sky(now + 1m * (5 * (look + 1))) }
