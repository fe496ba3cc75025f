// How long the sky stays dark.
import ./forecast { max_minutes, Step, step_minutes }
import ./site { Site }
import ./sky { Degrees }

// The Sun's altitude at the edge of civil twilight. Below it, the bright stars are out.
const twilight: Degrees = -6

// Rounded down to a multiple of 5, and at most three hours.
pub fn minutes_of_dark(site: Site, now: Moment) -> Int {
  claim 0 <= result <= 180 and result % 5 == 0
  claim is_dark_for(site, now, result)
  claim if site.sky(now).sun().altitude > -6 { result == 0 }
  claim result == 180 or is_light_within(site, now, result + 5)

  for step in 0..max_minutes / step_minutes {
    if not stays_dark(site, now, step) { return step * step_minutes }
  }

  max_minutes
}

// In the polar night, the Sun may rise past the line and sink again within one step. It then peaks
// less than 0.002° above the step's ends, so one of those is on the line. That much is only tested.
fn stays_dark(site: Site, now: Moment, step: Step) -> Bool {
  claim if result {
    is_dark_during(site, now, step)
  } else {
    is_light_within(site, now, 5 * step + 5)
  }

  (first, last) = (60 * step_minutes * step, 60 * step_minutes * (step + 1))
  highest = max(sun_after(site, now, first), sun_after(site, now, last))
  if highest != twilight { return highest < twilight }
  every second in first..=last { sun_after(site, now, second) <= twilight }
}

fn sun_after(site: Site, now: Moment, seconds: Size) -> Degrees {
  site.sky(now + 1s * seconds).sun().altitude
}

pub spec fn is_dark_for(site: Site, now: Moment, minutes: Int) -> Bool {
  opaque
  minutes <= 180 and every step in 0..minutes / 5 { is_dark_during(site, now, step) }
}

spec fn is_dark_during(site: Site, now: Moment, step: Step) -> Bool {
  opaque
  (sun_after(site, now, 300 * step) < -6 and sun_after(site, now, 300 * (step + 1)) < -6)
    or every second in 300 * step..=300 * (step + 1) { sun_after(site, now, second) <= -6 }
}

pub spec fn is_light_within(site: Site, now: Moment, minutes: Int) -> Bool {
  opaque
  minutes <= 180 and any second in 0..=60 * minutes { sun_after(site, now, second) > -6 }
}
