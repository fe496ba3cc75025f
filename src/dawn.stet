// How long the sky stays dark. As in steps.stet, the claims spell out their numbers on purpose.
import ./site { Site }
import ./sky { Degrees }
import ./steps { max_minutes, MinutesAhead, step_minutes }

// The Sun's altitude at the edge of civil twilight. Below it, the bright stars are out.
const twilight: Degrees = -6

// Rounded down to a whole step, and at most three hours.
pub fn minutes_of_dark(site: Site, now: Moment) -> Int {
  claim 0 <= result <= 180 and result % 5 == 0
  claim is_dark_for(site, now, result)
  claim if site.sky(now).sun().altitude > -6 { result == 0 }
  claim result == 180 or is_light_within(site, now, result + 5)

  for minutes in 0..max_minutes by step_minutes {
    if not stays_dark_for_a_step(site, now, minutes) { return minutes }
  }

  max_minutes
}

// In the polar night, the Sun may rise past the line and sink again within one step. It then peaks
// less than 0.002° above the step's ends, so one of those is on the line. That much is only tested.
fn stays_dark_for_a_step(site: Site, now: Moment, from: MinutesAhead) -> Bool {
  require from < max_minutes
  claim if result {
    is_dark_during_step(site, now, from)
  } else {
    is_light_within(site, now, from + 5)
  }

  (first, last) = (60 * from, 60 * (from + step_minutes))
  highest = max(sun_after(site, now, first), sun_after(site, now, last))
  if highest != twilight { return highest < twilight }
  every second in first..=last { sun_after(site, now, second) <= twilight }
}

fn sun_after(site: Site, now: Moment, seconds: Size) -> Degrees {
  site.sky(now + 1s * seconds).sun().altitude
}

pub spec fn is_dark_for(site: Site, now: Moment, minutes: Int) -> Bool {
  opaque
  minutes <= 180 and every from in 0..=minutes - 5 {
    if from % 5 == 0 { is_dark_during_step(site, now, from) }
  }
}

// `from` is the minute at which the step begins.
spec fn is_dark_during_step(site: Site, now: Moment, from: Int) -> Bool {
  opaque
  (first, last) = (60 * from, 60 * (from + 5))
  0 <= from <= 180
    and ((sun_after(site, now, first) < -6 and sun_after(site, now, last) < -6)
      or every second in first..=last { sun_after(site, now, second) <= -6 })
}

pub spec fn is_light_within(site: Site, now: Moment, minutes: Int) -> Bool {
  opaque
  minutes <= 180 and any second in 0..=60 * minutes { sun_after(site, now, second) > -6 }
}
