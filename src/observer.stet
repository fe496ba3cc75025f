// What's kept about each member.
import json { Json }
import ./catalog { Magnitude }
import ./dimming { Dimmed }
import ./names { Id }
import ./sky { Degrees }

// The width of the circle of sky that her finder or binoculars show.
pub type FieldOfView = Degrees where 0 < it <= 180

// How long she needs to get to a target and look at it.
pub type MinutesNeeded = Int
  where 5 <= it <= 60 and it % 5 == 0, "must be a multiple of 5 from 5 to 60"

// Where she's observing, and with what. `limiting_magnitude` is the faintest that she can see.
pub data Setup {
  site: Id,
  field_of_view: FieldOfView,
  limiting_magnitude: Magnitude,
  minutes_needed: MinutesNeeded = 5,
}

pub Setup is Json

pub type Outcome = found | too_faint | clouded_over
pub Outcome is Json

// One report in her log. It outlasts the object and the site that it names.
pub data Entry {
  object: Id,
  outcome: Outcome,
  site: Id,
  at: Moment,
  // The object's, there and then. It's none if that wasn't up, or in an older release's report.
  dimmed_magnitude: Dimmed? = none,
}
