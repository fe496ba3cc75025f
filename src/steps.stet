// The night ahead is judged in steps of 5 minutes, for up to three hours. Modules tell each other
// how far ahead in minutes. Only dawn.stet and track.stet look inside a step, in finer units.
//
// The code takes both numbers from here. Claims and spec functions spell out 5 and 180 on purpose,
// so that a slip here makes a claim false.

pub const step_minutes = 5
pub const max_minutes = 180

// A whole number of steps from now.
pub type MinutesAhead = Int where 0 <= it <= max_minutes and it % step_minutes == 0
