// Works out the earliest honest delivery time for every product at every branch of a pharmacy
// chain.

pub module

import ./core/hours
import ./core/minutes

pub type Minute = minutes.Minute
pub type Opening = hours.Opening
pub type Hours = hours.Hours

// Rounds up to a whole minute. Returns none for a moment before 1970 or after the year 6053.
pub fn minute_of(moment: Moment) -> Minute? { minutes.minute_of(moment) }

pub fn moment_of(minute: Minute) -> Moment { minutes.moment_of(minute) }
