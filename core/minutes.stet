// Times are whole minutes since the start of 1970 in UTC, so that branches in different time zones
// share one clock, and eight times fit in a vector.

// This is in the year 6053. The one i32 above it is left for `no_time`.
pub const last_minute = 0x7fff_fffe

pub type Minute = i32 where 0 <= it <= last_minute

// Rounds up, so that an order placed at 13:00:01 misses a deadline of 13:00. Returns none for a
// moment that's outside Minute's range.
pub fn minute_of(moment: Moment) -> Minute? {
  Minute.of((moment - Moment.epoch()).micros().ceil_div(60_000_000))
}

pub fn moment_of(minute: Minute) -> Moment { Moment.from_seconds(Int(minute) * 60) }

// Later than every Minute, so that it loses each comparison of arrivals.
pub const no_time: i32 = last_minute + 1
