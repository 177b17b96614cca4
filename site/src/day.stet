// Times as the foreman's watch shows them. A crew works within one day, so the rules need no zones.
import json { Json }
import time

pub const minute = 60
pub const hour = 60 * minute

// A time of day, counted from midnight.
pub type Second = Int where 0 <= it < 24 * hour

pub fn second_of(clock: time.TimeOfDay) -> Second { clock.ms_since_midnight() / 1000 }

pub fn time_of_day(second: Second) -> time.TimeOfDay {
  time.TimeOfDay.from_ms_since_midnight(second * 1000)
}

pub data Stamp { date: time.Date, second: Second }
Stamp is Json
