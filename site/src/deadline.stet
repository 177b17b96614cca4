// When the roof has to be watertight.
import json { Json }
import time
import ./day { Second, Stamp }

pub const max_margin_minutes = 240
pub type MarginMinutes = Int where 0 <= it <= max_margin_minutes

// Quitting time holds from day to day, but rain is expected on one date.
pub data Limits {
  quitting: Second? = none,
  rain: Stamp? = none,
  margin_minutes: MarginMinutes = 30,
}

Limits is Json

pub table Cause | label: Str {
  rain          | "the rain"
  quitting      | "quitting time"
}

pub data Deadline { cause: Cause, second: Second }

pub fn Limits.rain_on(self, date: time.Date) -> Second? {
  rain = try @rain
  if rain.date == date { rain.second } else { none }
}

// Whichever comes first.
pub fn Limits.deadline_on(self, date: time.Date) -> Deadline? {
  claim if @quitting is some(quitting) { result is some(first) and first.second <= quitting }
  claim if @rain is some(rain) and rain.date == date {
    result is some(first) and first.second <= rain.second
  }

  claim match result {
    some(first) if first.cause == :rain => @rain == Stamp { date, second: first.second }
    some(first) => @quitting == first.second
    none => true
  }

  if @rain_on(date) is some(rain) and rain <= (@quitting else rain) {
    return Deadline { cause: :rain, second: rain }
  }

  Deadline { cause: :quitting, second: try @quitting }
}
