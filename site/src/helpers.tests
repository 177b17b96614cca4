import time
import ./crew { Crew }
import ./day { Stamp, hour, minute }
import ./deadline { Limits }
import ./forecast { Forecast, forecast }
import ./job { Job }
import ./pace { Paces }
import ./roof { Part }
import ./section { SquareFeet }
import ./stage { Stage }
import ./tally { Tally }
import ./taps { Change }

// A time on a day in June.
pub fn at(hours: Int, minutes: Int, day: time.Day = 7) -> Stamp {
  Stamp { date: time.Date { year: 2027, month: 6, day }, second: hours * hour + minutes * minute }
}

// An untouched roof at 8:00, for a crew with the standard paces.
pub fn morning(areas: [SquareFeet], crew: Crew) -> Tally {
  var tally = Tally(areas, Paces {}, at(8, 0))
  tally.apply(:crew(crew))
  tally
}

// Taps each stage that a section has yet to reach, up to this one.
pub fn advance(edit tally: Tally, index: Size, stage: Stage, now: Stamp) {
  tally.run_until(now)
  while tally.sections[index].stage != stage {
    next = tally.sections[index].stage.next() else panic("the stage comes later")
    tally.apply(:section(index, :move_to(next)))
  }
}

// A job with no taps, on a roof of two sections of 200 square feet.
pub fn shed() -> Job {
  Job { title: "", parts: [Part { name: "Shed", width: 20, depth: 20, pitch: 0 }] }
}

// The forecast for a crew that quits at this time.
pub fn outlook(tally: Tally, hours: Int, minutes: Int) -> Forecast {
  forecast(tally, Limits { quitting: at(hours, minutes).second })
}

pub type Small = Int where 0 <= it <= 3
pub type Minutes = Int where 0 <= it <= 40

// Each step is a wait, a section, and either some rot or its next stage.
pub fn any_morning(steps: [(Minutes, Small, Small)]) -> Tally {
  var tally = morning([150, 400, 275, 90], 3), elapsed = 0
  for (minutes, index, kind) in steps {
    elapsed = min(elapsed + minutes, 8 * 60)
    tally.run_until(at(8, elapsed))
    next = tally.sections[index].stage.next() else continue
    change = if kind == 0 { Change.mark_rot(:plank) } else { Change.move_to(next) }
    tally.apply(:section(index, change))
  }

  tally
}
