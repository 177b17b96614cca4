// The breaks and departures that the foreman has entered ahead.
import json { Json }
import time
import ./crew { max_crew }
import ./day { Second }

pub type BreakMinutes = Int where 5 <= it <= 180
pub type Staying = Int where 1 <= it <= max_crew

pub data Break {
  id: Size,
  // This is none for a break that's taken every day.
  only_on: time.Date?,
  second: Second,
  minutes: BreakMinutes,
  skipped_on: time.Date? = none,
  // This is set only for a new job. Until then the diary says so, where Undo can take it back.
  taken_on: time.Date? = none,
}

pub data Departure { id: Size, date: time.Date, second: Second, staying: Staying }

// An id is never used again, so that what's said of one line can't land on a later one.
pub data CrewPlan { breaks: List<Break> = [], departures: List<Departure> = [], next_id: Size = 0 }

Break is Json
Departure is Json
CrewPlan is Json

pub type Addition = pause(minutes: BreakMinutes, is_daily: Bool) | departure(staying: Staying)

// The plan goes on from job to job, so this also drops the lines of days gone by.
pub fn CrewPlan.add(edit self, today: time.Date, second: Second, addition: Addition) {
  @breaks.retain(it => (it.only_on else today) >= today)
  @departures.retain(it => it.date >= today)
  id = @next_id
  @next_id += 1
  match addition {
    :pause(minutes, is_daily) =>
      @breaks.push(Break { id, only_on: if is_daily { none } else { today }, second, minutes })
    :departure(staying) => @departures.push(Departure { id, date: today, second, staying })
  }
}

pub fn CrewPlan.remove(edit self, id: Size) {
  @breaks.retain(it => it.id != id)
  @departures.retain(it => it.id != id)
}

pub fn CrewPlan.skip(edit self, id: Size, today: time.Date) {
  for edit pause in @breaks {
    if pause.id == id { pause.skipped_on = today }
  }
}
