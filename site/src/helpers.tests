import time
import ./day { Stamp, hour, minute }

// A time on a day in June.
pub fn at(hours: Int, minutes: Int, day: time.Day = 7) -> Stamp {
  Stamp { date: time.Date { year: 2027, month: 6, day }, second: hours * hour + minutes * minute }
}
