// Today's part of the crew's plan, and what's left of it.
import time
import ./crew_plan { Break, CrewPlan, Departure }
import ./day { Second, Stamp, minute }
import ./job { Entry }
import ./tally { Crew }

// Break takes a break that's at most this far off.
const leeway = 15 * minute

pub type Standing = owed | skipped | taken

pub type Line = pause(Break, Standing) | departure(Departure)

pub data Agenda {
  // Every entry for today, in time order.
  lines: List<Line> = [],
  // The breaks that are still to be taken, the earliest first.
  owed: List<Break> = [],
  departures: List<Departure> = [],
  // When the crew is due back, during a break that it has taken.
  back_at: Int? = none,
}

pub fn agenda_at(now: Stamp, plan: CrewPlan, diary: [Entry]) -> Agenda {
  today = now.date
  breaks = plan.breaks.filter(it => (it.only_on else today) == today)
  departures = plan.departures.filter(it => it.date == today)
  lines = breaks.map(it => Line.pause(it, standing_of(it, diary, today)))
    + departures.map(it => Line.departure(it))

  Agenda {
    lines: lines.sorted_by(line => line.second()),
    owed: breaks.filter(it => standing_of(it, diary, today) == :owed).sorted_by(it => it.second),
    departures,
    back_at: end_of_break(breaks, diary, now),
  }
}

fn standing_of(pause: Break, diary: [Entry], today: time.Date) -> Standing {
  is_taken = pause.taken_on == today or diary.any(it => it.took == pause.id and it.at.date == today)
  if is_taken { :taken } else if pause.skipped_on == today { :skipped } else { :owed }
}

// A break lasts its length from the tap, or until anyone is counted in.
fn end_of_break(breaks: [Break], diary: [Entry], now: Stamp) -> Int? {
  stop = try diary.last_where(entry => entry.tap is :crew(_))
  if stop.tap != :crew(0) or stop.at.date != now.date { return none }
  pause = try breaks.first_where(it => stop.took == it.id)
  end = stop.at.second + pause.minutes * minute
  if now.second < end { end } else { none }
}

// The break that a tap on Break would take.
pub fn Agenda.break_to_take(self, now: Second) -> Size? {
  earliest = try @owed.first()
  if earliest.second <= now + leeway { earliest.id } else { none }
}

// The entries whose time has come, and that are waiting for a tap.
pub fn Agenda.reminders(self, now: Second, crew: Crew) -> List<Line> {
  @lines.filter(line => {
    crew > 0 and line.second() <= now and match line {
      :pause(_, standing) => standing == :owed
      :departure(departure) => crew > departure.staying
    }
  })
}

pub fn Line.second(self) -> Second {
  match self {
    :pause(pause, _) => pause.second
    :departure(departure) => departure.second
  }
}

pub fn Line.id(self) -> Size {
  match self {
    :pause(pause, _) => pause.id
    :departure(departure) => departure.id
  }
}
