// Today's part of the crew's plan, and what's left of it.
import time
import ./crew { Crew }
import ./crew_plan { Break, CrewPlan, Departure }
import ./day { Second, Stamp, minute }
import ./diary_rules { crew_on, stays_down }
import ./job { Entry }

// Break takes a break that's at most this far off.
const leeway = 15 * minute

pub type Standing = owed | skipped | taken

pub type Line = pause(Break, Standing) | departure(Departure)

pub data Agenda {
  // Every break and departure for today, in time order.
  lines: List<Line> = [],
  // The breaks that are still to be taken, the earliest first.
  owed: List<Break> = [],
  departures: List<Departure> = [],
  // When the crew is due back, during a break that it has taken.
  back_at: Int? = none,
}

pub fn agenda_at(now: Stamp, plan: CrewPlan, diary: [Entry]) -> Agenda {
  // No break is forgotten, or counted twice, and they come in time order.
  claim is_permutation(result.owed, plan.breaks.filter(it => is_owed(it, diary, now.date)))
  claim every i in 1..result.owed.size { result.owed[i - 1].second <= result.owed[i].second }
  claim result.departures == plan.departures.filter(it => it.date == now.date)

  // The crew is on break only while nobody is counted, and within a length of the tap that took it.
  claim if result.back_at is some(end) {
    crew_on(diary, now.date) == 0 and now.second < end and any entry in diary {
      entry.at.date == now.date and any pause in plan.breaks {
        entry.took == pause.id and end == entry.at.second + 60 * pause.minutes
      }
    }
  }

  today = now.date
  breaks = plan.breaks.filter(it => (it.only_on else today) == today)
  departures = plan.departures.filter(it => it.date == today)
  lines = breaks.map(it => Line.pause(it, standing_of(it, diary, today)))
    + departures.map(it => Line.departure(it))

  Agenda {
    lines: lines.sorted_by(line => line.second()),
    owed: breaks.filter(it => standing_of(it, diary, today) == :owed).sorted_by(it => it.second),
    departures,
    back_at: end_of_break(breaks, diary, now),
  }
}

spec fn is_owed(pause: Break, diary: [Entry], today: time.Date) -> Bool {
  (pause.only_on is none or pause.only_on == today)
    and pause.skipped_on != today
    and pause.taken_on != today
    and every entry in diary { entry.at.date != today or entry.took != pause.id }
}

fn standing_of(pause: Break, diary: [Entry], today: time.Date) -> Standing {
  is_taken = pause.taken_on == today or diary.any(it => it.took == pause.id and it.at.date == today)
  if is_taken { :taken } else if pause.skipped_on == today { :skipped } else { :owed }
}

// A break lasts its length from the tap, or until anyone is counted in.
fn end_of_break(breaks: [Break], diary: [Entry], now: Stamp) -> Int? {
  last_count = try diary.find_last_where(entry => entry.tap is :crew(_))
  stop = diary[last_count]
  if stop.tap != :crew(0) or stop.at.date != now.date { return none }
  proof stays_down(diary, last_count, now.date)
  pause = try breaks.first_where(it => stop.took == it.id)
  end = stop.at.second + pause.minutes * minute
  if now.second < end { end } else { none }
}

// The break that a tap on Break would take.
pub fn Agenda.break_to_take(self, now: Second) -> Size? {
  earliest = try @owed.first()
  if earliest.second <= now + leeway { earliest.id } else { none }
}

// The lines whose time has come, and that are waiting for a tap.
pub fn Agenda.reminders(self, now: Second, crew: Crew) -> List<Line> {
  @lines.filter(line => {
    crew > 0 and line.second() <= now and match line {
      :pause(_, standing) => standing == :owed
      :departure(departure) => crew > departure.staying
    }
  })
}

pub fn Line.second(self) -> Second {
  match self {
    :pause(pause, _) => pause.second
    :departure(departure) => departure.second
  }
}

pub fn Line.id(self) -> Size {
  match self {
    :pause(pause, _) => pause.id
    :departure(departure) => departure.id
  }
}
