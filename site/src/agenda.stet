// Today's part of the crew's plan, and what's left of it.
import time
import ./crew_plan { Break, CrewPlan, Departure }
import ./day { Second }

pub type Standing = owed | skipped

pub type Line = pause(Break, Standing) | departure(Departure)

pub data Agenda {
  // Every entry for today, in time order.
  lines: List<Line> = [],
  // The breaks that are still to be taken, the earliest first.
  owed: List<Break> = [],
  departures: List<Departure> = [],
}

pub fn agenda_on(today: time.Date, plan: CrewPlan) -> Agenda {
  breaks = plan.breaks.filter(it => (it.only_on else today) == today)
  departures = plan.departures.filter(it => it.date == today)
  lines = breaks.map(it => Line.pause(it, standing(it, today)))
    + departures.map(it => Line.departure(it))

  Agenda {
    lines: lines.sorted_by(line => line.second()),
    owed: breaks.filter(it => standing(it, today) == :owed).sorted_by(it => it.second),
    departures,
  }
}

fn standing(pause: Break, today: time.Date) -> Standing {
  if pause.skipped_on == today { :skipped } else { :owed }
}

pub fn Line.second(self) -> Second {
  match self {
    :pause(pause, _) => pause.second
    :departure(departure) => departure.second
  }
}

pub fn Line.id(self) -> Size {
  match self {
    :pause(pause, _) => pause.id
    :departure(departure) => departure.id
  }
}
