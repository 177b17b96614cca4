// What the plan means for the work, as the claims see it: a second at a time. None of this is
// built, and it calls none of the code that it checks.
import ./agenda { Agenda }
import ./crew_plan { Departure }
import ./shift { Pause, Shift }
import ./tally { Tally }

// The shift starts from the count on the roof, or with the rest of a break and the crew that took
// it. Each owed break is counted in full, from its time, from now or from the end of the one before
// it, whichever is last.
pub spec fn is_planned(shift: Shift, tally: Tally, agenda: Agenda) -> Bool {
  first = if agenda.back_at is none { 0 } else { 1 }
  shift.now == tally.now.second
    and shift.departures == agenda.departures
    and shift.pauses.size == first + agenda.owed.size
    and (if agenda.back_at is some(end) {
      shift.crew == tally.resting and shift.pauses[0] == Pause { start: shift.now, end }
    } else {
      shift.crew == tally.crew
    })
    and every i in first..shift.pauses.size {
      (pause, owed) = (shift.pauses[i], agenda.owed[i - first])
      pause.start == max(owed.second, if i == 0 { shift.now } else { shift.pauses[i - 1].end })
        and pause.end == pause.start + 60 * owed.minutes
    }
}

// From a departure on, no more than stay are counted, and nobody arrives.
pub spec fn staying_at(crew: Int, departures: [Departure], second: Int) -> Int {
  claim min(crew, 1) <= result <= crew
  claim every departure in departures { departure.second > second or result <= departure.staying }
  claim result == crew
    or any departure in departures { departure.second <= second and result == departure.staying }

  last = departures.last() else return crew
  others = staying_at(crew, departures[..departures.size - 1], second)
  if last.second <= second and last.staying < others { last.staying } else { others }
}

// Nobody works in a break.
pub spec fn working_at(shift: Shift, second: Int) -> Int {
  is_break = any pause in shift.pauses { pause.start <= second and second < pause.end }
  if is_break { 0 } else { staying_at(shift.crew, shift.departures, second) }
}

// The worker-seconds between now and then.
pub spec fn done_by(shift: Shift, end: Int) -> Int {
  // No plan gets more done than the whole crew would.
  claim 0 <= result <= max(0, end - shift.now) * shift.crew

  if end <= shift.now { 0 } else { done_by(shift, end - 1) + working_at(shift, end - 1) }
}

// While nobody stops, starts or leaves, every second gets the same work.
pub proof fn steady_work(shift: Shift, from: Int, until: Int) {
  require shift.now <= from <= until
  require every pause in shift.pauses {
    not (from < pause.start < until) and not (from < pause.end < until)
  }

  require every departure in shift.departures { not (from < departure.second < until) }
  claim done_by(shift, until) == done_by(shift, from) + working_at(shift, from) * (until - from)

  if from < until { steady_work(shift, from, until - 1) }
}

// Of the tally, only the time and the crew bear on the shift.
pub proof fn same_shift(a: Shift, b: Shift, before: Tally, after: Tally, agenda: Agenda) {
  require is_planned(a, before, agenda) and is_planned(b, after, agenda)
  require (after.now, after.crew, after.resting) == (before.now, before.crew, before.resting)
  claim identical(a, b)

  prove every i in 0..a.pauses.size { a.pauses[i] == b.pauses[i] }
}

pub proof fn more_time_does_no_less(shift: Shift, earlier: Int, later: Int) {
  require earlier <= later
  decreases later - earlier
  claim done_by(shift, earlier) <= done_by(shift, later)

  if earlier < later { more_time_does_no_less(shift, earlier, later - 1) }
}

// With no plan, the work is simply the count times the time.
pub proof fn whole_crew_works(shift: Shift, end: Int) {
  require shift.pauses.is_empty() and shift.departures.is_empty()
  claim done_by(shift, end) == max(0, end - shift.now) * shift.crew
}
