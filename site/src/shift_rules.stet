// What the plan means for the work, as the claims see it: a second at a time. None of this is built,
// and it calls none of the code that it checks.
import ./agenda { Agenda }
import ./crew_plan { Departure }
import ./shift { Pause, Shift }
import ./tally { Tally }

// The shift starts from the count on the roof, or with the rest of a break and the crew that took it.
// Each owed break is counted in full, from its time, from now or from the end of the one before it,
// whichever is last.
pub spec fn is_planned(shift: Shift, tally: Tally, agenda: Agenda) -> Bool {
  first = if agenda.back_at is none { 0 } else { 1 }
  shift.now == tally.now.second
    and shift.departures == agenda.departures
    and shift.pauses.size == first + agenda.owed.size
    and (if agenda.back_at is some(end) {
      shift.crew == tally.resting and shift.pauses[0] == Pause { start: shift.now, end }
    } else {
      shift.crew == tally.crew
    })
    and every i in first..shift.pauses.size {
      (pause, owed) = (shift.pauses[i], agenda.owed[i - first])
      pause.start == max(owed.second, if i == 0 { shift.now } else { shift.pauses[i - 1].end })
        and pause.end == pause.start + 60 * owed.minutes
    }
}

// From a departure on, no more than stay are counted, and nobody arrives.
pub spec fn staying_at(crew: Int, departures: [Departure], second: Int) -> Int {
  claim result <= crew
  claim every departure in departures { departure.second > second or result <= departure.staying }
  claim result == crew
    or any departure in departures { departure.second <= second and result == departure.staying }

  last = departures.last() else return crew
  others = staying_at(crew, departures[..departures.size - 1], second)
  if last.second <= second and last.staying < others { last.staying } else { others }
}

// Nobody works in a break.
pub spec fn working_at(shift: Shift, second: Int) -> Int {
  is_break = any pause in shift.pauses { pause.start <= second and second < pause.end }
  if is_break { 0 } else { staying_at(shift.crew, shift.departures, second) }
}

// The worker-seconds between now and then.
pub spec fn done_by(shift: Shift, end: Int) -> Int {
  if end <= shift.now { 0 } else { done_by(shift, end - 1) + working_at(shift, end - 1) }
}
