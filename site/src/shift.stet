// Who will be at work from now on, and so how long any work will take. Times are seconds of the
// day, and may run past midnight.
import ./agenda { Agenda }
import ./crew { Crew }
import ./crew_plan { Departure }
import ./day { Second, minute }
import ./shift_rules { done_by, is_planned, staying_at, steady_work, working_at }
import ./tally { Tally }

pub data Pause { start: Int, end: Int }

pub data Shift {
  now: Second,
  crew: Crew,
  pauses: List<Pause> = [],
  departures: List<Departure> = [],
}

pub fn planned_shift(tally: Tally, agenda: Agenda) -> Shift {
  claim is_planned(result, tally, agenda)

  var pauses = List<Pause>(), free_at: Int = tally.now.second
  if agenda.back_at is some(end) {
    pauses.push(Pause { start: tally.now.second, end })
    free_at = end
  }

  for owed in agenda.owed {
    start = max(owed.second, free_at)
    free_at = start + owed.minutes * minute
    pauses.push(Pause { start, end: free_at })
  }

  crew = if agenda.back_at is none { tally.crew } else { tally.resting }
  Shift { now: tally.now.second, crew, pauses, departures: agenda.departures }
}

// How many of a crew are still there at some time.
pub fn staying(crew: Crew, departures: [Departure], second: Int) -> Crew {
  claim result == staying_at(crew, departures, second)

  var left = crew
  for departure in departures {
    if departure.second <= second { left = min(left, departure.staying) }
  }

  left
}

fn Shift.hands_at(self, second: Int) -> Crew {
  claim result == working_at(self, second)

  if @pauses.any(pause => pause.start <= second < pause.end) { return 0 }
  staying(@crew, @departures, second)
}

// The next time that anyone stops, starts again or leaves.
fn Shift.next_change(self, after: Int) -> Int? {
  claim if result is some(next) { next > after }
  claim every pause in @pauses {
    (pause.start <= after or (result is some(next) and next <= pause.start))
      and (pause.end <= after or (result is some(next) and next <= pause.end))
  }

  claim every departure in @departures {
    departure.second <= after or (result is some(next) and next <= departure.second)
  }

  var next: Int? = none
  for pause in @pauses {
    for edge in [pause.start, pause.end] {
      if edge > after { next = min(edge, next else edge) }
    }
  }

  for departure in @departures {
    if departure.second > after { next = min(departure.second, next else departure.second) }
  }

  next
}

// The worker-seconds between now and then.
pub fn Shift.work_by(self, end: Int) -> Int {
  claim result == done_by(self, end)

  var at: Int = @now, work = 0
  while at < end {
    // Each turn goes from one change to the next, and adds what the claim would a second at a time.
    invariant @now <= at <= max(end, @now) and work == done_by(self, at)

    until = min(end, @next_change(at) else end)
    proof steady_work(self, at, until)
    work += @hands_at(at) * (until - at)
    at = until
  }

  work
}

// When the crew would be through this much work.
pub fn Shift.finish(self, work: Int) -> Int? {
  claim (result is none) == (@crew == 0)

  // It's the first second by which that much can be done.
  claim if result is some(end) {
    end >= @now and done_by(self, end) >= work and (end == @now or done_by(self, end - 1) < work)
  }

  if @crew == 0 { return none }
  if work <= 0 { return @now }
  var at: Int = @now, left = work
  while @next_change(at) is some(until) {
    invariant at >= @now and left > 0 and left == work - done_by(self, at)

    proof steady_work(self, at, until)
    possible = @hands_at(at) * (until - at)
    if possible >= left { break }
    left -= possible
    at = until
  }

  end = at + left.ceil_div(@hands_at(at))
  proof steady_work(self, at, end)
  end
}
