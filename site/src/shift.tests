import ./agenda { agenda_at }
import ./crew_plan { Addition, CrewPlan }
import ./helpers { at, morning }

type Offset = Int where -120 <= it <= 240

// It's 8:00, and each addition's time is in minutes from then.
fn shift_with(crew: Crew, additions: [(Offset, Addition)]) -> Shift {
  today = at(8, 0).date
  var plan = CrewPlan {}
  for (minutes, addition) in additions { plan.add(today, at(8, minutes).second, addition) }
  planned_shift(morning([100], crew), agenda_at(at(8, 0), plan, []))
}

fn minutes_for(shift: Shift, worker_minutes: Int) -> Int? {
  (try shift.finish(worker_minutes * minute) - shift.now) / minute
}

test "work that ends as a break begins isn't put off until after it" {
  shift = shift_with(3, [(60, :pause(45, false))])
  expect [0, 180, 183].map(work => minutes_for(shift, work)) == [some(0), some(60), some(106)]
}

test "breaks that are late, or that overlap, are each counted in full" {
  shift = shift_with(1, [(20, :pause(5, false)), (-90, :pause(15, false)), (-90, :pause(10, true))])
  expect shift.pauses.map(it => ((it.start - shift.now) / minute, (it.end - shift.now) / minute))
    == [(0, 15), (15, 25), (25, 30)]
}

test "a later departure brings nobody back" {
  shift = shift_with(3, [(10, :departure(1)), (20, :departure(2)), (0, :departure(30))])
  expect minutes_for(shift, 60) == 40
}

test "with nobody on the roof, no work is ever done" {
  shift = shift_with(0, [(10, :departure(2))])
  expect shift.finish(1) is none and shift.work_by(at(17, 0).second) == 0
}

type Additions = List<(Offset, Addition)> where it.size <= 6
type Workers = Int where 1 <= it <= 30

// A crew that looks at the plan each minute, and starts a break if one is due and it's not on one.
fn hands_each_minute(crew: Int, additions: [(Offset, Addition)], count: Int) -> List<Int> {
  var here = crew, rest = 0, hands = List<Int>()
  for now in 0..count {
    for (time, addition) in additions {
      if max(time, 0) != now { continue }
      match addition {
        :pause(minutes, _) => rest += minutes
        :departure(stay) => here = min(here, stay)
      }
    }

    hands.push(if rest > 0 { 0 } else { here })
    if rest > 0 { rest -= 1 }
  }

  hands
}

test "the shift matches a crew that's followed minute by minute" (
  crew: Workers,
  additions: Additions,
) {
  shift = shift_with(crew, additions)
  var done = 0
  for passed, hands in hands_each_minute(crew, additions, 1400) {
    start = shift.now + passed * minute
    expect shift.work_by(start) == done
    if hands > 0 {
      expect shift.finish(done + 1) == start + 1
      expect shift.finish(done + hands * minute) == start + minute
    }

    done += hands * minute
  }
}
