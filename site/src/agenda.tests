// A foreman who keeps the day's breaks in his head, where the page works them out from the diary.
import ./crew_plan { BreakMinutes }
import ./helpers { at, shed }
import ./job { Job }

type Few = Int where 0 <= it <= 3
type Wait = Int where 0 <= it <= 30
type Offset = Int where -40 <= it <= 40

type Action =
  | add(Offset, BreakMinutes)
  | skip(Few)
  | remove(Few)
  | tap_break
  | count_in(Few)
  | new_job

// That many waits stay within a day.
type Day = List<(Wait, Action)> where it.size <= 25

// The times are in minutes from 8:00.
data Promised { id: Size, time: Int, minutes: Int }

data Memory {
  crew: Int = 3,
  owed: List<Promised> = [],
  added: Size = 0,
  under_way: Promised? = none,
}

fn Memory.note(edit self, action: Action, now: Int) {
  match action {
    :add(offset, minutes) => {
      @owed.push(Promised { id: @added, time: now + offset, minutes })
      @owed.sort_by(it => it.time)
      @added += 1
    }
    :skip(id) => @owed.retain(it => it.id != id)
    :remove(id) => {
      @owed.retain(it => it.id != id)
      if @under_way?.id == id { @under_way = none }
    }
    :tap_break => {
      @crew = 0
      if @owed.any(it => it.time - now <= 15) {
        @under_way = Promised { ..@owed.remove(0), time: now }
      }
    }
    :count_in(workers) => (@crew, @under_way) = (workers, none)
    :new_job => (@crew, @under_way) = (0, none)
  }
}

fn carry_out(edit job: Job, action: Action, minutes_in: Int) {
  now = at(8, minutes_in)
  match action {
    :add(offset, minutes) =>
      job.crew_plan.add(now.date, at(8, minutes_in + offset).second, :pause(minutes, false))
    :skip(id) => job.crew_plan.skip(id, now.date)
    :remove(id) => job.crew_plan.remove(id)
    :tap_break => {
      took = agenda_at(now, job.crew_plan, job.diary).break_to_take(now.second)
      job.record(Entry { at: now, tap: :crew(0), took })
    }
    :count_in(workers) => job.record(Entry { at: now, tap: :crew(workers) })
    :new_job => job = job.followed_by(shed())
  }
}

test "the breaks that are owed, and the one under way, are as the foreman remembers" (day: Day) {
  var job = shed(), memory = Memory {}, elapsed = 0
  carry_out(edit job, :count_in(3), 0)
  for (minutes, action) in day {
    elapsed += minutes

    // The page has no Break button while nobody is up.
    if action == :tap_break and memory.crew == 0 { continue }
    carry_out(edit job, action, elapsed)
    memory.note(action, elapsed)
    agenda = agenda_at(at(8, elapsed), job.crew_plan, job.diary)
    expect agenda.owed.map(it => it.id) == memory.owed.map(it => it.id)
    if memory.under_way is some(pause) and elapsed < pause.time + pause.minutes {
      expect agenda.back_at == at(8, 0).second + (pause.time + pause.minutes) * minute
    } else {
      expect agenda.back_at is none
    }

    expect job.tally_at(at(8, elapsed)).crew == memory.crew
  }
}
