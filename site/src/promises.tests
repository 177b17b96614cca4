// The promises are proved of calls that return. These tests see that the calls do, on diaries that
// run over several days, go back in time, and have taps that make no sense.
import ./advice_promises {
  a_board_ends_later, advice_is_safe_to_take, fitting_is_finishing, rot_adds_to_estimate,
}
import ./agenda { Agenda, agenda_at }
import ./crew_plan { Addition, CrewPlan }
import ./day { Stamp }
import ./deadline { Limits }
import ./forecast { forecast }
import ./helpers { at }
import ./measurement_promises { remeasuring_keeps_boards }
import ./move_promises { moving_keeps_bill, moving_keeps_pace }
import ./roof { Part }
import ./section { Lumber }
import ./spare_boards_promises { spare_boards_fit }
import ./taps { Change, Tap }

type Small = Int where 0 <= it <= 3
type Minutes = Int where -20 <= it <= 60

type Action =
  | count_in(Small)
  | advance(Small)
  | any_change(Small, Change)
  | move_board(Small, Small, Small)
  | next_day
  | day_before

// That many waits stay within a day.
type Events = List<(Minutes, Action)> where it.size <= 15

// The shed has three sections, so some taps name one that isn't there.
fn job_after(events: [(Minutes, Action)]) -> (Job, Stamp) {
  var job = Job {
    title: "",
    parts: [Part { name: "Shed", shape: :shed, width: 30, depth: 15, strips: 3 }],
    limits: Limits { quitting: at(17, 0).second },
    diary: [Entry { at: at(8, 0), tap: :crew(3) }],
  }

  var elapsed = 0, day = 16
  for (minutes, action) in events {
    elapsed += minutes
    if action == :next_day { day += 1 }
    if action == :day_before { day -= 1 }
    now = at(8, elapsed, day: min(day, 30))
    tap: Tap = match action {
      :count_in(workers) => :crew(workers)
      :next_day | :day_before => :crew(3)
      :any_change(index, change) => :section(index, change)
      :move_board(from, board, to) => :move_board(from, board, to)
      :advance(index) => {
        next = job.tally_at(now).sections.get(index)?.stage.next()
        :section(index, :move_to(next else :shingled))
      }
    }

    // A stop takes the plan's first line, if that's a break.
    job.diary.push(Entry { at: now, tap, took: if tap == :crew(0) { 0 } else { none } })
  }

  (job, job.diary[job.diary.size - 1].at)
}

// Each addition is for 8:00, 10:00, 12:00 or 2:00.
type Planned = List<(Small, Addition)> where it.size <= 4

test "the promises hold on any diary" (
  events: Events,
  planned: Planned,
  lumber: Lumber,
  added: Part,
) {
  (job, now) = job_after(events)
  tally = job.tally_at(now)
  var plan = CrewPlan {}
  for (turn, addition) in planned { plan.add(now.date, at(8 + 2 * turn, 0).second, addition) }
  for agenda in [Agenda {}, agenda_at(tally.now, plan, job.diary)] {
    expect advice_is_safe_to_take(tally, job.limits, agenda)
    outlook = forecast(tally, job.limits, agenda)
    expect a_board_ends_later(outlook.shift, outlook.exposed, outlook.paces.board)
    for index in 0..3 {
      expect rot_adds_to_estimate(tally, job.limits, agenda, index, lumber)
      expect spare_boards_fit(tally, job.limits, agenda, [(index, lumber), (0, lumber)])
      if tally.sections[index].stage == :old_roof {
        expect fitting_is_finishing(tally, job.limits, agenda, index)
      }
    }
  }

  for from, section in tally.sections {
    to = (from + 1) % 3
    for number, board in section.boards {
      if board.is_gone() or (board.is_replaced() and tally.sections[to].stage == :old_roof) {
        continue
      }

      expect moving_keeps_bill(tally, job.prices, from, number, to)
      expect moving_keeps_pace(tally, from, number, to)
    }
  }

  // The page refuses a move that names a section that isn't there, which a new part would add.
  diary = job.diary.filter(it => it.tap is not :move_board(from, _, to) or max(from, to) < 3)
  expect remeasuring_keeps_boards(
    Job { ..job, diary },
    [Part { ..job.parts[0], width: 12 }, added],
    now,
  )
}
