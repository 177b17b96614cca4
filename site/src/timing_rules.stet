// How a step is timed, as the claims see it. None of this is built, and it calls none of the code
// that it checks.
import ./day { Stamp }
import ./pace { Paces, Timing }
import ./pace_rules { all_steps, done_alone, learned }
import ./section { Section }
import ./stage { Stage }
import ./tally { Stopwatch, Tally }

// Shingling has no stopwatch of its own, so this says nothing about it.
pub spec fn is_possible(timing: Timing, watch: Stopwatch, since_last_step: Int) -> Bool {
  if timing.chore == :shingle { return true }
  spent = watch.spent else return false
  timing.work <= spent
    and timing.is_shared == watch.is_shared
    and (timing.chore == :strip or not timing.is_shared or timing.work <= since_last_step)
}

// `before` is the tally before the tap, and `section` is as the tap left it.
pub spec fn is_timed_rightly(
  timing: Timing,
  before: Tally,
  index: Int,
  section: Section,
  ends_in: Stage,
) -> Bool {
  require 0 <= index < before.stopwatches.size

  watch = before.stopwatches[index]
  share = watch.spent else 0
  work = if watch.is_shared { min(share, before.since_last_step) } else { share }
  found = (timing.chore, timing.amount, timing.work)
  match ends_in {
    :stripped => found == (:strip, section.area, share)
    :repaired => {
      steps = if watch.is_shared { all_steps(before) } else { done_alone(before.timings) }
      began = Stamp { date: before.now.date, second: watch.began }
      is_repair_of(timing, section, began, work, steps, before.usual)
    }
    :waterproofed => found == (:waterproof, section.area, work)
    else => timing.chore == :shingle and timing.amount == section.area and not timing.is_shared
  }
}

// Only the boards that went in after the step began are timed. The deck check is taken at the pace
// that `steps` show.
pub spec fn is_repair_of(
  timing: Timing,
  section: Section,
  began: Stamp,
  work: Int,
  steps: [Timing],
  usual: Paces,
) -> Bool {
  boards = boards_since(section, began)
  check = (learned(steps, :deck, usual) * section.area + 99) / 100
  (timing.chore, timing.amount, timing.work)
    == if boards == 0 {
      (:deck, section.area, work)
    } else {
      (:board, boards, max(0, work - check))
    }
}

pub spec fn boards_since(section: Section, began: Stamp) -> Int {
  section.boards.count(board => {
    board.condition is :replaced(at) and at.date == began.date and at.second > began.second
  })
}
