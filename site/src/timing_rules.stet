// How a step is timed, as the claims see it. None of this is built, and it calls none of the code
// that it checks.
import ./day { Stamp }
import ./pace { Paces, Timing }
import ./pace_rules { all_steps, done_alone, learned }
import ./section { Section }
import ./stage { Stage }
import ./stopwatch { Stopwatch }
import ./tally { Tally }
import ./tap_rules { finishes_step, is_allowed, section_given_rot }
import ./taps { Tap }

// Every step that was done whole today is timed by the README's rules, unless it's a patch.
pub spec fn times_finished_step(tap: Tap, before: Tally, after: Tally) -> Bool {
  require is_allowed(tap, before.sections) and after.sections.size == before.sections.size

  if finishes_step(tap)
      and tap is :section(index, :move_to(stage))
      and not before.patched.has(index)
      and (stage == :shingled or before.stopwatches[index].spent is not none) {
    after.timings.size == before.timings.size + 1
      and is_timed_rightly(
        after.timings[before.timings.size],
        before,
        index,
        after.sections[index],
        stage,
      )
  } else {
    after.timings == before.timings
  }
}

// A tap adds only the step that it finishes, timed at no more than the crew could have put in.
pub spec fn adds_only_possible_timing(tap: Tap, before: Tally, after: Tally) -> Bool {
  require is_allowed(tap, before.sections)

  after.timings == before.timings
    or (tap is :section(index, :move_to(_))
      and after.timings.last() is some(timing)
      and after.timings == before.timings + [timing]
      and is_possible(timing, before.stopwatches[index], before.since_last_step))
}

// Replacing a board times its repair so far, as Repaired would, for just the boards that are in.
pub spec fn times_repair_so_far(tap: Tap, before: Tally, after: Tally) -> Bool {
  require is_allowed(tap, before.sections) and after.sections.size == before.sections.size

  :section(index, :replace_board(_)) = tap else return true
  (section, watch) = (after.sections[index], before.stopwatches[index])
  is_timed = section.stage == :stripped
    and not after.patched.has(index)
    and watch.spent is not none
    and boards_since(section, Stamp { date: after.now.date, second: watch.began }) > 0

  if not is_timed {
    return after.stopwatches[index].boards_so_far == watch.boards_so_far
  }

  after.stopwatches[index].boards_so_far is some(timing)
    and is_timed_rightly(timing, before, index, section, :repaired)
    and is_possible(timing, watch, after.since_last_step)
}

// Only rot in a deck that had passed makes a section a patch.
pub spec fn marks_patches(tap: Tap, before: Tally, after: Tally) -> Bool {
  rot_in = section_given_rot(tap, before.sections)
  every i, section in before.sections {
    after.patched.has(i)
      == (before.patched.has(i)
        or (rot_in == i and section.stage is :repaired | :waterproofed | :shingled))
  }
}

// Shingling has no stopwatch of its own, so this says nothing about it.
spec fn is_possible(timing: Timing, watch: Stopwatch, since_last_step: Int) -> Bool {
  if timing.chore == :shingle { return true }
  spent = watch.spent else return false
  timing.work <= spent
    and timing.is_shared == watch.is_shared
    and (timing.chore == :strip or not timing.is_shared or timing.work <= since_last_step)
}

// `before` is the tally before the tap, and `section` is as the tap left it.
spec fn is_timed_rightly(
  timing: Timing,
  before: Tally,
  index: Int,
  section: Section,
  ends_in: Stage,
) -> Bool {
  require 0 <= index < before.stopwatches.size

  watch = before.stopwatches[index]
  share = watch.spent else 0
  work = if watch.is_shared { min(share, before.since_last_step) } else { share }
  found = (timing.chore, timing.amount, timing.work)
  match ends_in {
    :stripped => found == (:strip, section.area, share)
    :repaired => {
      steps = if watch.is_shared { all_steps(before) } else { done_alone(before.timings) }
      began = Stamp { date: before.now.date, second: watch.began }
      is_repair_of(timing, section, began, work, steps, before.usual)
    }
    :waterproofed => found == (:waterproof, section.area, work)
    else => timing.chore == :shingle and timing.amount == section.area and not timing.is_shared
  }
}

// Only the boards that went in after the step began are timed. The deck check is taken at the pace
// that `steps` show.
pub spec fn is_repair_of(
  timing: Timing,
  section: Section,
  began: Stamp,
  work: Int,
  steps: [Timing],
  usual: Paces,
) -> Bool {
  boards = boards_since(section, began)
  check = (learned(steps, :deck, usual) * section.area + 99) / 100
  (timing.chore, timing.amount, timing.work)
    == if boards == 0 {
      (:deck, section.area, work)
    } else {
      (:board, boards, max(0, work - check))
    }
}

spec fn boards_since(section: Section, began: Stamp) -> Int {
  section.boards.count(board => {
    board.condition is :replaced(at) and at.date == began.date and at.second > began.second
  })
}
