// What time and taps do to the stopwatches, as the claims see it. None of this is built, and it
// calls none of the code that it checks.
import ./pace_rules { all_steps, learned }
import ./section { Section }
import ./stopwatch { Stopwatch }
import ./tally { Tally }
import ./tap_rules { finishes_step, is_allowed, section_given_rot }
import ./taps { Tap }

// No stopwatch gains more than `work`, which is all that the crew could do in the time that passed.
pub spec fn gains_at_most(work: Int, before: Tally, after: Tally) -> Bool {
  require after.sections.size == before.sections.size

  after.since_last_step <= before.since_last_step + work and every i, watch in after.stopwatches {
    watch.spent is not some(spent)
      or (before.stopwatches[i].spent is some(earlier) and spent <= earlier + work)
  }
}

// Each open section gets an even share of the work, and no other gets any.
pub spec fn shares_evenly(work: Int, before: Tally, after: Tally) -> Bool {
  require after.sections.size == before.sections.size

  every i, was in before.stopwatches {
    (watch, share) = (after.stopwatches[i], share_of(work, after.sections, i))
    watch.headway == was.headway + share
      and watch.began == was.began
      and watch.boards_so_far == was.boards_so_far
      and if was.spent is some(earlier) {
        watch.spent is some(spent) and spent == earlier + share
      } else {
        watch.spent is none
      }
  }
}

// A step becomes shared just when the crew works while its section and another are both open.
pub spec fn marks_shared_steps(work: Int, before: Tally, after: Tally) -> Bool {
  require after.sections.size == before.sections.size

  every i, was in before.stopwatches {
    after.stopwatches[i].is_shared
      == (was.is_shared or (work > 0 and is_open_beside_another(after.sections, i)))
  }
}

spec fn share_of(work: Int, sections: [Section], index: Int) -> Int {
  require 0 <= index < sections.size

  if not is_bare(sections[index]) { return 0 }
  work / sections.count(is_bare)
}

spec fn is_open_beside_another(sections: [Section], index: Int) -> Bool {
  require 0 <= index < sections.size

  is_bare(sections[index]) and any i, other in sections { i != index and is_bare(other) }
}

spec fn is_bare(section: Section) -> Bool { section.stage is :tearing_off | :stripped | :repaired }

// A step's stopwatch starts from nothing, and no tap adds to one or changes whether it's shared.
// Finishing a step starts every section's headway over, and so does rot that undoes one.
pub spec fn resets_stopwatches(tap: Tap, before: Tally, after: Tally) -> Bool {
  require is_allowed(tap, before.sections) and after.sections.size == before.sections.size

  undoes_step = section_given_rot(tap, before.sections) is some(index)
    and before.sections[index].stage == :repaired

  every i, was in before.stopwatches {
    watch = after.stopwatches[i]
    watch
      == if tap is :section(index, :move_to(_)) and index == i {
        Stopwatch { spent: 0, began: after.now.second, headway: 0, is_shared: false }
      } else if finishes_step(tap) or undoes_step {
        Stopwatch { ..was, headway: 0 }
      } else if tap is :section(index, :replace_board(_)) {
        // `takes_board_out_of_headway` and `times_repair_so_far` say what these two become.
        boards_so_far = if i == index { watch.boards_so_far } else { was.boards_so_far }
        Stopwatch { ..was, headway: watch.headway, boards_so_far }
      } else {
        was
      }
  }
}

// A board that's replaced comes off the estimate, so its time can't be a step's headway as well.
// Other sections lose headway only for the part of a board that its own section's doesn't cover.
pub spec fn takes_board_out_of_headway(tap: Tap, before: Tally, after: Tally) -> Bool {
  require is_allowed(tap, before.sections) and after.sections.size == before.sections.size

  :section(index, :replace_board(_)) = tap else return true
  board_work = learned(all_steps(before), :board, before.usual)
  after.stopwatches.sum(watch => watch.headway)
      <= max(0, before.stopwatches.sum(watch => watch.headway) - board_work)
    and every i, was in before.stopwatches {
      covered = if i == index { 0 } else { min(board_work, before.stopwatches[index].headway) }
      after.stopwatches[i].headway == max(0, was.headway - (board_work - covered))
    }
}
