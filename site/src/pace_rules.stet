// The README's rules for learning a pace, as the claims see them. None of this is built, and it
// calls none of the code that it checks.
import ./pace { Chore, Paces, Timing }
import ./section { Section }
import ./stopwatch { Stopwatch }
import ./tally { Tally }

// So many square feet or boards, and the worker-seconds that they took.
pub spec data Total { amount: Int, work: Int }

pub spec fn pace_for(chore: Chore, paces: Paces) -> Int {
  match chore {
    :strip => paces.strip
    :deck => paces.deck
    :board => paces.board
    :waterproof => paces.waterproof
    :shingle => paces.shingle
  }
}

// A pace is for one board, or for 100 square feet.
pub spec fn unit_of(chore: Chore) -> Int {
  if chore == :board { 1 } else { 100 }
}

// A step counts toward its own chore, unless it took under a third of the usual time.
pub spec fn counts(timing: Timing, chore: Chore, usual: Paces) -> Bool {
  timing.chore == chore
    and 3 * timing.work * unit_of(chore) >= pace_for(chore, usual) * timing.amount
}

pub spec fn counted(timings: [Timing], chore: Chore, usual: Paces) -> Total {
  steps = timings.filter(timing => counts(timing, chore, usual))
  Total { amount: steps.sum(step => step.amount), work: steps.sum(step => step.work) }
}

pub spec fn done_alone(timings: [Timing]) -> [Timing] {
  timings.filter(timing => not timing.is_shared)
}

// A slow total is the pace. A fast one is averaged with two units at the usual pace.
pub spec fn pace_shown_by(total: Total, unit: Int, usual: Int) -> Int {
  require unit > 0

  if total.amount <= 0 { return usual }
  measured = (total.work * unit + total.amount - 1) / total.amount
  if measured >= usual { return measured }
  amount = total.amount + 2 * unit
  max(60, ((total.work + 2 * usual) * unit + amount - 1) / amount)
}

// The slower of the pace from all counted steps, and the pace from the unshared ones.
pub spec fn learned(timings: [Timing], chore: Chore, usual: Paces) -> Int {
  (unit, usual_pace) = (unit_of(chore), pace_for(chore, usual))
  max(
    pace_shown_by(counted(timings, chore, usual), unit, usual_pace),
    pace_shown_by(counted(done_alone(timings), chore, usual), unit, usual_pace),
  )
}

pub spec fn are_learned_from(paces: Paces, timings: [Timing], usual: Paces) -> Bool {
  every chore: Chore { pace_for(chore, paces) == learned(timings, chore, usual) }
}

// Today's finished steps, and then the unfinished ones that are slower than those would suggest.
pub spec fn all_steps(tally: Tally) -> [Timing] {
  tally.timings + overdue_among(tally, tally.sections.size)
}

// Among the first `count` sections, the steps under way that are slower than the finished ones.
pub spec fn overdue_among(tally: Tally, count: Int) -> [Timing] {
  require 0 <= count <= tally.sections.size

  range_list(0, count).flat_map(i => overdue(tally, i))
}

spec fn overdue(tally: Tally, index: Int) -> [Timing] {
  require 0 <= index < tally.sections.size

  step = under_way(tally.sections[index], tally.stopwatches[index]) else return []
  pace = learned(tally.timings, step.chore, tally.usual)
  if (step.work - 1) * unit_of(step.chore) < pace * step.amount { [] } else { [step] }
}

// A tear-off that was begun today is judged as it stands, and a repair as of its latest board.
spec fn under_way(section: Section, watch: Stopwatch) -> Timing? {
  if section.stage != :tearing_off { return watch.boards_so_far }
  work = watch.spent else return none
  amount = Size.of(section.area) else return none
  Timing { chore: :strip, amount, work, is_shared: watch.is_shared }
}

pub proof fn same_paces(a: Paces, b: Paces) {
  require pace_for(:strip, a) == pace_for(:strip, b)
  require pace_for(:deck, a) == pace_for(:deck, b)
  require pace_for(:board, a) == pace_for(:board, b)
  require pace_for(:waterproof, a) == pace_for(:waterproof, b)
  require pace_for(:shingle, a) == pace_for(:shingle, b)
  claim a == b
}

// Of the sections, only the steps that are overdue bear on the pace.
pub proof fn same_steps(before: Tally, after: Tally) {
  require after.timings == before.timings and after.sections.size == before.sections.size
  require every i in 0..before.sections.size { overdue(after, i) == overdue(before, i) }
  claim all_steps(after) == all_steps(before)

  indexes = range_list(0, before.sections.size)
  flat_map_same(indexes, i => overdue(after, i), indexes, i => overdue(before, i))
}
