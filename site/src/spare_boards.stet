// How many rotten boards there's time for, when a section's first can cost more than its own work.
import ./forecast { Forecast }
import ./pace { Pace }

// How many more rotten boards could turn up, on top of this much work, without using the margin.
// They may fall anywhere in the open sections, or in one that's yet to be opened.
pub fn spare_boards(outlook: Forecast, work: Int) -> Int {
  deadline = outlook.deadline else return 0
  room = outlook.shift.work_by(deadline.second - outlook.margin) - work
  setbacks = setbacks_in(outlook)
  boards_within(room - setbacks.once, outlook.paces.board, setbacks.by_section)
}

// The work that rot can put back on the estimate, besides its boards' own.
pub data Setbacks {
  // This is lost at most once, however many boards there are.
  once: Int,
  // Each of these is lost to that section's first board.
  by_section: List<Size>,
}

pub fn setbacks_in(outlook: Forecast) -> Setbacks {
  sections = outlook.sections
  if sections.any(it => it.need.stage == :repaired) {
    // A board there reopens it, so its deck is checked again and every section loses its credit.
    Setbacks {
      once: sections.sum(it => it.need.credit),
      by_section: sections.map(it => if it.need.stage == :repaired {
        it.need.deck_check
      } else {
        0
      }),
    }
  } else {
    // Only a deck check can lose its credit, and only to a board in its own section.
    Setbacks {
      once: 0,
      by_section: sections.map(it => if it.need.stage == :stripped { it.need.credit } else { 0 }),
    }
  }
}

// The most boards that fit in `room`, however they fall. Each takes `board`, and the first in a
// section takes that section's setback as well.
fn boards_within(room: Int, board: Pace, setbacks: [Size]) -> Int {
  claim result >= 0
  claim result == 0 or always_fit(result, room, board, setbacks)

  // At worst each goes in a section of its own, beginning with those that it sets back the most.
  worst_first = setbacks.sorted_by(setback => -setback)
  var left = room
  for count, setback in worst_first {
    invariant left == room - count * board - worst_first[..count].sum()
    invariant count == 0 or left >= 0

    if left < board + setback {
      // Boards that fit at their worst fit anywhere.
      proof if count > 0 { worst_case_fits(count, room, board, setbacks, worst_first) }
      return count
    }

    left -= board + setback
  }

  count = setbacks.size + max(0, left) / board
  proof if count > 0 { worst_case_fits(count, room, board, setbacks, worst_first) }
  count
}

// `counts` has the boards that are marked in each section.
spec fn always_fit(boards: Int, room: Int, board: Int, setbacks: [Size]) -> Bool {
  every counts: [Size] {
    counts.size != setbacks.size
      or counts.sum() > boards
      or work_added(counts, board, setbacks) <= room
  }
}

pub spec fn work_added(counts: [Size], board: Int, setbacks: [Size]) -> Int {
  require counts.size == setbacks.size

  range_list(0, counts.size).sum(i => work_in(counts[i], board, setbacks[i]))
}

pub spec fn work_in(count: Int, board: Int, setback: Int) -> Int {
  if count == 0 { 0 } else { count * board + setback }
}

proof fn worst_case_fits(boards: Int, room: Int, board: Pace, setbacks: [Size], sorted: [Size]) {
  require is_permutation(sorted, setbacks) and boards >= 0
  require every i in 1..sorted.size { sorted[i - 1] >= sorted[i] }
  require boards * board + sorted[..min(boards, sorted.size)].sum() <= room
  claim always_fit(boards, room, board, setbacks)

  // Each setback is at most `level` and its excess over that, and only the worst have an excess.
  level = sorted.get(boards) else 0
  worst = min(boards, sorted.size)
  permutation_sum(sorted, setbacks, setback => max(0, setback - level))
  prove every i, setback in sorted {
    if i < worst { setback >= level } else { setback <= level }
  }

  excess_of_first(sorted, worst, level, sorted.size)
  prove every counts: [Size] {
    counts.size != setbacks.size
      or counts.sum() > boards
      or work_added(counts, board, setbacks) <= room
  } by {
    if counts.size == setbacks.size { work_is_bounded(counts, board, setbacks, level, counts.size) }
  }
}

spec fn excess(setbacks: [Size], level: Int) -> Int {
  setbacks.sum(setback => max(0, setback - level))
}

proof fn excess_of_first(sorted: [Size], worst: Int, level: Int, end: Int) {
  require 0 <= worst and 0 <= end <= sorted.size
  require every i, setback in sorted {
    if i < worst { setback >= level } else { setback <= level }
  }

  claim excess(sorted[..end], level) == sorted[..min(worst, end)].sum() - min(worst, end) * level

  if end > 0 { excess_of_first(sorted, worst, level, end - 1) }
}

proof fn work_is_bounded(counts: [Size], board: Pace, setbacks: [Size], level: Int, end: Int) {
  require 0 <= end <= counts.size == setbacks.size and level >= 0
  claim range_list(0, end).sum(i => work_in(counts[i], board, setbacks[i]))
    <= counts[..end].sum() * (board + level) + excess(setbacks[..end], level)

  if end > 0 { work_is_bounded(counts, board, setbacks, level, end - 1) }
}
