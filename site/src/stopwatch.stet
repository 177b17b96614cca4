// Each section has a stopwatch, and the functions here take them all, in the sections' order.
import ./day { Second }
import ./pace { Pace, Timing }
import ./section { Section }

// The work that has gone into an open section's current step.
pub data Stopwatch {
  // This is none unless the whole step was done today, since part of one would look too fast.
  spent: Size? = none,
  // When the step was begun, or midnight if that was before today.
  began: Second = 0,
  // The work that's taken to have gone into this step. It starts over when any section's step is
  // finished or undone, and a board's time is taken out of it when the board is replaced. The part
  // of it that comes off the estimate is `Need.credit`.
  headway: Size = 0,
  // Whether another section was open during any of the work.
  is_shared: Bool = false,
  // A repair's boards, as they were timed when the latest was replaced.
  boards_so_far: Timing? = none,
}

// The crew is taken to be spread evenly over the open sections, of which there are `open_count`.
pub fn share_out(edit watches: [Stopwatch], sections: [Section], open_count: Size, work: Size) {
  require watches.size == sections.size and open_count > 0

  share = work / open_count
  for i, section in sections {
    invariant watches.sum(watch => watch.headway)
      == old watches.sum(watch => watch.headway)
        + share * sections[..i].count(it => it.stage.is_open())

    if not section.stage.is_open() { continue }
    edit watch = watches[i]
    watch.headway += share
    if edit watch.spent is some(spent) { spent += share }
    if work > 0 and open_count > 1 { watch.is_shared = true }
  }
}

// When a step is finished or undone, the time that other sections were given may have gone into it.
pub fn start_headway_over(edit watches: [Stopwatch]) {
  for edit watch in watches { watch.headway = 0 }
}

// A board's time comes out of its own section's share, and any more was borrowed from the others.
// The taps can't tell which of those lent it, so each gives it up.
pub fn take_board_from_headway(edit watches: [Stopwatch], index: Size, work: Pace) {
  claim watches.sum(watch => watch.headway)
    <= max(0, old watches.sum(watch => watch.headway) - work)
  claim every i, was in old watches {
    covered = if i == index { 0 } else { min(work, old watches[index].headway) }
    watches[i] == Stopwatch { ..was, headway: max(0, was.headway - (work - covered)) }
  }

  own = min(work, watches[index].headway)
  watches[index].headway -= own
  borrowed = work - own
  spec before = watches.sum(watch => watch.headway)
  for i in 0..watches.size {
    invariant watches.sum(watch => watch.headway) <= before - borrowed
      or (watches.sum(watch => watch.headway) <= before
        and every earlier in 0..i { watches[earlier].headway == 0 })

    watches[i].headway = max(0, watches[i].headway - borrowed)
  }
}
