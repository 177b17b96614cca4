// What's promised of moving a board. promises.stet says how a promise works.
import ./bill { Prices, charges, total }
import ./pace_rules { same_steps }
import ./tally { Tally }

// A move never changes the bill's total, or how many boards are on it.
pub fn moving_keeps_bill(before: Tally, prices: Prices, from: Size, board: Size, to: Size) -> Bool {
  claim if succeeds { result }

  var after = copy before
  after.apply(:move_board(from, board, to))
  prove after.sections
    == before.sections.with_item_at(from, after.sections[from]).with_item_at(to, after.sections[to])
  (was, now) = (charges(before.sections, prices), charges(after.sections, prices))
  total(now) == total(was) and now.size == was.size
}

// A move never by itself changes today's pace, or any timing that it's learned from.
pub fn moving_keeps_pace(before: Tally, from: Size, board: Size, to: Size) -> Bool {
  claim if succeeds { result }

  var after = copy before
  after.apply(:move_board(from, board, to))
  (was, now) = (before.paces(), after.paces())
  proof same_steps(before, after)
  now == was and after.evidence() == before.evidence()
}
