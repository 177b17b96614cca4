import ./helpers { at }

fn section_at(stage: Stage) -> Section {
  var section = Section(300)
  while section.stage != stage {
    section.advance_to(section.stage.next() else panic("the stage comes later"), at(8, 0))
  }

  section
}

test "a section can't skip a stage or repeat one" {
  var section = section_at(:tearing_off)
  expect section.advance_to(:waterproofed, at(9, 0)) fails Refusal.out_of_order
  expect section.advance_to(:tearing_off, at(9, 0)) fails Refusal.out_of_order
}

test "calling a section repaired replaces the boards that were still rotten" {
  var section = section_at(:stripped)
  for lumber in Lumber.all { section.mark_rot(lumber) }
  section.replace_board(0, at(9, 0))
  section.strike_board(1)
  section.advance_to(:repaired, at(9, 30))
  expect section.boards.map(board => board.condition)
    == [:replaced(at(9, 0)), :struck_out, :replaced(at(9, 30))]
}

test "a board is replaced only once, and not through the old roof" {
  var section = section_at(:old_roof)
  section.mark_rot(:plank)
  expect section.replace_board(0, at(9, 0)) fails Refusal.not_stripped
  expect section.add_replaced_board(:plank, at(9, 0)) fails Refusal.not_stripped
  section.advance_to(:tearing_off, at(9, 0))
  section.replace_board(0, at(9, 10))
  expect section.replace_board(0, at(9, 20)) fails Refusal.no_such_board
  expect section.boards.count(board => board.is_replaced()) == 1
}

test "rot under the underlayment opens the section again, but a forgotten board doesn't" {
  var section = section_at(:waterproofed)
  section.add_replaced_board(:fascia, at(9, 0))
  expect section.stage == :waterproofed
  section.mark_rot(:plywood)
  expect section.stage == :stripped and section.rotten_count() == 1
}
