import ./helpers { advance, at, morning }

test "only replaced boards are billed, each under the section that it went into" {
  var tally = morning([300, 300, 300], 3)
  for index in [0, 2] { advance(edit tally, index, :stripped, at(9, 0)) }
  for lumber in Lumber.all { tally.apply(:section(2, :mark_rot(lumber))) }
  tally.apply(:section(0, :mark_rot(:plank)))
  tally.apply(:section(1, :mark_rot(:fascia)))
  expect charges(tally.sections, Prices {}) == []

  tally.apply(:section(2, :replace_board(0)))
  tally.apply(:section(2, :strike_board(1)))
  for index in [0, 2] { advance(edit tally, index, :shingled, at(10, 0)) }
  billed = charges(tally.sections, Prices {})
  expect billed.map(it => (it.section, it.board, it.lumber))
    == [(0, 0, :plank), (2, 0, :plywood), (2, 2, :fascia)]
  expect total(billed) == 197.50
}

test "repairing a section again bills only the new board" {
  var tally = morning([300], 3)
  for hours in [9, 10] {
    tally.apply(:section(0, :mark_rot(:plywood)))
    advance(edit tally, 0, :waterproofed, at(hours, 0))
  }

  billed = charges(tally.sections, Prices {})
  expect billed.map(it => it.replaced_at) == [at(9, 0), at(10, 0)]
  expect total(billed) == 190
}
