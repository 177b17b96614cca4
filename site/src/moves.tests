// Moving a board, as the tally and the job see it.
import ./bill { Prices, charges, total }
import ./day { Stamp, minute }
import ./helpers { advance, at, morning, shed }
import ./job { CutAnew, Entry, Job }
import ./pace { Paces, Timing }
import ./roof { Part }
import ./section { Board, Lumber, Refusal }
import ./stage { Stage }
import ./tally { Tally }

// A and B were stripped at 8:00. A1 is a rotten plank, and A2 is a sheet that went in at 8:40.
fn two_bare_sections() -> Tally {
  var tally = morning([300, 300, 300], 3)
  for index in [0, 1] { advance(edit tally, index, :stripped, at(8, 0)) }
  for lumber in [Lumber.plank, :plywood] { tally.apply(:section(0, :mark_rot(lumber))) }
  tally.run_until(at(8, 40))
  tally.apply(:section(0, :replace_board(1)))
  tally
}

test "a row that's left behind can't be replaced, struck out or moved" {
  var tally = two_bare_sections()
  board = each(0, 1)
  tally.apply(:move_board(0, board, 1))
  expect tally.apply(:section(0, :replace_board(board))) fails Refusal.no_such_board
  expect tally.apply(:section(0, :strike_board(board))) fails Refusal.no_such_board
  expect tally.apply(:move_board(0, board, 1)) fails Refusal.no_such_board
  advance(edit tally, 0, :repaired, at(9, 0))
  expect tally.sections[0].boards[board].condition == :moved(1, 0)
}

test "a board goes only to another section of the roof, and only rot goes under an old roof" {
  var tally = two_bare_sections()
  for to in [0, 3] {
    expect tally.apply(:move_board(0, 0, to)) fails Refusal.no_such_section
  }

  expect tally.apply(:move_board(0, 2, 1)) fails Refusal.no_such_board
  expect tally.apply(:move_board(0, 1, 2)) fails Refusal.not_stripped
  tally.apply(:move_board(0, 0, 2))
  expect tally.sections[2].boards == [Board { lumber: :plank, condition: :rotten }]
}

test "rot that's moved past a section's repairs makes it a patch, but a replaced board doesn't" {
  var tally = two_bare_sections()
  stage = each(Stage.repaired, :waterproofed, :shingled)
  advance(edit tally, 1, stage, at(8, 40))
  tally.apply(:move_board(0, 1, 1))
  expect tally.sections[1].stage == stage
  tally.apply(:move_board(0, 0, 1))
  expect tally.sections[1].stage == :stripped
  timings = copy tally.timings
  advance(edit tally, 1, :waterproofed, at(10, 0))
  expect tally.timings == timings
}

test "a timing that was made stands, and later ones go by where the board now is" {
  var tally = two_bare_sections()
  tally.apply(:move_board(0, 1, 1))
  expect tally.paces() == Paces { board: 30 * minute }

  // Each section's share is now 90 worker-minutes, and its deck check explains 30.
  var other = copy tally
  advance(edit other, 1, :repaired, at(9, 0))
  one_board = Timing { chore: :board, amount: 1, work: 60 * minute, is_shared: true }
  expect other.timings.last() == one_board
  tally.apply(:section(0, :strike_board(0)))
  advance(edit tally, 0, :repaired, at(9, 0))
  expect tally.timings.last()
    == Timing { ..one_board, chore: :deck, amount: 300, work: 90 * minute }
}

test "a part that a board was moved to can't be removed or cut anew" {
  part = shed().parts[0]
  var job = Job { title: "", parts: [part, part] }
  job.record(Entry { at: at(8, 0), tap: :section(0, :mark_rot(:plank)) })
  job.record(Entry { at: at(8, 0), tap: :move_board(0, 0, 2) })
  expect job.remeasure([part]) fails CutAnew {}
  expect job.remeasure([part, Part { ..part, strips: 2 }]) fails CutAnew {}
}

// A slow model of moving boards, which follows each piece of wood. `marks` has every mark that it
// has had, as a section and a number, and the last is where it is.
data Wood { lumber: Lumber, went_in: Stamp? = none, marks: List<(Size, Size)> }

fn Wood.section(self) -> Size { @marks[@marks.size - 1].0 }

fn rows_of(woods: [Wood], section: Size) -> List<Board> {
  var rows = List<(Size, Board)>()
  for wood in woods {
    for i, (index, number) in wood.marks {
      if index != section { continue }
      var board = Board { lumber: wood.lumber, condition: :rotten }
      if wood.went_in is some(time) { board.condition = :replaced(time) }
      if wood.marks.get(i + 1) is some((to, mark)) { board.condition = :moved(to, mark) }
      rows.push((number, board))
    }
  }

  rows.sorted_by(row => row.0).map(row => row.1)
}

type Few = Int where 0 <= it <= 2
type Pick = Int where 0 <= it <= 5
type Minutes = Int where 0 <= it <= 30
type Action = mark(Few, Lumber) | advance(Few) | put_in(Pick) | carry(Pick, Few)

// That many waits still end before midnight.
type Day = List<(Minutes, Action)> where it.size <= 30

test "each board is where its moves took it, and none changes the bill or the pace" (day: Day) {
  var tally = morning([100, 300, 200], 3), woods = List<Wood>()
  advance(edit tally, 0, :stripped, at(8, 0))
  for (minutes, action) in day {
    tally.run_until(Stamp { ..tally.now, second: tally.now.second + minutes * minute })
    match action {
      :mark(index, lumber) => {
        tally.apply(:section(index, :mark_rot(lumber)))
        woods.push(Wood { lumber, marks: [(index, rows_of(woods, index).size)] })
      }
      :advance(index) => {
        next = tally.sections[index].stage.next() else continue
        tally.apply(:section(index, :move_to(next)))
        for edit wood in woods {
          is_done = next == :repaired and wood.section() == index
          if is_done and wood.went_in is none { wood.went_in = tally.now }
        }
      }
      :put_in(pick) if not woods.is_empty() => {
        edit wood = woods[pick % woods.size]
        (index, number) = wood.marks[wood.marks.size - 1]
        if wood.went_in is not none or tally.sections[index].stage == :old_roof { continue }
        tally.apply(:section(index, :replace_board(number)))
        wood.went_in = tally.now
      }
      :carry(pick, to) if not woods.is_empty() => {
        next = rows_of(woods, to).size
        edit wood = woods[pick % woods.size]
        (from, number) = wood.marks[wood.marks.size - 1]
        if from == to or (wood.went_in is not none and tally.sections[to].stage == :old_roof) {
          expect tally.apply(:move_board(from, number, to)) fails _
          continue
        }

        paces = tally.paces()
        tally.apply(:move_board(from, number, to))
        expect tally.paces() == paces
        wood.marks.push((to, next))
      }
      else => {}
    }

    for index, section in tally.sections { expect section.boards == rows_of(woods, index) }
    billed = charges(tally.sections, Prices {})
    prices = woods.filter(it => it.went_in is not none).map(it => Prices {}.of(it.lumber))
    expect billed.size == prices.size and total(billed) == prices.sum(price => bill.Usd(price))
  }
}
