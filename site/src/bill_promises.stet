// What's promised of the bill. promises.stet says how a promise works.
import ./bill { charges }
import ./day { Stamp }
import ./diary_rules { progress_in }
import ./job { Entry, Job }
import ./section { Lumber }

// The homeowner pays only for lumber that the foreman tapped or moved into that very section, and
// for no more boards than he put there. Each board that the diary says went in is charged once.
pub fn bill_follows_diary(job: Job, now: Stamp) -> ProofOnly<Bool> {
  claim result

  sections = job.tally_at(now).sections
  billed = charges(sections, job.prices)
  prove every charge in billed {
    was_tapped_in(job.diary, sections.size, charge.section, charge.board, charge.lumber)
  } by {
    boards_come_from_taps(job.diary, sections.size, charge.section, charge.board)
  }

  proof_only(
    (every charge in billed {
      was_tapped_in(job.diary, sections.size, charge.section, charge.board, charge.lumber)
    })
      and every s in 0..sections.size {
        every b, board in progress_in(job.diary, sections.size, s).boards {
          billed.count(charge => charge.section == s and charge.board == b)
            == if board.condition is :replaced(_) { 1 } else { 0 }
        }
      }
  )
}

spec fn was_tapped_in(
  diary: [Entry],
  section_count: Int,
  section: Int,
  board: Int,
  lumber: Lumber,
) -> Bool {
  added = lumber_added(diary, section_count, section)
  board < added.size and added.has(lumber)
}

// The lumber of each tap that marked a board in this section, billed one to it or moved one there.
spec fn lumber_added(diary: [Entry], section_count: Int, section: Int) -> [Lumber] {
  last = diary.last() else return []
  earlier = diary[..diary.size - 1]
  before = lumber_added(earlier, section_count, section)
  match last.tap {
    :section(index, :mark_rot(lumber) | :add_replaced_board(lumber)) if index == section =>
      before + [lumber]
    :move_board(from, b, to) if to == section => {
      board = progress_in(earlier, section_count, from).boards.get(b) else return before
      before + [board.lumber]
    }
    else => before
  }
}

proof fn boards_come_from_taps(diary: [Entry], section_count: Int, section: Int, board: Int) {
  spec boards = progress_in(diary, section_count, section).boards
  claim boards.size <= lumber_added(diary, section_count, section).size
  claim if boards.get(board) is some(found) {
    was_tapped_in(diary, section_count, section, board, found.lumber)
  }

  if not diary.is_empty() {
    boards_come_from_taps(diary[..diary.size - 1], section_count, section, board)
  }
}
