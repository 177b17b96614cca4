// What a tap means, as the claims see it. None of this is built, and it calls none of the code that
// it checks.
import ./day { Stamp }
import ./section { Board, Section }
import ./stage { Stage }
import ./taps { Change, Tap }

// All that the taps decide about a section. Its area comes from the measurements.
pub spec data Progress { stage: Stage = :old_roof, boards: [Board] = [] }

pub spec fn progress_of(section: Section) -> Progress {
  Progress { stage: section.stage, boards: section.boards }
}

pub spec fn Progress.allows(self, change: Change) -> Bool {
  match change {
    :move_to(stage) => Int(stage) == Int(@stage) + 1
    :mark_rot(_) => true
    :replace_board(b) => @stage is :tearing_off | :stripped | :repaired
      and b < @boards.size
      and @boards[b].condition == :rotten
    :add_replaced_board(_) => @stage != :old_roof
    :strike_board(b) => b < @boards.size and @boards[b].condition is :rotten | :replaced(_)
  }
}

// A change that isn't allowed does nothing.
pub spec fn Progress.after(self, change: Change, now: Stamp) -> Progress {
  if not @allows(change) { return self }
  match change {
    :move_to(:repaired) => Progress {
      stage: :repaired,
      boards: @boards.map(board => {
        if board.condition == :rotten {
          Board { ..board, condition: :replaced(now) }
        } else {
          board
        }
      }),
    }
    :move_to(stage) => Progress { ..self, stage }
    :mark_rot(lumber) => Progress {
      stage: if @stage is :old_roof | :tearing_off { @stage } else { :stripped },
      boards: @boards + [Board { lumber, condition: :rotten }],
    }
    :replace_board(b) => Progress {
      ..self,
      boards: @boards.with_item_at(b, Board { ..@boards[b], condition: :replaced(now) }),
    }
    :add_replaced_board(lumber) => Progress {
      ..self,
      boards: @boards + [Board { lumber, condition: :replaced(now) }],
    }
    :strike_board(b) => Progress {
      ..self,
      boards: @boards.with_item_at(b, Board { ..@boards[b], condition: :struck_out }),
    }
  }
}

// Rot can be in any section, but no board has gone in under an old roof.
pub spec fn Progress.allows_move(self, b: Int, target: Progress) -> Bool {
  board = @boards.get(b) else return false
  board.condition == :rotten or (board.condition is :replaced(_) and target.stage != :old_roof)
}

// The row that's left behind names the next mark in `target`, which is section `to`.
pub spec fn Progress.after_giving(self, b: Int, to: Size, target: Progress) -> Progress {
  board = @boards.get(b) else return self
  mark = Size.of(target.boards.size) else return self
  Progress {
    ..self,
    boards: @boards.with_item_at(b, Board { ..board, condition: :moved(to, mark) }),
  }
}

// The board arrives just as it was, and rot is never left under a deck that has passed.
pub spec fn Progress.after_taking(self, b: Int, source: Progress) -> Progress {
  board = source.boards.get(b) else return self
  is_reopened = board.condition == :rotten and @stage is :repaired | :waterproofed | :shingled
  Progress { stage: if is_reopened { :stripped } else { @stage }, boards: @boards + [board] }
}

pub spec fn is_allowed(tap: Tap, sections: [Section]) -> Bool {
  match tap {
    :crew(_) => true
    :section(index, change) => index < sections.size and progress_of(sections[index]).allows(change)
    :move_board(from, b, to) => from != to
      and max(from, to) < sections.size
      and progress_of(sections[from]).allows_move(b, progress_of(sections[to]))
  }
}

// A tap does just what it says to the stage and boards of each section that it names.
pub spec fn does_what_it_says(tap: Tap, now: Stamp, before: [Section], after: [Section]) -> Bool {
  require is_allowed(tap, before) and after.size == before.size

  match tap {
    :crew(_) => true
    :section(index, change) => progress_of(after[index])
        == progress_of(before[index]).after(change, now)
      and after[index].area == before[index].area
    :move_board(from, b, to) => {
      (source, target) = (progress_of(before[from]), progress_of(before[to]))
      progress_of(after[from]) == source.after_giving(b, to, target)
        and progress_of(after[to]) == target.after_taking(b, source)
        and after[from].area == before[from].area
        and after[to].area == before[to].area
    }
  }
}

// A tap reaches only the sections that it names, so no board can land on another.
pub spec fn leaves_other_sections(tap: Tap, before: [Section], after: [Section]) -> Bool {
  require after.size == before.size

  every i, section in before {
    (tap is :section(index, _) and index == i)
      or (tap is :move_board(from, _, to) and (from == i or to == i))
      or after[i] == section
  }
}

// A board that's on the bill stays there, just as it was, unless it's struck out or moved.
pub spec fn keeps_billed_boards(tap: Tap, before: [Section], after: [Section]) -> Bool {
  require after.size == before.size

  every i, section in before {
    every b, board in section.boards {
      board.condition is not :replaced(_)
        or tap == :section(i, :strike_board(b))
        or (tap is :move_board(from, moved, _) and from == i and moved == b)
        or after[i].boards.get(b) == board
    }
  }
}

// The homeowner gets one more board on the bill for each that the tap says went in.
pub spec fn bills_what_went_in(tap: Tap, before: [Section], after: [Section]) -> Bool {
  require is_allowed(tap, before) and after.size == before.size

  :section(index, change) = tap else return true
  billable_count(after[index])
    == billable_count(before[index]) + boards_billed_by(change, before[index])
}

spec fn billable_count(section: Section) -> Int {
  section.boards.count(board => board.condition is :replaced(_))
}

spec fn boards_billed_by(change: Change, section: Section) -> Int {
  match change {
    :replace_board(_) | :add_replaced_board(_) => 1
    :move_to(:repaired) => section.boards.count(board => board.condition == :rotten)
    :strike_board(b) if section.boards.get(b)?.condition is some(:replaced(_)) => -1
    else => 0
  }
}

// Every stage but the start of a tear-off is the end of a step.
pub spec fn finishes_step(tap: Tap) -> Bool {
  tap is :section(_, :move_to(stage)) and stage != :tearing_off
}

pub spec fn section_given_rot(tap: Tap, sections: [Section]) -> Int? {
  match tap {
    :section(index, :mark_rot(_)) => index
    :move_board(from, b, to) if sections.get(from)?.boards.get(b)?.condition is some(:rotten) => to
    else => none
  }
}
