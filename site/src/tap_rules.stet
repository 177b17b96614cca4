// What a tap means, as the claims see it. None of this is built, and it calls none of the code that
// it checks.
import ./day { Stamp }
import ./section { Board, Section }
import ./stage { Stage }
import ./tally { Change }

// All that the taps decide about a section. Its area comes from the measurements.
pub spec data Progress { stage: Stage = :old_roof, boards: [Board] = [] }

pub spec fn progress_of(section: Section) -> Progress {
  Progress { stage: section.stage, boards: section.boards }
}

pub spec fn Progress.allows(self, change: Change) -> Bool {
  match change {
    :move_to(stage) => Int(stage) == Int(@stage) + 1
    :mark_rot(_) => true
    :replace_board(b) => @stage is :tearing_off | :stripped | :repaired
      and b < @boards.size
      and @boards[b].condition == :rotten
    :add_replaced_board(_) => @stage != :old_roof
    :strike_board(b) => b < @boards.size and @boards[b].condition is :rotten | :replaced(_)
  }
}

// A change that isn't allowed does nothing.
pub spec fn Progress.after(self, change: Change, now: Stamp) -> Progress {
  if not @allows(change) { return self }
  match change {
    :move_to(:repaired) => Progress {
      stage: :repaired,
      boards: @boards.map(board => {
        if board.condition == :rotten {
          Board { ..board, condition: :replaced(now) }
        } else {
          board
        }
      }),
    }
    :move_to(stage) => Progress { ..self, stage }
    :mark_rot(lumber) => Progress {
      stage: if @stage is :old_roof | :tearing_off { @stage } else { :stripped },
      boards: @boards + [Board { lumber, condition: :rotten }],
    }
    :replace_board(b) => Progress {
      ..self,
      boards: @boards.with_item_at(b, Board { ..@boards[b], condition: :replaced(now) }),
    }
    :add_replaced_board(lumber) => Progress {
      ..self,
      boards: @boards + [Board { lumber, condition: :replaced(now) }],
    }
    :strike_board(b) => Progress {
      ..self,
      boards: @boards.with_item_at(b, Board { ..@boards[b], condition: :struck_out }),
    }
  }
}

// Rot can be in any section, but no board has gone in under an old roof.
pub spec fn Progress.allows_move(self, b: Int, target: Progress) -> Bool {
  board = @boards.get(b) else return false
  board.condition == :rotten or (board.condition is :replaced(_) and target.stage != :old_roof)
}

// The row that's left behind names the next mark in `target`, which is section `to`.
pub spec fn Progress.after_giving(self, b: Int, to: Size, target: Progress) -> Progress {
  board = @boards.get(b) else return self
  mark = Size.of(target.boards.size) else return self
  Progress {
    ..self,
    boards: @boards.with_item_at(b, Board { ..board, condition: :moved(to, mark) }),
  }
}

// The board arrives just as it was, and rot is never left under a deck that has passed.
pub spec fn Progress.after_taking(self, b: Int, source: Progress) -> Progress {
  board = source.boards.get(b) else return self
  is_reopened = board.condition == :rotten and @stage is :repaired | :waterproofed | :shingled
  Progress { stage: if is_reopened { :stripped } else { @stage }, boards: @boards + [board] }
}

pub spec fn billable_count(section: Section) -> Int {
  section.boards.count(board => board.condition is :replaced(_))
}

pub spec fn boards_billed_by(change: Change, section: Section) -> Int {
  match change {
    :replace_board(_) | :add_replaced_board(_) => 1
    :move_to(:repaired) => section.boards.count(board => board.condition == :rotten)
    :strike_board(b) if section.boards.get(b)?.condition is some(:replaced(_)) => -1
    else => 0
  }
}
