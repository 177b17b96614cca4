// One section of a roof: how far along it is, and the rotten boards that were found in it.
import json { Json }
import ./day { Stamp }
import ./stage { Stage }

pub type SquareFeet = Int where it >= 1

pub table Lumber | label: Str {
  plywood        | "Plywood sheet"
  plank          | "Deck plank"
  fascia         | "Fascia board"
}

Lumber is Json

// A board that's struck out or moved leaves its row behind, so that the others keep their numbers.
pub type Condition = rotten | replaced(Stamp) | struck_out | moved(section: Size, board: Size)

pub data Board { lumber: Lumber, condition: Condition }

pub fn Board.is_rotten(self) -> Bool {
  claim result == (@condition == :rotten)

  @condition is :rotten
}

pub fn Board.is_replaced(self) -> Bool {
  claim result == (@condition is not :rotten | :struck_out | :moved(_, _))

  @condition is :replaced(_)
}

pub fn Board.is_gone(self) -> Bool {
  claim result == (@condition is not :rotten | :replaced(_))

  @condition is :struck_out | :moved(_, _)
}

pub fn Board.was_replaced_later_that_day(self, start: Stamp) -> Bool {
  @condition is :replaced(at) and at.date == start.date and at.second > start.second
}

pub type Refusal = out_of_order | not_stripped | no_such_section | no_such_board

pub type Section {
  pub readonly area: SquareFeet,
  pub readonly stage: Stage = :old_roof,
  pub readonly boards: List<Board> = [],
}
  // Known rot is never covered over.
  claim if @stage is :repaired | :waterproofed | :shingled {
    every board in @boards { board.condition != :rotten }
  }
  // No change resizes a section, drops a board or alters its lumber, which sets its price.
  claim every method {
    @area == old @area
      and @boards.size >= old @boards.size
      and every i, before in old @boards { @boards[i].lumber == before.lumber }
  }

pub fn Section.new(area: SquareFeet) -> Section {
  claim result.area == area and result.stage == :old_roof and result.boards.is_empty()

  Section { area }
}

pub fn Section.rotten_count(self) -> Size { @boards.count(board => board.is_rotten()) }

// Calling a section repaired says that all of its rotten boards have been replaced.
pub fn Section.advance_to(edit self, stage: Stage, now: Stamp) {
  claim succeeds == (old @stage.next() == stage)
  claim if fails { identical(self, old self) } else { @stage == stage }
  claim @boards.size == old @boards.size
  claim every i, before in old @boards {
    if succeeds and stage == :repaired and before.is_rotten() {
      @boards[i] == Board { ..before, condition: :replaced(now) }
    } else {
      @boards[i] == before
    }
  }

  claim if succeeds and stage == :repaired {
    @boards.count(board => board.condition is :replaced(_))
      == old @boards.count(board => board.condition is :replaced(_))
        + old @boards.count(board => board.condition == :rotten)
  }

  if @stage.next() != stage { fail Refusal.out_of_order }
  if stage == :repaired {
    for edit board in @boards {
      if board.is_rotten() { board.condition = :replaced(now) }
    }
  }

  @stage = stage
}

// Rot in a deck that had passed means taking off whatever was laid on it.
pub fn Section.mark_rot(edit self, lumber: Lumber) {
  claim @boards == old @boards + [Board { lumber, condition: :rotten }]
  claim @stage
    == if old @stage is :repaired | :waterproofed | :shingled { :stripped } else { old @stage }

  if @stage.has_reached(:repaired) { @stage = :stripped }
  @boards.push(Board { lumber, condition: :rotten })
}

pub fn Section.replace_board(edit self, index: Size, now: Stamp) {
  claim succeeds
    == (@stage.is_open() and index < old @boards.size and old @boards[index].is_rotten())
  claim if fails { identical(self, old self) } else { @boards[index].condition == :replaced(now) }
  claim @boards.size == old @boards.size
  claim every i, before in old @boards { i == index or @boards[i] == before }
  claim @stage == old @stage

  if not @stage.is_open() { fail Refusal.not_stripped }
  if index >= @boards.size or not @boards[index].is_rotten() { fail Refusal.no_such_board }
  @boards[index].condition = :replaced(now)
}

// This is for a board that went in before anyone thought to record it.
pub fn Section.add_replaced_board(edit self, lumber: Lumber, now: Stamp) {
  claim succeeds == (old @stage != :old_roof)
  claim @stage == old @stage
  claim if fails {
    identical(self, old self)
  } else {
    @boards == old @boards + [Board { lumber, condition: :replaced(now) }]
  }

  if @stage == :old_roof { fail Refusal.not_stripped }
  @boards.push(Board { lumber, condition: :replaced(now) })
}

pub fn Section.strike_board(edit self, index: Size) {
  claim succeeds == (index < old @boards.size and not old @boards[index].is_gone())
  claim if fails { identical(self, old self) } else { @boards[index].condition == :struck_out }
  claim @boards.size == old @boards.size
  claim every i, before in old @boards { i == index or @boards[i] == before }
  claim @stage == old @stage

  if index >= @boards.size or @boards[index].is_gone() { fail Refusal.no_such_board }
  @boards[index].condition = :struck_out
}

// `section` and `board` say where it has gone.
pub fn Section.mark_moved(edit self, index: Size, section: Size, board: Size) {
  require index < @boards.size
  claim @boards == old @boards.with_item_at(index, Board {
    ..old @boards[index],
    condition: :moved(section, board),
  })

  claim @stage == old @stage

  @boards[index].condition = :moved(section, board)
}
