// The taps on a board that bear on the headway, the timings or another section.
part of tally

fn Tally.mark_rot(edit self, index: Size, lumber: Lumber) {
  edit section = @sections[index]
  if section.stage.has_reached(:repaired) { @patched.add(index) }
  undoes_waterproofing = section.stage == :repaired
  section.mark_rot(lumber)
  if undoes_waterproofing { start_headway_over(edit @stopwatches) }
}

fn Tally.replace_board(edit self, index: Size, number: Size) {
  @sections[index].replace_board(number, @now)
  proof same_steps(old self, self)
  board_work = @paces().board
  prove board_work == learned(all_steps(old self), :board, old @usual)
  @time_boards_so_far(index)
  take_board_from_headway(edit @stopwatches, index, board_work)
}

// A move isn't work, so it times nothing, and leaves the timings that were made.
fn Tally.move_board(edit self, from: Size, number: Size, to: Size) {
  if from == to or max(from, to) >= @sections.size { fail Refusal.no_such_section }
  board = @sections[from].boards.get(number) else fail Refusal.no_such_board
  new_number = @sections[to].boards.size
  match board.condition {
    :rotten => @mark_rot(to, board.lumber)
    :replaced(at) => @sections[to].add_replaced_board(board.lumber, at)
    :struck_out | :moved(_, _) => fail Refusal.no_such_board
  }

  @sections[from].mark_moved(number, to, new_number)
}
