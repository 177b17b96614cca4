// Today's pace, and the timing of the steps that it's learned from.
part of tally

pub fn Tally.paces(self) -> Paces {
  claim are_learned_from(result, all_steps(self), @usual)

  pace.learn_paces(@evidence(), @usual)
}

pub fn Tally.evidence(self) -> List<Timing> {
  claim result == all_steps(self)

  @timings + @overdue_steps()
}

// The steps that were left out and suggest that the usual pace is too slow. A shared one doesn't,
// since it may have been timed at just a part of its work.
pub fn Tally.too_fast_count(self) -> Size {
  pace.unshared(@timings).count(timing => not timing.is_believable(@usual))
}

// A tear-off or a repair's boards that have run over their time are bad news already, so they count
// before the step is tapped.
fn Tally.overdue_steps(self) -> List<Timing> {
  claim result == overdue_among(self, @sections.size)

  expected = pace.learn_paces(@timings, @usual)
  var overdue = List<Timing>()
  for i in 0..@sections.size {
    invariant overdue == overdue_among(self, i)

    step = @step_so_far(i) else continue
    if step.work > expected.work_for(step.chore, step.amount) { overdue.push(step) }
  }

  overdue
}

fn Tally.step_so_far(self, index: Size) -> Timing? {
  (section, watch) = (@sections[index], @stopwatches[index])
  if section.stage != :tearing_off { return watch.boards_so_far }
  Timing { chore: :strip, amount: section.area, work: try watch.spent, is_shared: watch.is_shared }
}

// A deck check isn't timed here, since it counts only when it's tapped.
fn Tally.time_boards_so_far(edit self, index: Size) {
  if @sections[index].stage != :stripped { return }
  timing = @timing_of(index, :repaired) else return
  if timing.chore == :board { @stopwatches[index].boards_so_far = timing }
}

// What a section's step says about the crew's pace, if it ends now, in this stage.
fn Tally.timing_of(self, index: Size, ends_in: Stage) -> Timing? {
  if @patched.has(index) { return none }
  section = @sections[index]
  watch = @stopwatches[index]
  (area, is_shared) = (section.area, watch.is_shared)
  match ends_in {
    :old_roof | :tearing_off => none
    :stripped => Timing { chore: :strip, amount: area, work: try watch.spent, is_shared }
    :repaired => {
      began = Stamp { ..@now, second: watch.began }
      @repair_timing(section, began, try @without_waiting(watch), is_shared)
    }
    :waterproofed => Timing {
      chore: :waterproof,
      amount: area,
      work: try @without_waiting(watch),
      is_shared,
    }
    :shingled => Timing { chore: :shingle, amount: area, work: @spent_shingling }
  }
}

// A bare section collects its share even while it waits for the crew to finish elsewhere.
fn Tally.without_waiting(self, watch: Stopwatch) -> Size? {
  spent = try watch.spent
  if watch.is_shared { min(spent, @since_last_step) } else { spent }
}

// A sound deck times the check. On any other, the boards took whatever the check doesn't explain.
fn Tally.repair_timing(
  self,
  section: Section,
  began: Stamp,
  spent: Size,
  is_shared: Bool,
) -> Timing {
  claim result.is_shared == is_shared
  claim is_repair_of(
    result,
    section,
    began,
    spent,
    if is_shared { all_steps(self) } else { done_alone(@timings) },
    @usual,
  )

  // A board that went in during the tear-off took none of this step's time.
  boards = section.boards.count(board => board.was_replaced_later_that_day(began))
  if boards == 0 {
    return Timing { chore: :deck, amount: section.area, work: spent, is_shared }
  }

  // If shared steps could slow an unshared step's check, they would make its boards look faster.
  paces = if is_shared { @paces() } else { pace.learn_paces(pace.unshared(@timings), @usual) }
  Timing {
    chore: :board,
    amount: boards,
    work: max(0, spent - paces.work_for(:deck, section.area)),
    is_shared,
  }
}
