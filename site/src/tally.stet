// The state of the roof and the crew at one moment, which is worked out from the foreman's taps.
import ./crew { Crew }
import ./day { Stamp }
import ./pace { Paces, Timing }
import ./pace_rules { all_steps, are_learned_from, done_alone, overdue_among, same_steps }
import ./section { Lumber, Refusal, Section, SquareFeet }
import ./stage { Stage }
import ./stopwatch { Stopwatch, share_out, start_headway_over, take_board_from_headway }
import ./stopwatch_rules {
  gains_at_most, marks_shared_steps, resets_stopwatches, shares_evenly, takes_board_out_of_headway,
}
import ./tap_rules {
  Progress, bills_what_went_in, does_what_it_says, finishes_step, is_allowed, keeps_billed_boards,
  leaves_other_sections, progress_of,
}
import ./taps { Change, Tap }
import ./timing_rules {
  adds_only_possible_timing, is_repair_of, marks_patches, times_finished_step, times_repair_so_far,
}

pub type Tally {
  pub readonly now: Stamp,
  pub readonly sections: List<Section>,
  pub readonly stopwatches: List<Stopwatch>,
  pub readonly usual: Paces,
  pub readonly timings: List<Timing> = [],
  pub readonly crew: Crew = 0,
  // The size of the crew before it last came down, for a break or for the night.
  pub readonly resting: Crew = 0,
  spent_shingling: Size = 0,
  // The whole crew's work since any section last finished a step.
  pub readonly since_last_step: Size = 0,
  // These sections were opened again for a board. A patch says nothing about a whole section's
  // pace.
  pub readonly patched: Set<Size> = Set(),
}
  claim @stopwatches.size == @sections.size
  claim every i, watch in @stopwatches {
    watch.boards_so_far is none or @sections[i].stage != :old_roof
  }
  // However many sections are open, no minute of the crew's is headway in two of them.
  claim @stopwatches.sum(watch => watch.headway) <= @since_last_step

pub fn Tally.new(areas: [SquareFeet], usual: Paces, now: Stamp) -> Tally {
  claim result.now == now and result.usual == usual
  claim result.crew == 0 and result.since_last_step == 0 and result.timings.is_empty()
  claim result.patched.is_empty() and every watch in result.stopwatches { watch == Stopwatch {} }
  claim result.sections.size == areas.size
  claim every i, section in result.sections {
    section.area == areas[i] and progress_of(section) == Progress {}
  }

  sections = areas.map(area => Section(area))
  Tally { now, usual, sections, stopwatches: List.filled(areas.size, Stopwatch {}) }
}

pub fn Tally.paces(self) -> Paces {
  claim are_learned_from(result, all_steps(self), @usual)

  pace.learn_paces(@evidence(), @usual)
}

pub fn Tally.evidence(self) -> List<Timing> {
  claim result == all_steps(self)

  @timings + @overdue_steps()
}

// The steps that were left out and suggest that the usual pace is too slow. A shared one doesn't,
// since it may have been timed at just a part of its work.
pub fn Tally.too_fast_count(self) -> Size {
  pace.unshared(@timings).count(timing => not timing.is_believable(@usual))
}

// A tear-off or a repair's boards that have run over their time are bad news already, so they count
// before the step is tapped.
fn Tally.overdue_steps(self) -> List<Timing> {
  claim result == overdue_among(self, @sections.size)

  expected = pace.learn_paces(@timings, @usual)
  var overdue = List<Timing>()
  for i in 0..@sections.size {
    invariant overdue == overdue_among(self, i)

    step = @step_so_far(i) else continue
    if step.work > expected.work_for(step.chore, step.amount) { overdue.push(step) }
  }

  overdue
}

fn Tally.step_so_far(self, index: Size) -> Timing? {
  (section, watch) = (@sections[index], @stopwatches[index])
  if section.stage != :tearing_off { return watch.boards_so_far }
  Timing { chore: :strip, amount: section.area, work: try watch.spent, is_shared: watch.is_shared }
}

// Lets time pass. If the clock is set back within a day, the tally waits for it to catch up.
pub fn Tally.run_until(edit self, now: Stamp) {
  // Only a tap can cover a section or replace a board.
  claim @sections == old @sections
  claim @now.date == now.date and @now.second >= now.second
  claim if now.date != old @now.date { @crew == 0 and @timings.is_empty() }
  claim @usual == old @usual and identical(@patched, old @patched)

  // Time is counted once, for those who were on the roof, and none of it is carried overnight.
  spec possible = max(0, now.second - old @now.second) * old @crew
  claim if now.date == old @now.date {
    @now.second == max(now.second, old @now.second)
      and @crew == old @crew
      and @timings == old @timings
      and @since_last_step == old @since_last_step + possible
  } else {
    @now == now and @since_last_step == 0 and every watch in @stopwatches { watch == Stopwatch {} }
  }

  // The stopwatches' rules are in stopwatch_rules.stet.
  claim gains_at_most(possible, old self, self)
  claim if now.date == old @now.date { shares_evenly(possible, old self, self) }
  claim if now.date == old @now.date { marks_shared_steps(possible, old self, self) }

  if now.date != @now.date {
    @start_day(now)
  } else if now.second > @now.second {
    @put_in((now.second - @now.second) * @crew)
    @now = now
  }
}

fn Tally.start_day(edit self, now: Stamp) {
  @now = now
  @set_crew(0)
  @timings = []
  @spent_shingling = 0
  @since_last_step = 0
  @stopwatches = List.filled(@sections.size, Stopwatch {})
}

// The crew works on the open sections, and is taken to shingle when none is open.
fn Tally.put_in(edit self, work: Size) {
  @since_last_step += work
  open_count = @sections.count(section => section.stage.is_open())
  if open_count > 0 {
    share_out(edit @stopwatches, @sections, open_count, work)
  } else if @sections.any(section => section.stage == :waterproofed) {
    @spent_shingling += work
  }
}

fn Tally.set_crew(edit self, workers: Crew) {
  if workers == 0 and @crew > 0 { @resting = @crew }
  @crew = workers
}

pub fn Tally.apply(edit self, tap: Tap) {
  claim succeeds == is_allowed(tap, old @sections)
  claim if fails { identical(self, old self) }
  claim @now == old @now and @usual == old @usual
  claim @crew == if tap is :crew(workers) { workers } else { old @crew }
  claim @resting == if tap == :crew(0) and old @crew > 0 { old @crew } else { old @resting }

  // The stages, the boards and the bill. These are in tap_rules.stet.
  claim @sections.size == old @sections.size
  claim if succeeds { does_what_it_says(tap, @now, old @sections, @sections) }
  claim if succeeds { bills_what_went_in(tap, old @sections, @sections) }
  claim leaves_other_sections(tap, old @sections, @sections)
  claim keeps_billed_boards(tap, old @sections, @sections)

  // The steps that are under way. These are in stopwatch_rules.stet.
  claim @since_last_step == if succeeds and finishes_step(tap) { 0 } else { old @since_last_step }
  claim if succeeds { resets_stopwatches(tap, old self, self) }
  claim if succeeds { takes_board_out_of_headway(tap, old self, self) }

  // What the pace is learned from. These are in timing_rules.stet.
  claim if succeeds { times_finished_step(tap, old self, self) }
  claim if succeeds { adds_only_possible_timing(tap, old self, self) }
  claim if succeeds { times_repair_so_far(tap, old self, self) }
  claim if succeeds { marks_patches(tap, old self, self) }

  match tap {
    :crew(workers) => @set_crew(workers)
    :section(index, change) => @change_section(index, change)
    :move_board(from, board, to) => @move_board(from, board, to)
  }
}

fn Tally.change_section(edit self, index: Size, change: Change) {
  if index >= @sections.size { fail Refusal.no_such_section }
  edit section = @sections[index]
  match change {
    :move_to(stage) => {
      section.advance_to(stage, @now)
      proof if stage == :repaired { same_steps(old self, self) }
      if stage != :tearing_off { @finish_step(index) }
      @stopwatches[index] = Stopwatch { spent: 0, began: @now.second }
    }
    :mark_rot(lumber) => @mark_rot(index, lumber)
    :replace_board(board) => {
      section.replace_board(board, @now)
      proof same_steps(old self, self)
      board_work = @paces().board
      prove board_work == pace_rules.learned(all_steps(old self), :board, old @usual)
      @time_boards_so_far(index)
      take_board_from_headway(edit @stopwatches, index, board_work)
    }
    :add_replaced_board(lumber) => section.add_replaced_board(lumber, @now)
    :strike_board(board) => section.strike_board(board)
  }
}

fn Tally.mark_rot(edit self, index: Size, lumber: Lumber) {
  edit section = @sections[index]
  if section.stage.has_reached(:repaired) { @patched.add(index) }
  undoes_waterproofing = section.stage == :repaired
  section.mark_rot(lumber)
  if undoes_waterproofing { start_headway_over(edit @stopwatches) }
}

// A move isn't work, so it times nothing, and leaves the timings that were made.
fn Tally.move_board(edit self, from: Size, number: Size, to: Size) {
  if from == to or max(from, to) >= @sections.size { fail Refusal.no_such_section }
  board = @sections[from].boards.get(number) else fail Refusal.no_such_board
  new_number = @sections[to].boards.size
  match board.condition {
    :rotten => @mark_rot(to, board.lumber)
    :replaced(at) => @sections[to].add_replaced_board(board.lumber, at)
    :struck_out | :moved(_, _) => fail Refusal.no_such_board
  }

  @sections[from].mark_moved(number, to, new_number)
}

// A deck check isn't timed here, since it counts only when it's tapped.
fn Tally.time_boards_so_far(edit self, index: Size) {
  if @sections[index].stage != :stripped { return }
  timing = @timing_of(index, :repaired) else return
  if timing.chore == :board { @stopwatches[index].boards_so_far = timing }
}

fn Tally.finish_step(edit self, index: Size) {
  if @timing_of(index, @sections[index].stage) is some(timing) { @timings.push(timing) }
  if @sections[index].stage == :shingled { @spent_shingling = 0 }
  start_headway_over(edit @stopwatches)
  @since_last_step = 0
}

// What a section's step says about the crew's pace, if it ends now, in this stage.
fn Tally.timing_of(self, index: Size, ends_in: Stage) -> Timing? {
  if @patched.has(index) { return none }
  section = @sections[index]
  watch = @stopwatches[index]
  (area, is_shared) = (section.area, watch.is_shared)
  match ends_in {
    :old_roof | :tearing_off => none
    :stripped => Timing { chore: :strip, amount: area, work: try watch.spent, is_shared }
    :repaired => {
      began = Stamp { ..@now, second: watch.began }
      @repair_timing(section, began, try @without_waiting(watch), is_shared)
    }
    :waterproofed => Timing {
      chore: :waterproof,
      amount: area,
      work: try @without_waiting(watch),
      is_shared,
    }
    :shingled => Timing { chore: :shingle, amount: area, work: @spent_shingling }
  }
}

// A bare section collects its share even while it waits for the crew to finish elsewhere.
fn Tally.without_waiting(self, watch: Stopwatch) -> Size? {
  spent = try watch.spent
  if watch.is_shared { min(spent, @since_last_step) } else { spent }
}

// A sound deck times the check. On any other, the boards took whatever the check doesn't explain.
fn Tally.repair_timing(
  self,
  section: Section,
  began: Stamp,
  spent: Size,
  is_shared: Bool,
) -> Timing {
  claim result.is_shared == is_shared
  claim is_repair_of(
    result,
    section,
    began,
    spent,
    if is_shared { all_steps(self) } else { done_alone(@timings) },
    @usual,
  )

  // A board that went in during the tear-off took none of this step's time.
  boards = section.boards.count(board => board.was_replaced_later_that_day(began))
  if boards == 0 {
    return Timing { chore: :deck, amount: section.area, work: spent, is_shared }
  }

  // If shared steps could slow an unshared step's check, they would make its boards look faster.
  paces = if is_shared { @paces() } else { pace.learn_paces(pace.unshared(@timings), @usual) }
  Timing {
    chore: :board,
    amount: boards,
    work: max(0, spent - paces.work_for(:deck, section.area)),
    is_shared,
  }
}
