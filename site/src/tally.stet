// The state of the roof and the crew at one moment, which is worked out from the foreman's taps.
import ./crew { Crew }
import ./day { Stamp }
import ./pace { Paces, Timing }
import ./pace_rules { all_steps, are_learned_from, done_alone, learned, overdue_among, same_steps }
import ./section { Lumber, Refusal, Section, SquareFeet }
import ./stage { Stage }
import ./stopwatch { Stopwatch, share_out, start_headway_over, take_board_from_headway }
import ./stopwatch_rules {
  gains_at_most, marks_shared_steps, resets_stopwatches, shares_evenly, takes_board_out_of_headway,
}
import ./tap_rules {
  Progress, bills_what_went_in, does_what_it_says, finishes_step, is_allowed, keeps_billed_boards,
  leaves_other_sections, progress_of,
}
import ./taps { Change, Tap }
import ./timing_rules {
  adds_only_possible_timing, is_repair_of, marks_patches, times_finished_step, times_repair_so_far,
}

part tally_boards, tally_timing

pub type Tally {
  pub readonly now: Stamp,
  pub readonly sections: List<Section>,
  pub readonly stopwatches: List<Stopwatch>,
  pub readonly usual: Paces,
  pub readonly timings: List<Timing> = [],
  pub readonly crew: Crew = 0,
  // The size of the crew before it last came down, for a break or for the night.
  pub readonly resting: Crew = 0,
  spent_shingling: Size = 0,
  // The whole crew's work since any section last finished a step.
  pub readonly since_last_step: Size = 0,
  // These sections were opened again for a board. A patch says nothing about a whole section's
  // pace.
  pub readonly patched: Set<Size> = Set(),
}
  claim @stopwatches.size == @sections.size
  claim every i, watch in @stopwatches {
    watch.boards_so_far is none or @sections[i].stage != :old_roof
  }
  // However many sections are open, no minute of the crew's is headway in two of them.
  claim @stopwatches.sum(watch => watch.headway) <= @since_last_step

pub fn Tally.new(areas: [SquareFeet], usual: Paces, now: Stamp) -> Tally {
  claim result.now == now and result.usual == usual
  claim result.crew == 0 and result.since_last_step == 0 and result.timings.is_empty()
  claim result.patched.is_empty() and every watch in result.stopwatches { watch == Stopwatch {} }
  claim result.sections.size == areas.size
  claim every i, section in result.sections {
    section.area == areas[i] and progress_of(section) == Progress {}
  }

  sections = areas.map(area => Section(area))
  Tally { now, usual, sections, stopwatches: List.filled(areas.size, Stopwatch {}) }
}

// Lets time pass. If the clock is set back within a day, the tally waits for it to catch up.
pub fn Tally.run_until(edit self, now: Stamp) {
  // Only a tap can cover a section or replace a board.
  claim @sections == old @sections
  claim @now.date == now.date and @now.second >= now.second
  claim if now.date != old @now.date { @crew == 0 and @timings.is_empty() }
  claim @usual == old @usual and identical(@patched, old @patched)

  // Time is counted once, for those who were on the roof, and none of it is carried overnight.
  spec possible = max(0, now.second - old @now.second) * old @crew
  claim if now.date == old @now.date {
    @now.second == max(now.second, old @now.second)
      and @crew == old @crew
      and @timings == old @timings
      and @since_last_step == old @since_last_step + possible
  } else {
    @now == now and @since_last_step == 0 and every watch in @stopwatches { watch == Stopwatch {} }
  }

  // The stopwatches' rules are in stopwatch_rules.stet.
  claim gains_at_most(possible, old self, self)
  claim if now.date == old @now.date { shares_evenly(possible, old self, self) }
  claim if now.date == old @now.date { marks_shared_steps(possible, old self, self) }

  if now.date != @now.date {
    @start_day(now)
  } else if now.second > @now.second {
    @put_in((now.second - @now.second) * @crew)
    @now = now
  }
}

fn Tally.start_day(edit self, now: Stamp) {
  @now = now
  @set_crew(0)
  @timings = []
  @spent_shingling = 0
  @since_last_step = 0
  @stopwatches = List.filled(@sections.size, Stopwatch {})
}

// The crew works on the open sections, and is taken to shingle when none is open.
fn Tally.put_in(edit self, work: Size) {
  @since_last_step += work
  open_count = @sections.count(section => section.stage.is_open())
  if open_count > 0 {
    share_out(edit @stopwatches, @sections, open_count, work)
  } else if @sections.any(section => section.stage == :waterproofed) {
    @spent_shingling += work
  }
}

fn Tally.set_crew(edit self, workers: Crew) {
  if workers == 0 and @crew > 0 { @resting = @crew }
  @crew = workers
}

pub fn Tally.apply(edit self, tap: Tap) {
  claim succeeds == is_allowed(tap, old @sections)
  claim if fails { identical(self, old self) }
  claim @now == old @now and @usual == old @usual
  claim @crew == if tap is :crew(workers) { workers } else { old @crew }
  claim @resting == if tap == :crew(0) and old @crew > 0 { old @crew } else { old @resting }

  // The stages, the boards and the bill. These are in tap_rules.stet.
  claim @sections.size == old @sections.size
  claim if succeeds { does_what_it_says(tap, @now, old @sections, @sections) }
  claim if succeeds { bills_what_went_in(tap, old @sections, @sections) }
  claim leaves_other_sections(tap, old @sections, @sections)
  claim keeps_billed_boards(tap, old @sections, @sections)

  // The steps that are under way. These are in stopwatch_rules.stet.
  claim @since_last_step == if succeeds and finishes_step(tap) { 0 } else { old @since_last_step }
  claim if succeeds { resets_stopwatches(tap, old self, self) }
  claim if succeeds { takes_board_out_of_headway(tap, old self, self) }

  // What the pace is learned from. These are in timing_rules.stet.
  claim if succeeds { times_finished_step(tap, old self, self) }
  claim if succeeds { adds_only_possible_timing(tap, old self, self) }
  claim if succeeds { times_repair_so_far(tap, old self, self) }
  claim if succeeds { marks_patches(tap, old self, self) }

  match tap {
    :crew(workers) => @set_crew(workers)
    :section(index, change) => @change_section(index, change)
    :move_board(from, board, to) => @move_board(from, board, to)
  }
}

fn Tally.change_section(edit self, index: Size, change: Change) {
  if index >= @sections.size { fail Refusal.no_such_section }
  match change {
    :move_to(stage) => @advance(index, stage)
    :mark_rot(lumber) => @mark_rot(index, lumber)
    :replace_board(board) => @replace_board(index, board)
    :add_replaced_board(lumber) => @sections[index].add_replaced_board(lumber, @now)
    :strike_board(board) => @sections[index].strike_board(board)
  }
}

fn Tally.advance(edit self, index: Size, stage: Stage) {
  @sections[index].advance_to(stage, @now)
  proof if stage == :repaired { same_steps(old self, self) }
  if stage != :tearing_off { @finish_step(index) }
  @stopwatches[index] = Stopwatch { spent: 0, began: @now.second }
}

fn Tally.finish_step(edit self, index: Size) {
  if @timing_of(index, @sections[index].stage) is some(timing) { @timings.push(timing) }
  if @sections[index].stage == :shingled { @spent_shingling = 0 }
  start_headway_over(edit @stopwatches)
  @since_last_step = 0
}
