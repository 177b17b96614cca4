// The brief's promises, followed from the foreman's tap to what he's shown. The page calls none of
// this. Each function makes the calls that the page would, and claims that the promise was kept.
import ./agenda { Agenda, agenda_at }
import ./bill { Charge, Prices, charges, total }
import ./crew_plan { CrewPlan }
import ./day { Stamp }
import ./deadline { Limits }
import ./decision { moves_stay_on_roof }
import ./diary_rules { moves_stay_within, progress_in }
import ./estimate { is_need_of, rot_always_adds, work_left }
import ./forecast { Forecast, forecast, open_work, open_work_in }
import ./job { Entry, Job }
import ./pace { Pace, Paces }
import ./pace_rules { same_paces, same_steps }
import ./roof { Part }
import ./section { Lumber }
import ./shift { Shift }
import ./shift_rules { done_by, more_time_does_no_less, same_shift, whole_crew_works }
import ./tally { Tally }

// The page writes a tap in the diary and replays that. It gets what the tap would have made of the
// tally, so whatever is claimed of a tap on a tally holds on the page.
pub fn recording_is_applying(job: Job, entry: Entry) -> ProofOnly<Bool> {
  claim if succeeds { result }

  var tally = job.tally_at(entry.at), after = copy job
  tally.apply(entry.tap)
  after.record(entry)
  shown = after.tally_at(entry.at)
  proof_only(identical(shown, tally))
}

// Unrepaired rot always adds a board's work to the estimate, at whatever paces the page then
// learns. So finding it never makes a section fit that didn't.
pub fn rot_adds_to_estimate(
  before: Tally,
  limits: Limits,
  agenda: Agenda,
  index: Size,
  lumber: Lumber,
) -> Bool {
  require index < before.sections.size
  claim succeeds and result

  var after = copy before
  after.apply(:section(index, :mark_rot(lumber)))
  (was, now) = (forecast(before, limits, agenda), forecast(after, limits, agenda))
  proof same_steps(before, after)
  proof same_paces(was.paces, now.paces)
  proof same_shift(was.shift, now.shift, before, after, agenda)
  proof others_need_no_less(before, after, was.paces, index)
  proof rot_always_adds(
    before.sections[index],
    after.sections[index],
    lumber,
    before.stopwatches[index].headway,
    was.paces,
  )
  prove every i, prospect in now.sections { not prospect.fits or was.sections[i].fits }
  now.paces == was.paces
    and now.exposed_with(index) >= was.exposed_with(index) + was.paces.board
    and now.exposed >= was.exposed
    and every i, prospect in now.sections { not prospect.fits or was.sections[i].fits }
}

// No break or departure swallows that work: a board more always ends later.
pub fn a_board_ends_later(shift: Shift, work: Size, board: Pace) -> Bool {
  claim result

  sooner = shift.finish(work) else return true
  later = shift.finish(work + board) else return false
  later > sooner
}

// The section that's suggested can be opened, and doing so brings no warning.
pub fn advice_is_safe_to_take(before: Tally, limits: Limits, agenda: Agenda) -> Bool {
  claim succeeds and result

  was = forecast(before, limits, agenda)
  :open(index) = was.verdict() else return true
  var after = copy before
  after.apply(:section(index, :move_to(:tearing_off)))
  now = forecast(after, limits, agenda)
  proof same_steps(before, after)
  proof same_shift(was.shift, now.shift, before, after, agenda)
  proof one_section_changed(before, after, was.paces, index)
  prove now.deadline is some(end) and now.exposed <= done_by(now.shift, end.second - now.margin)
  proof if now.deadline is some(end) {
    more_time_does_no_less(now.shift, end.second - now.margin, end.second)
  }

  now.verdict() is :hold | :open(_)
}

// A section fits exactly when the time that's shown for it leaves the margin, unless it's a break.
pub fn fitting_is_finishing(tally: Tally, limits: Limits, agenda: Agenda, index: Size) -> Bool {
  require index < tally.sections.size and tally.sections[index].stage == :old_roof
  claim result

  outlook = forecast(tally, limits, agenda)
  fits = outlook.sections[index].fits
  end = outlook.deadline else return not fits
  finish = outlook.finish(outlook.exposed_with(index)) else return not fits
  latest = end.second - outlook.margin
  proof if finish <= latest {
    more_time_does_no_less(outlook.shift, finish, latest)
  } else {
    more_time_does_no_less(outlook.shift, latest, finish - 1)
  }

  fits == (agenda.back_at is none and finish <= latest)
}

// A plan never makes a section fit that wouldn't without it, and never by itself changes the count,
// the pace, or the boards that the bill is made from.
pub fn plan_only_holds_back(job: Job, now: Stamp) -> ProofOnly<Bool> {
  claim result

  tally = job.tally_at(now)
  unplanned = Job { ..job, crew_plan: CrewPlan {} }.tally_at(now)
  planned = forecast(tally, job.limits, agenda_at(tally.now, job.crew_plan, job.diary))
  plain = forecast(tally, job.limits, agenda_at(tally.now, CrewPlan {}, job.diary))
  proof same_paces(planned.paces, plain.paces)
  proof if plain.deadline is some(end) { whole_crew_works(plain.shift, end.second - plain.margin) }
  proof_only(
    identical(tally, unplanned)
      and (planned.crew, planned.paces, planned.exposed) == (plain.crew, plain.paces, plain.exposed)
      and every i, prospect in planned.sections { not prospect.fits or plain.sections[i].fits },
  )
}

// The homeowner pays only for lumber that the foreman tapped or moved into that very section, and
// for no more boards than he put there. Each board that the diary says went in is charged once.
pub fn bill_follows_diary(job: Job, now: Stamp) -> ProofOnly<Bool> {
  claim result

  sections = job.tally_at(now).sections
  billed = charges(sections, job.prices)
  prove every charge in billed {
    was_tapped_in(job.diary, sections.size, charge.section, charge.board, charge.lumber)
  } by {
    boards_come_from_taps(job.diary, sections.size, charge.section, charge.board)
  }

  proof_only(
    (every charge in billed {
      was_tapped_in(job.diary, sections.size, charge.section, charge.board, charge.lumber)
    })
      and every s in 0..sections.size {
        every b, board in progress_in(job.diary, sections.size, s).boards {
          billed.count(charge => charge.section == s and charge.board == b)
            == if board.condition is :replaced(_) { 1 } else { 0 }
        }
      }
  )
}

spec fn was_tapped_in(
  diary: [Entry],
  section_count: Int,
  section: Int,
  board: Int,
  lumber: Lumber,
) -> Bool {
  added = lumber_added(diary, section_count, section)
  board < added.size and added.has(lumber)
}

// The lumber of each tap that marked a board in this section, billed one to it or moved one there.
spec fn lumber_added(diary: [Entry], section_count: Int, section: Int) -> [Lumber] {
  last = diary.last() else return []
  earlier = diary[..diary.size - 1]
  before = lumber_added(earlier, section_count, section)
  match last.tap {
    :section(index, :mark_rot(lumber) | :add_replaced_board(lumber)) if index == section =>
      before + [lumber]
    :move_board(from, b, to) if to == section => {
      board = progress_in(earlier, section_count, from).boards.get(b) else return before
      before + [board.lumber]
    }
    else => before
  }
}

// A move never changes the bill's total, or how many boards are on it.
pub fn moving_keeps_bill(before: Tally, prices: Prices, from: Size, board: Size, to: Size) -> Bool {
  claim if succeeds { result }

  var after = copy before
  after.apply(:move_board(from, board, to))
  prove after.sections
    == before.sections.with_item_at(from, after.sections[from]).with_item_at(to, after.sections[to])
  (was, now) = (charges(before.sections, prices), charges(after.sections, prices))
  total(now) == total(was) and now.size == was.size
}

// A move never by itself changes today's pace, or any timing that it's learned from.
pub fn moving_keeps_pace(before: Tally, from: Size, board: Size, to: Size) -> Bool {
  claim if succeeds { result }

  var after = copy before
  after.apply(:move_board(from, board, to))
  (was, now) = (before.paces(), after.paces())
  proof same_steps(before, after)
  now == was and after.evidence() == before.evidence()
}

// New measurements lose no board, move none and bill none anew.
pub fn remeasuring_keeps_boards(job: Job, parts: List<Part>, now: Stamp) -> Bool {
  require not parts.is_empty()
  claim if succeeds and moves_stay_on_roof(job) { result }

  var measured = copy job
  measured.remeasure(parts)
  (before, after) = (job.tally_at(now).sections, measured.tally_at(now).sections)
  proof if moves_stay_on_roof(job) {
    prove moves_stay_within(job.diary, after.size)
    prove every i in 0..before.size {
      progress_in(job.diary, before.size, i) == progress_in(job.diary, after.size, i)
    } by {
      same_on_either_roof(job.diary, before.size, after.size, i)
    }

    prove every i, section in before { i < after.size or section.boards.is_empty() } by {
      untapped_is_empty(job.diary, after.size, i)
    }
  }

  every i, section in before {
    if i < after.size {
      after[i].boards == section.boards and after[i].stage == section.stage
    } else {
      section.boards.is_empty()
    }
  }
}

proof fn boards_come_from_taps(diary: [Entry], section_count: Int, section: Int, board: Int) {
  spec boards = progress_in(diary, section_count, section).boards
  claim boards.size <= lumber_added(diary, section_count, section).size
  claim if boards.get(board) is some(found) {
    was_tapped_in(diary, section_count, section, board, found.lumber)
  }

  if not diary.is_empty() {
    boards_come_from_taps(diary[..diary.size - 1], section_count, section, board)
  }
}

proof fn same_on_either_roof(diary: [Entry], one_count: Int, other_count: Int, section: Int) {
  require moves_stay_within(diary, one_count) and moves_stay_within(diary, other_count)
  claim progress_in(diary, one_count, section) == progress_in(diary, other_count, section)

  if diary.last() is some(last) {
    earlier = diary[..diary.size - 1]
    same_on_either_roof(earlier, one_count, other_count, section)
    if last.tap is :move_board(from, _, to) {
      same_on_either_roof(earlier, one_count, other_count, from)
      same_on_either_roof(earlier, one_count, other_count, to)
    }
  }
}

proof fn untapped_is_empty(diary: [Entry], section_count: Int, section: Int) {
  claim section < section_count
    or (any entry in diary { entry.tap is :section(index, _) and index == section })
    or progress_in(diary, section_count, section).boards.is_empty()

  if not diary.is_empty() {
    untapped_is_empty(diary[..diary.size - 1], section_count, section)
  }
}

proof fn one_section_changed(before: Tally, after: Tally, paces: Paces, index: Int) {
  require 0 <= index < before.sections.size == after.sections.size
  require every i, section in before.sections {
    i == index or (after.sections[i] == section and after.stopwatches[i] == before.stopwatches[i])
  }

  claim open_work(after, paces) - open_work_in(after, paces, index)
    == open_work(before, paces) - open_work_in(before, paces, index)

  sum_differs_at(
    range_list(0, before.sections.size),
    index,
    i => open_work_in(after, paces, i),
    i => open_work_in(before, paces, i),
  )
}

proof fn others_need_no_less(before: Tally, after: Tally, paces: Paces, index: Int) {
  require 0 <= index < before.sections.size == after.sections.size
  require every i in 0..before.sections.size {
    i == index or open_work_in(after, paces, i) >= open_work_in(before, paces, i)
  }

  claim open_work(after, paces) - open_work_in(after, paces, index)
    >= open_work(before, paces) - open_work_in(before, paces, index)

  indexes = range_list(0, before.sections.size)
  sum_le(
    indexes,
    i => if i == index { open_work_in(after, paces, i) } else { open_work_in(before, paces, i) },
    i => open_work_in(after, paces, i),
  )
}
