// What's promised of the advice. promises.stet says how a promise works.
import ./agenda { Agenda }
import ./deadline { Limits }
import ./estimate { rot_always_adds }
import ./forecast { forecast, open_work, open_work_in }
import ./pace { Pace, Paces }
import ./pace_rules { same_paces, same_steps }
import ./section { Lumber }
import ./shift { Shift }
import ./shift_rules { done_by, more_time_does_no_less, same_shift }
import ./tally { Tally }

// A section fits exactly when the time that's shown for it leaves the margin, unless it's a break.
pub fn fitting_is_finishing(tally: Tally, limits: Limits, agenda: Agenda, index: Size) -> Bool {
  require index < tally.sections.size and tally.sections[index].stage == :old_roof
  claim result

  outlook = forecast(tally, limits, agenda)
  fits = outlook.sections[index].fits
  end = outlook.deadline else return not fits
  finish = outlook.finish(outlook.exposed_with(index)) else return not fits
  latest = end.second - outlook.margin
  proof if finish <= latest {
    more_time_does_no_less(outlook.shift, finish, latest)
  } else {
    more_time_does_no_less(outlook.shift, latest, finish - 1)
  }

  fits == (agenda.back_at is none and finish <= latest)
}

// The section that's suggested can be opened, and doing so brings no warning.
pub fn advice_is_safe_to_take(before: Tally, limits: Limits, agenda: Agenda) -> Bool {
  claim succeeds and result

  was = forecast(before, limits, agenda)
  :open(index) = was.verdict() else return true
  var after = copy before
  after.apply(:section(index, :move_to(:tearing_off)))
  now = forecast(after, limits, agenda)
  proof same_steps(before, after)
  proof same_shift(was.shift, now.shift, before, after, agenda)
  proof one_section_changed(before, after, was.paces, index)
  prove now.deadline is some(end) and now.exposed <= done_by(now.shift, end.second - now.margin)
  proof if now.deadline is some(end) {
    more_time_does_no_less(now.shift, end.second - now.margin, end.second)
  }

  now.verdict() is :hold | :open(_)
}

proof fn one_section_changed(before: Tally, after: Tally, paces: Paces, index: Int) {
  require 0 <= index < before.sections.size == after.sections.size
  require every i, section in before.sections {
    i == index or (after.sections[i] == section and after.stopwatches[i] == before.stopwatches[i])
  }

  claim open_work(after, paces) - open_work_in(after, paces, index)
    == open_work(before, paces) - open_work_in(before, paces, index)

  sum_differs_at(
    range_list(0, before.sections.size),
    index,
    i => open_work_in(after, paces, i),
    i => open_work_in(before, paces, i),
  )
}

// Unrepaired rot always adds a board's work to the estimate, at whatever paces the page then
// learns. So finding it never makes a section fit that didn't.
pub fn rot_adds_to_estimate(
  before: Tally,
  limits: Limits,
  agenda: Agenda,
  index: Size,
  lumber: Lumber,
) -> Bool {
  require index < before.sections.size
  claim succeeds and result

  var after = copy before
  after.apply(:section(index, :mark_rot(lumber)))
  (was, now) = (forecast(before, limits, agenda), forecast(after, limits, agenda))
  proof same_steps(before, after)
  proof same_paces(was.paces, now.paces)
  proof same_shift(was.shift, now.shift, before, after, agenda)
  proof others_need_no_less(before, after, was.paces, index)
  proof rot_always_adds(
    before.sections[index],
    after.sections[index],
    lumber,
    before.stopwatches[index].headway,
    was.paces,
  )
  prove every i, prospect in now.sections { not prospect.fits or was.sections[i].fits }
  now.paces == was.paces
    and now.exposed_with(index) >= was.exposed_with(index) + was.paces.board
    and now.exposed >= was.exposed
    and every i, prospect in now.sections { not prospect.fits or was.sections[i].fits }
}

proof fn others_need_no_less(before: Tally, after: Tally, paces: Paces, index: Int) {
  require 0 <= index < before.sections.size == after.sections.size
  require every i in 0..before.sections.size {
    i == index or open_work_in(after, paces, i) >= open_work_in(before, paces, i)
  }

  claim open_work(after, paces) - open_work_in(after, paces, index)
    >= open_work(before, paces) - open_work_in(before, paces, index)

  indexes = range_list(0, before.sections.size)
  sum_le(
    indexes,
    i => if i == index { open_work_in(after, paces, i) } else { open_work_in(before, paces, i) },
    i => open_work_in(after, paces, i),
  )
}

// No break or departure swallows that work: a board more always ends later.
pub fn a_board_ends_later(shift: Shift, work: Size, board: Pace) -> Bool {
  claim result

  sooner = shift.finish(work) else return true
  later = shift.finish(work + board) else return false
  later > sooner
}
