// The brief's promises, followed from the foreman's tap to what he's shown. The page calls none of
// this. Each function makes the calls that the page would, and claims that the promise was kept.
import ./deadline { Limits }
import ./estimate { rot_always_adds }
import ./forecast { forecast, open_work, open_work_in }
import ./pace { Paces }
import ./pace_rules { pace_for, same_steps }
import ./section { Lumber }
import ./tally { Tally }

// Unrepaired rot always adds a board's work to the estimate, at whatever paces the page then
// learns. So finding it never makes a section fit that didn't.
pub fn rot_adds_to_estimate(before: Tally, limits: Limits, index: Size, lumber: Lumber) -> Bool {
  require index < before.sections.size
  claim succeeds and result

  var after = copy before
  after.apply(:section(index, :mark_rot(lumber)))
  (was, now) = (forecast(before, limits), forecast(after, limits))
  proof same_steps(before, after)
  proof same_paces(was.paces, now.paces)
  proof one_section_changed(before, after, was.paces, index)
  proof rot_always_adds(
    before.sections[index],
    after.sections[index],
    lumber,
    before.stopwatches[index].headway,
    was.paces,
  )
  prove now.exposed >= was.exposed
  prove every i, prospect in now.sections { not prospect.fits or was.sections[i].fits }
  now.paces == was.paces
    and now.exposed_with(index) >= was.exposed_with(index) + was.paces.board
    and now.exposed >= was.exposed
    and every i, prospect in now.sections { not prospect.fits or was.sections[i].fits }
}

// The section that's suggested can be opened, and doing so brings no warning.
pub fn advice_is_safe_to_take(before: Tally, limits: Limits) -> Bool {
  claim succeeds and result

  was = forecast(before, limits)
  :open(index) = was.verdict() else return true
  var after = copy before
  after.apply(:section(index, :move_to(:tearing_off)))
  now = forecast(after, limits)
  proof same_steps(before, after)
  proof same_paces(was.paces, now.paces)
  proof one_section_changed(before, after, was.paces, index)
  prove now.exposed == was.exposed_with(index)
  prove now.sections[index].need.stage == :tearing_off
  now.verdict() is :hold | :open(_)
}

proof fn same_paces(a: Paces, b: Paces) {
  require pace_for(:strip, a) == pace_for(:strip, b)
  require pace_for(:deck, a) == pace_for(:deck, b)
  require pace_for(:board, a) == pace_for(:board, b)
  require pace_for(:waterproof, a) == pace_for(:waterproof, b)
  require pace_for(:shingle, a) == pace_for(:shingle, b)
  claim a == b
}

proof fn one_section_changed(before: Tally, after: Tally, paces: Paces, index: Int) {
  require 0 <= index < before.sections.size == after.sections.size
  require every i, section in before.sections {
    i == index or (after.sections[i] == section and after.stopwatches[i] == before.stopwatches[i])
  }

  claim open_work(after, paces) - open_work_in(after, paces, index)
    == open_work(before, paces) - open_work_in(before, paces, index)

  sum_differs_at(
    range_list(0, before.sections.size),
    index,
    i => open_work_in(after, paces, i),
    i => open_work_in(before, paces, i),
  )
}
