// What's promised of the spare boards. promises.stet says how a promise works.
import ./agenda { Agenda }
import ./deadline { Limits }
import ./estimate { is_need_of, work_left }
import ./forecast { Forecast, forecast, open_work_in }
import ./pace_rules { all_steps, same_paces, same_steps }
import ./section { Lumber }
import ./shift_rules { done_by, same_shift }
import ./spare_boards { setbacks_in, spare_boards, work_added, work_in }
import ./tally { Tally }

// The foreman can mark as many boards as the banner has time for, in any of the sections that it
// names, and the one that's suggested still fits.
pub fn spare_boards_fit(
  before: Tally,
  limits: Limits,
  agenda: Agenda,
  marks: [(Size, Lumber)],
) -> Bool {
  claim succeeds and result

  was = forecast(before, limits, agenda)
  :open(advised) = was.verdict() else return true
  if marks.size > spare_boards(was, was.exposed_with(advised)) { return true }
  var after = copy before, counts = List.filled(before.sections.size, Size(0))
  for marked, (index, lumber) in marks {
    invariant counts.sum() == marked and is_marked(before, after, counts)
    invariant all_steps(after) == all_steps(before)
    invariant every i, count in counts {
      count == 0 or i == advised or before.sections[i].stage.is_open()
    }

    section = before.sections.get(index) else return true
    if index != advised and not section.stage.is_open() { return true }
    spec last = after
    after.apply(:section(index, :mark_rot(lumber)))
    proof same_steps(last, after)
    counts[index] += 1
  }

  now = forecast(after, limits, agenda)
  setbacks = setbacks_in(was)
  proof same_paces(was.paces, now.paces)
  proof same_shift(was.shift, now.shift, before, after, agenda)
  proof marks_add_no_more(before, after, was, counts, setbacks.by_section, advised, counts.size)
  spec added = counts[advised] * was.paces.board
  prove work_left(after.sections[advised], 0, was.paces)
    == was.sections[advised].need.work() + added
  prove if marks.size == 0 {
    every count in counts { count == 0 }
  }

  prove if marks.size == 0 { now.exposed == was.exposed } by {
    sum_same(
      range_list(0, counts.size),
      i => open_work_in(after, was.paces, i),
      i => open_work_in(before, was.paces, i),
    )
  }

  // The work has grown by no more than the worst case, and there was time for that.
  spec worst = work_added(counts, was.paces.board, setbacks.by_section) + setbacks.once
  prove now.exposed + added <= was.exposed + worst
  prove was.deadline is some(end)
    and (marks.size == 0
      or was.exposed_with(advised) + worst <= done_by(was.shift, end.second - was.margin))
  prove now.deadline is some(end)
    and now.exposed + work_left(after.sections[advised], 0, was.paces)
      <= done_by(now.shift, end.second - now.margin)
  now.sections[advised].fits
}

// `counts` has the rotten boards that each section has gained.
spec fn is_marked(before: Tally, after: Tally, counts: [Size]) -> Bool {
  can_reopen = any section in before.sections { section.stage == :repaired }
  (after.now, after.crew, after.resting) == (before.now, before.crew, before.resting)
    and after.usual == before.usual
    and counts.size == before.sections.size == after.sections.size
    and every i, count in counts {
      (was, now) = (before.sections[i], after.sections[i])
      (had, has) = (before.stopwatches[i].headway, after.stopwatches[i].headway)
      now.area == was.area
        and now.stage == (if count > 0 and was.stage == :repaired { :stripped } else { was.stage })
        and now.boards.size == was.boards.size + count
        and now.boards.count(it => it.condition == :rotten)
          == was.boards.count(it => it.condition == :rotten) + count
        and (has == had or (can_reopen and has == 0 and counts.sum() > 0))
    }
}

// Over the first `end` sections, the marks add no more work than the forecast allowed for them.
proof fn marks_add_no_more(
  before: Tally,
  after: Tally,
  was: Forecast,
  counts: [Size],
  setbacks: [Size],
  advised: Int,
  end: Int,
) {
  require is_marked(before, after, counts) and 0 <= end <= counts.size
  require counts.size == was.sections.size == setbacks.size
  require 0 <= advised < counts.size and before.sections[advised].stage == :old_roof
  require every i, count in counts {
    count == 0 or i == advised or before.sections[i].stage.is_open()
  }

  require every i, it in was.sections {
    is_need_of(it.need, before.sections[i], before.stopwatches[i].headway, was.paces)
  }

  spec can_reopen = any section in before.sections { section.stage == :repaired }

  require every i, it in was.sections {
    (it.need.stage != :repaired or setbacks[i] == it.need.deck_check)
      and (it.need.stage != :stripped or can_reopen or setbacks[i] == it.need.credit)
  }

  claim range_list(0, end).sum(i => open_work_in(after, was.paces, i))
      + (if advised < end { counts[advised] * was.paces.board } else { 0 })
    <= range_list(0, end).sum(i => open_work_in(before, was.paces, i))
      + range_list(0, end).sum(i => work_in(counts[i], was.paces.board, setbacks[i]))
      + (if can_reopen { was.sections[..end].sum(it => it.need.credit) } else { 0 })

  if end > 0 {
    marks_add_no_more(before, after, was, counts, setbacks, advised, end - 1)
  }
}
