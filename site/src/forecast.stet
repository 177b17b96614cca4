// Whether the crew can cover what's open in time, and which section it can open next.
import ./agenda { Agenda }
import ./crew { Crew }
import ./day { Second, minute }
import ./deadline { Deadline, Limits }
import ./estimate { Need, is_need_of, work_left }
import ./pace { Paces }
import ./pace_rules { all_steps, are_learned_from }
import ./shift { Shift, planned_shift }
import ./shift_rules { done_by, is_planned }
import ./tally { Tally }

pub type Verdict =
  | watertight  // The whole roof is new and covered.
  | no_deadline
  | no_crew
  | late  // What's open can't be covered by the deadline.
  | tight  // It can, but only by using the margin.
  | work_through  // It's late or tight, but with no more break it would be sooner, and in time.
  | on_break(until: Int)  // It has its margin, if the crew returns on time.
  | hold  // It has its margin, but no other section fits.
  | open(section: Size)

// A section that's marked `fits` may be opened now, though not necessarily along with another.
pub data Prospect { need: Need, fits: Bool }

pub data Forecast {
  now: Second,
  // The count on the roof, and what the plan makes of it from now on.
  crew: Crew,
  shift: Shift,
  back_at: Int?,
  has_plan: Bool,
  paces: Paces,
  deadline: Deadline?,
  margin: Size,
  // The work in all the open sections, in worker-seconds.
  exposed: Int,
  sections: List<Prospect>,
}

pub fn forecast(tally: Tally, limits: Limits, agenda: Agenda = Agenda {}) -> Forecast {
  claim are_learned_from(result.paces, all_steps(tally), tally.usual)
  claim (result.now, result.crew) == (tally.now.second, tally.crew)
  claim is_planned(result.shift, tally, agenda) and result.back_at == agenda.back_at
  claim result.deadline == limits.deadline_on(tally.now.date)
  claim result.margin == limits.margin_minutes * 60
  claim result.exposed == open_work(tally, result.paces)
  claim result.sections.size == tally.sections.size
  claim every i, prospect in result.sections {
    prospect.need.stage == tally.sections[i].stage
      and prospect.fits
        == (agenda.back_at is none and can_open(tally, result.paces, result.shift, limits, i))
  }

  claim every i, prospect in result.sections {
    is_need_of(prospect.need, tally.sections[i], tally.stopwatches[i].headway, result.paces)
  }

  // Whatever the paces, no roof is opened with nobody on it, or once the rain or the dark is due.
  claim if result.sections.any(prospect => prospect.fits) {
    tally.crew > 0
      and (limits.quitting is not some(quitting) or tally.now.second < quitting)
      and (limits.rain_on(tally.now.date) is not some(rain) or tally.now.second < rain)
  }

  // All the credit for work under way is no more than the whole crew has put in.
  claim result.exposed >= work_from_scratch(tally, result.paces) - tally.since_last_step

  paces = tally.paces()
  var needs = List<Need>(), exposed = 0
  for i, section in tally.sections {
    need = estimate.need(section, tally.stopwatches[i].headway, paces)
    if section.stage.is_open() { exposed += need.work() }
    needs.push(need)
  }

  (now, crew, margin) = (tally.now.second, tally.crew, limits.margin_minutes * minute)
  deadline = limits.deadline_on(tally.now.date)
  (shift, back_at) = (planned_shift(tally, agenda), agenda.back_at)
  room = if back_at is none and deadline is some(end) {
    shift.work_by(end.second - margin) - exposed
  } else {
    0
  }

  sections =
    needs.map(need => Prospect { need, fits: need.stage == :old_roof and need.work() <= room })
  has_plan = not agenda.lines.is_empty()
  Forecast { now, crew, shift, back_at, has_plan, paces, deadline, margin, exposed, sections }
}

// The brief's rule: the section and all that are open can be covered, with the margin left over.
spec fn can_open(tally: Tally, paces: Paces, shift: Shift, limits: Limits, index: Int) -> Bool {
  deadline = limits.deadline_on(tally.now.date) else return false
  possible = done_by(shift, deadline.second - limits.margin_minutes * 60)
  tally.sections[index].stage == :old_roof
    and work_left(tally.sections[index], 0, paces) + open_work(tally, paces) <= possible
}

pub spec fn open_work(tally: Tally, paces: Paces) -> Int {
  range_list(0, tally.sections.size).sum(i => open_work_in(tally, paces, i))
}

pub spec fn open_work_in(tally: Tally, paces: Paces, index: Int) -> Int {
  require 0 <= index < tally.sections.size

  if tally.sections[index].stage is not :tearing_off | :stripped | :repaired { return 0 }
  work_left(tally.sections[index], tally.stopwatches[index].headway, paces)
}

// The open sections' work, if none of their current steps had been begun.
spec fn work_from_scratch(tally: Tally, paces: Paces) -> Int {
  tally.sections.sum(section => {
    if section.stage is :tearing_off | :stripped | :repaired {
      work_left(section, 0, paces)
    } else {
      0
    }
  })
}

pub fn Forecast.verdict(self) -> Verdict {
  claim if result is :open(i) { i < @sections.size and @sections[i].fits }
  claim if result is :open(i) {
    every j, other in @sections {
      not other.fits
        or other.need.work() < @sections[i].need.work()
        or (other.need.work() == @sections[i].need.work() and i <= j)
    }
  }

  claim if result == :hold {
    every prospect in @sections { not prospect.fits }
  }

  // The foreman is never put at ease while the roof would still be open inside his margin.
  claim if result is :on_break(_) | :hold | :open(_) and @exposed > 0 {
    @deadline is some(end) and @exposed <= done_by(@shift, end.second - @margin)
  }

  // Nor is he alarmed, or left without advice, for no reason.
  claim match result {
    :no_deadline => @deadline is none
    :no_crew => @shift.crew == 0
    :late => @deadline is some(end) and @exposed > done_by(@shift, end.second)
    :tight => @deadline is some(end)
      and done_by(@shift, end.second - @margin) < @exposed <= done_by(@shift, end.second)
    :work_through => @deadline is some(end) and @exposed > done_by(@shift, end.second - @margin)
    :on_break(until) => @back_at == until
    :hold | :open(_) => @back_at is none
    else => true
  }

  // Of those warnings, he's told to work through exactly when that's sooner, and by the deadline.
  claim if result is :late | :tight | :work_through and @deadline is some(end) {
    (result == :work_through) == any second in @shift.now..=end.second {
      done_by(@shift, second) < @exposed <= done_by(Shift { ..@shift, pauses: [] }, second)
    }
  }

  claim (result == :watertight)
    == every prospect in @sections { prospect.need.stage is :waterproofed | :shingled }

  if @sections.all(it => it.need.stage.has_reached(:waterproofed)) { return :watertight }
  deadline = @deadline else return :no_deadline
  covered_at = @finish(@exposed) else return :no_crew
  if @exposed > 0 and covered_at > deadline.second - @margin {
    if @finish_unbroken() is some(soonest) and soonest < covered_at and soonest <= deadline.second {
      return :work_through
    }

    return if covered_at > deadline.second { :late } else { :tight }
  }

  if @back_at is some(until) { return :on_break(until) }
  :open(@biggest_fit() else return :hold)
}

// The big sections go first, since the small ones will still fit late in the day.
fn Forecast.biggest_fit(self) -> Size? {
  var best: Size? = none
  for i, prospect in @sections {
    if not prospect.fits { continue }
    if best is some(other) and @sections[other].need.work() >= prospect.need.work() { continue }
    best = i
  }

  best
}

// When the crew would be through this much work, which may be past midnight.
pub fn Forecast.finish(self, work: Int) -> Int? { @shift.finish(work) }

// When what's open would be covered with no more break, though the departures still count.
pub fn Forecast.finish_unbroken(self) -> Int? { Shift { ..@shift, pauses: [] }.finish(@exposed) }

// The work that's open, or that would be if this section were opened as well.
pub fn Forecast.exposed_with(self, index: Size) -> Int {
  need = @sections[index].need
  if need.stage == :old_roof { @exposed + need.work() } else { @exposed }
}

// The smallest crew that would cover what's open by the deadline itself, whatever the plan.
pub fn Forecast.crew_needed(self) -> Crew? {
  seconds = (try @deadline).second - @now
  if seconds <= 0 { none } else { Crew.of(@exposed.ceil_div(seconds)) }
}
