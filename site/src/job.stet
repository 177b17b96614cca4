// All that's known about one job. The taps are kept as they were made, and the rest follows from
// them, so taking one back also takes back what it taught and what it billed.
import json { Json }
import ./bill { Prices }
import ./crew_plan { CrewPlan }
import ./day { Stamp }
import ./deadline { Limits }
import ./diary_rules { can_follow, crew_on, progress_in, time_at, work_since_last_step }
import ./pace { Paces }
import ./replay { after_taps, replayed }
import ./roof { Part }
import ./roof_rules { first_section, sections_in, spot_in }
import ./tally { Tally }
import ./tap_rules { progress_of }
import ./taps { Tap }

// A tap in the diary. `took` is the id of the planned break that a tap on Break took.
pub data Entry { at: Stamp, tap: Tap, took: Size? = none }

pub data Job {
  title: Text,
  parts: List<Part>,
  usual: Paces = Paces {},
  prices: Prices = Prices {},
  limits: Limits = Limits {},
  crew_plan: CrewPlan = CrewPlan {},
  diary: List<Entry> = [],
} where not parts.is_empty()

Entry is Json
Job is Json

// What belongs to the crew, and not to the house, goes on to its next job.
pub fn Job.followed_by(self, take next: Job) -> Job {
  // The diary stays behind, but a break that it took mustn't be owed again.
  var crew_plan = copy @crew_plan
  for edit pause in crew_plan.breaks {
    if @diary.last_where(it => it.took == pause.id) is some(entry) {
      pause.taken_on = entry.at.date
    }
  }

  Job { ..next, usual: @usual, prices: @prices, limits: @limits, crew_plan }
}

pub fn Job.tally_at(self, now: Stamp) -> Tally {
  claim is_replay_of(result, @diary, now)
  claim result.usual == @usual
  claim result.sections.map(it => it.area) == roof.lay_out(@parts).facets.map(it => it.area)

  // The stopwatches and timings are what the tally's own claims say of each wait and tap in turn.
  claim replayed(@parts, @usual, @diary, now) is some(whole) and identical(result, whole)

  areas = roof.lay_out(@parts).facets.map(facet => facet.area)
  var tally = Tally(areas, @usual, @diary.first()?.at else now)
  spec first = tally
  for i, entry in @diary {
    invariant tally.sections.size == areas.size
    invariant every s, section in tally.sections { section.area == areas[s] }
    invariant if i == 0 {
      tally.now == (@diary.first()?.at else now)
    } else {
      tally.now == time_at(@diary[..i - 1], @diary[i - 1].at)
    }

    invariant is_replay_of(tally, @diary[..i], tally.now)
    invariant after_taps(first, @diary[..i]) is some(whole) and identical(tally, whole)

    tally.run_until(entry.at)

    // Only a diary that was edited by hand can have a tap that's refused, and the rest still count.
    tally.apply(entry.tap) catch _ {}
  }

  tally.run_until(now)
  tally
}

spec fn is_replay_of(tally: Tally, diary: [Entry], now: Stamp) -> Bool {
  tally.now == time_at(diary, now)
    and tally.crew == crew_on(diary, now.date)
    and tally.since_last_step == work_since_last_step(diary, tally.sections.size, now)
    and every i, section in tally.sections {
      progress_of(section) == progress_in(diary, tally.sections.size, i)
    }
}

// Fails if the tap makes no sense now, as when it has already been made.
pub fn Job.record(edit self, entry: Entry) {
  claim succeeds == can_follow(entry.tap, old @diary, roof.lay_out(@parts).facets.size)
  claim if fails { identical(self, old self) } else { @diary == old @diary + [entry] }
  claim identical(self, Job { ..old self, diary: @diary })

  var tally = @tally_at(entry.at)
  tally.apply(entry.tap)
  @diary.push(entry)
}

// The entry is named, so that a tap made since in another tab isn't the one to go.
pub fn Job.take_back(edit self, entry: Entry) -> Bool {
  claim result == (old @diary.last() == entry)
  claim if result { @diary + [entry] == old @diary } else { identical(self, old self) }
  claim identical(self, Job { ..old self, diary: @diary })

  if @diary.last() != entry { return false }
  _ = @diary.pop()
  true
}

// How many parts, from the first, it takes to hold every section that has been tapped.
pub fn Job.parts_in_use(self) -> Size {
  claim result <= @parts.size
  claim every p in 0..@parts.size {
    (p < result) == is_tapped_from(@diary, first_section(@parts, p))
  }

  var count = 0, first = 0
  for at, part in @parts {
    invariant first == first_section(@parts, at) and 0 <= count <= at
    invariant count == at or not is_tapped_from(@diary, first)

    if @diary.any(entry => last_section_named(entry.tap) is some(index) and index >= first) {
      count += 1
    }

    first += part.section_count()
  }

  count
}

fn last_section_named(tap: Tap) -> Size? {
  match tap {
    :crew(_) => none
    :section(index, _) => index
    :move_board(from, _, to) => max(from, to)
  }
}

spec fn is_tapped_from(diary: [Entry], first: Int) -> Bool {
  any entry in diary {
    (entry.tap is :section(index, _) and index >= first)
      or (entry.tap is :move_board(from, _, to) and (from >= first or to >= first))
  }
}

pub data CutAnew {}

// A tap knows its section by position, so cutting a part anew would move boards to other sections.
pub fn Job.remeasure(edit self, parts: List<Part>) {
  require not parts.is_empty()
  claim if fails { identical(self, old self) } else { identical(self, Job { ..old self, parts }) }
  claim succeeds
    == every i in 0..old @parts_in_use() { i < parts.size and parts[i].is_cut_like(old @parts[i]) }

  // A section that has been tapped keeps its number, and is the same strip of the same slope.
  claim every p, part in old @parts {
    not is_tapped_from(@diary, first_section(old @parts, p))
      or (p < @parts.size
        and first_section(@parts, p) == first_section(old @parts, p)
        and sections_in(@parts[p]) == sections_in(part)
        and every number in 0..sections_in(part) {
          spot_in(@parts[p], number) == spot_in(part, number)
        })
  }

  for i in 0..@parts_in_use() {
    if i >= parts.size or not parts[i].is_cut_like(@parts[i]) { fail CutAnew {} }
  }

  @parts = parts
}
