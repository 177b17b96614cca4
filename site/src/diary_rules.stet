// What a diary says, as the claims see it. Each fact is read from the taps by itself, looking back
// from the last one. None of this is built, and it calls none of the code that it checks.
import time
import ./day { Stamp }
import ./job { Entry }
import ./tap_rules { Progress }
import ./taps { Tap }

spec fn all_but_last(diary: [Entry]) -> [Entry] {
  require not diary.is_empty()

  diary[..diary.size - 1]
}

// The time that's taken for a clock that reads `now`. Within a day, it never goes back.
pub spec fn time_at(diary: [Entry], now: Stamp) -> Stamp {
  claim result.date == now.date

  last = diary.last() else return now
  before = time_at(all_but_last(diary), last.at)
  if before.date == now.date and before.second > now.second { before } else { now }
}

// A section's stage and boards follow from the taps that name it, and the boards that those bring.
pub spec fn progress_in(diary: [Entry], section_count: Int, section: Int) -> Progress {
  last = diary.last() else return Progress {}
  earlier = all_but_last(diary)
  before = progress_in(earlier, section_count, section)
  match last.tap {
    :section(index, change) if index == section => before.after(change, time_at(earlier, last.at))
    :move_board(from, b, to) if from != to and max(from, to) < section_count => {
      source = progress_in(earlier, section_count, from)
      target = progress_in(earlier, section_count, to)
      if not source.allows_move(b, target) { return before }
      if section == from { return source.after_giving(b, to, target) }
      if section == to { target.after_taking(b, source) } else { before }
    }
    else => before
  }
}

// Whether a tap makes sense as the diary's next.
pub spec fn can_follow(tap: Tap, diary: [Entry], section_count: Int) -> Bool {
  match tap {
    :crew(_) => true
    :section(index, change) =>
      index < section_count and progress_in(diary, section_count, index).allows(change)
    :move_board(from, b, to) => from != to
      and max(from, to) < section_count
      and progress_in(diary, section_count, from)
        .allows_move(b, progress_in(diary, section_count, to))
  }
}

// Only a diary that was edited by hand can move a board to or from a section that isn't there.
pub spec fn moves_stay_within(diary: [Entry], section_count: Int) -> Bool {
  every entry in diary {
    entry.tap is not :move_board(from, _, to) or max(from, to) < section_count
  }
}

// The crew that was last counted in, if that was today.
pub spec fn crew_on(diary: [Entry], today: time.Date) -> Int {
  last = diary.last() else return 0
  if last.at.date != today { return 0 }
  if last.tap is :crew(workers) { workers } else { crew_on(all_but_last(diary), today) }
}

// A crew that has come down stays down until someone is counted in.
pub proof fn stays_down(diary: [Entry], stop: Int, today: time.Date) {
  require 0 <= stop < diary.size and diary[stop].tap == :crew(0)
  require every later in stop + 1..diary.size { diary[later].tap is not :crew(_) }
  claim crew_on(diary, today) == 0

  if stop < diary.size - 1 { stays_down(diary[..diary.size - 1], stop, today) }
}

// The worker-seconds on the roof today, since one of its sections last finished a step.
pub spec fn work_since_last_step(diary: [Entry], section_count: Int, now: Stamp) -> Int {
  last = diary.last() else return 0
  if last.at.date != now.date { return 0 }
  earlier = all_but_last(diary)
  seconds = time_at(diary, now).second - time_at(earlier, last.at).second
  is_finish = last.tap is :section(index, :move_to(stage))
    and stage != :tearing_off
    and index < section_count
    and progress_in(earlier, section_count, index).allows(:move_to(stage))

  before = if is_finish { 0 } else { work_since_last_step(earlier, section_count, last.at) }
  before + seconds * crew_on(diary, now.date)
}
