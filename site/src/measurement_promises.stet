// What's promised of new measurements. promises.stet says how a promise works.
import ./day { Stamp }
import ./decision { moves_stay_on_roof }
import ./diary_rules { moves_stay_within, progress_in }
import ./job { Entry, Job }
import ./roof { Part }

// New measurements lose no board, move none and bill none anew.
pub fn remeasuring_keeps_boards(job: Job, parts: List<Part>, now: Stamp) -> Bool {
  require not parts.is_empty()
  claim if succeeds and moves_stay_on_roof(job) { result }

  var measured = copy job
  measured.remeasure(parts)
  (before, after) = (job.tally_at(now).sections, measured.tally_at(now).sections)
  proof if moves_stay_on_roof(job) {
    prove moves_stay_within(job.diary, after.size)
    prove every i in 0..before.size {
      progress_in(job.diary, before.size, i) == progress_in(job.diary, after.size, i)
    } by {
      same_on_either_roof(job.diary, before.size, after.size, i)
    }

    prove every i, section in before { i < after.size or section.boards.is_empty() } by {
      untapped_is_empty(job.diary, after.size, i)
    }
  }

  every i, section in before {
    if i < after.size {
      after[i].boards == section.boards and after[i].stage == section.stage
    } else {
      section.boards.is_empty()
    }
  }
}

proof fn same_on_either_roof(diary: [Entry], one_count: Int, other_count: Int, section: Int) {
  require moves_stay_within(diary, one_count) and moves_stay_within(diary, other_count)
  claim progress_in(diary, one_count, section) == progress_in(diary, other_count, section)

  if diary.last() is some(last) {
    earlier = diary[..diary.size - 1]
    same_on_either_roof(earlier, one_count, other_count, section)
    if last.tap is :move_board(from, _, to) {
      same_on_either_roof(earlier, one_count, other_count, from)
      same_on_either_roof(earlier, one_count, other_count, to)
    }
  }
}

proof fn untapped_is_empty(diary: [Entry], section_count: Int, section: Int) {
  claim section < section_count
    or (any entry in diary { entry.tap is :section(index, _) and index == section })
    or progress_in(diary, section_count, section).boards.is_empty()

  if not diary.is_empty() {
    untapped_is_empty(diary[..diary.size - 1], section_count, section)
  }
}
