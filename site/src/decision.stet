// What the foreman can decide about a job's roof and diary. He decides on the job as he sees it,
// and another tab may have changed that by the time it's carried out.
import ./crew_plan { Break }
import ./diary_rules { can_follow, moves_stay_within }
import ./job { Entry, Job }
import ./roof { Part }
import ./roof_rules { first_section }

pub type Decision = record(Entry) | take_back(Entry) | remeasure(title: Text, parts: List<Part>)

// What has changed since he saw the job.
pub type Outdated = roof | diary

// `seen` is the job that was on the screen when he tapped, or when the form or question came up.
pub fn carry_out(edit job: Job, seen: Job, decision: Decision) {
  // A letter or a board's mark means here what it meant to him.
  claim if succeeds { is_as_seen(old job, seen) } else { identical(job, old job) }

  // An Undo succeeds only if the tap is really gone, so putting it back can't bill it twice.
  claim if succeeds {
    match decision {
      :record(entry) => job.diary == old job.diary + [entry]
      :take_back(entry) => job.diary + [entry] == old job.diary
      :remeasure(title, parts) => identical(job, Job { ..old job, title, parts })
    }
  }

  // On the job that he saw, whatever makes sense is done.
  claim if is_as_seen(old job, seen) { succeeds == makes_sense(old job, decision) }
  claim decision is :remeasure(_, _) or identical(job, Job { ..old job, diary: job.diary })

  // No decision leaves a move in the diary that names a section that isn't on the roof.
  claim if moves_stay_on_roof(old job) { moves_stay_on_roof(job) }

  check_unchanged(job, seen)
  match decision {
    :record(entry) => job.record(entry)
    :take_back(entry) => if not job.take_back(entry) { fail Outdated.diary }
    :remeasure(title, parts) => {
      job.remeasure(parts)
      job.title = title
    }
  }
}

// What the browser holds. Text that can't be read may still be a job, with a bill.
pub type Kept = nothing | unreadable | job(Job)

// `seen` is what he agreed to erase, which is nothing if he wasn't asked.
pub fn next_job(saved: Kept, seen: Kept, take fresh: Job) -> Job {
  // No other job is erased, nor any tap that he hadn't seen.
  claim succeeds == match saved {
    :nothing => true
    :unreadable => seen is :unreadable
    :job(previous) => seen is :job(agreed) and is_as_seen(previous, agreed)
  }

  claim if succeeds { is_as_seen(result, old fresh) }
  claim if succeeds and saved is :job(previous) {
    result.prices == previous.prices
      and result.usual == previous.usual
      and result.limits == previous.limits
      and result.crew_plan.departures == previous.crew_plan.departures
      and result.crew_plan.breaks.map(it => Break { ..it, taken_on: none })
        == previous.crew_plan.breaks.map(it => Break { ..it, taken_on: none })
  }

  if saved is :unreadable and seen is not :unreadable { fail Outdated.roof }
  :job(previous) = saved else return fresh
  :job(agreed) = seen else fail Outdated.roof
  check_unchanged(previous, agreed)
  previous.followed_by(fresh)
}

// Parts, sections and boards are all known by position, so any of these can give one a new meaning.
fn check_unchanged(job: Job, seen: Job) {
  if job.title != seen.title or job.parts != seen.parts { fail Outdated.roof }
  if job.diary != seen.diary { fail Outdated.diary }
}

spec fn is_as_seen(job: Job, seen: Job) -> Bool {
  job.title == seen.title and job.parts == seen.parts and job.diary == seen.diary
}

pub spec fn moves_stay_on_roof(job: Job) -> Bool {
  moves_stay_within(job.diary, first_section(job.parts, job.parts.size))
}

spec fn makes_sense(job: Job, decision: Decision) -> Bool {
  match decision {
    :record(entry) => can_follow(entry.tap, job.diary, first_section(job.parts, job.parts.size))
    :take_back(entry) => job.diary.last() == entry
    :remeasure(_, parts) => every i in 0..job.parts_in_use() {
      i < parts.size and parts[i].is_cut_like(job.parts[i])
    }
  }
}
