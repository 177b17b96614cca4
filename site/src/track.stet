// What goes on the timeline's track, and where. Times are seconds of the day, and may run past
// midnight.
import ./crew_plan { Departure }
import ./day { Second, minute }
import ./deadline { Deadline }
import ./forecast { Forecast }
import ./roof { letter }
import ./shift { Pause }

// The track runs this far past the deadline or the work, so that neither ends at its very edge, and
// the shading beyond the deadline always shows.
const overhang_percent = 4

pub type Kind = open | rot | fits | overruns

pub data Stretch { kind: Kind, label: Text, start: Int, end: Int }

pub data Track {
  now: Second,
  end: Int,
  deadline: Deadline,
  margin_start: Int,
  // This is the deadline, or now if that has passed.
  margin_end: Int,
  // The widest part of the margin that nothing is drawn over.
  clear_margin: (Int, Int),
  work: List<Stretch>,
  pauses: List<Pause>,
  departures: List<Departure>,
}

// There's no track without a deadline, a crew and something left to cover.
pub fn track_for(outlook: Forecast, selected: Size) -> Track? {
  deadline = try outlook.deadline
  if outlook.shift.crew == 0 or outlook.verdict() == :watertight { return none }

  now = outlook.now
  work = stretches(outlook, candidate(outlook, selected))
  margin_end = max(deadline.second, now)
  margin_start = max(margin_end - outlook.margin, now)
  length = max(margin_end, work.last()?.end else now) - now
  end = now + max(length + length * overhang_percent / 100, minute)
  pauses = outlook.shift.pauses.filter(it => it.start < end)

  // A departure that has passed is drawn at the start, for as long as it lowers the count.
  departures = outlook.shift.departures
    .filter(it => it.second < end and (it.second > now or it.staying < outlook.shift.crew))
    .sorted_by(it => it.second)

  taken = work.map(it => (it.start, it.end))
    + pauses.map(it => (it.start, it.end))
    + departures.map(it => (Int(it.second), Int(it.second)))
  clear_margin = widest_gap(taken, margin_start, margin_end)
  Track { now, end, deadline, margin_start, margin_end, clear_margin, work, pauses, departures }
}

// How far along the track a time is, as a percentage.
pub fn Track.place_of(self, second: Int) -> F64 { @width_of(@now, second) }

// How much of the track lies between two times, to a tenth of a percent.
pub fn Track.width_of(self, start: Int, end: Int) -> F64 {
  (F64(end - start) * 1000.0 / F64(@end - @now)).round() / 10.0
}

// `selected` goes on the end if it's still to be opened, and otherwise the advised section does.
fn candidate(outlook: Forecast, selected: Size) -> Size? {
  if outlook.back_at is not none { return none }
  if outlook.sections[selected].need.stage == :old_roof { return selected }
  if outlook.verdict() is :open(advised) { advised } else { none }
}

fn stretches(outlook: Forecast, next: Size?) -> List<Stretch> {
  var loads = List<(Kind, Text, Int)>()
  for i, prospect in outlook.sections {
    if not prospect.need.stage.is_open() { continue }
    loads.push((:open, letter(i), prospect.need.steps))
    if prospect.need.rot > 0 { loads.push((:rot, "rot", prospect.need.rot)) }
  }

  if next is some(i) {
    prospect = outlook.sections[i]
    loads.push(
      (
        if prospect.fits { :fits } else { :overruns },
        "{letter(i)}, if opened",
        prospect.need.work(),
      )
    )
  }

  pauses = outlook.shift.pauses.map(it => (it.start, it.end))
  var found = List<Stretch>(), done = 0
  for (kind, label, work) in loads {
    pieces = gaps(pauses, end_of(outlook, done), end_of(outlook, done + work))
    longest = pieces.max_by(((start, end)) => end - start)
    for (start, end) in pieces {
      found.push(Stretch {
        kind,
        label: if longest == (start, end) { label } else { "" },
        start,
        end,
      })
    }

    done += work
  }

  found
}

fn end_of(outlook: Forecast, work: Int) -> Int {
  outlook.finish(work) else panic("the timeline needs a crew")
}

fn widest_gap(taken: [(Int, Int)], start: Int, end: Int) -> (Int, Int) {
  gaps(taken.sorted(), start, end).max_by(((from, to)) => to - from) else (end, end)
}

// The parts of a length of time that aren't taken. Those that are must be in order.
fn gaps(taken: [(Int, Int)], start: Int, end: Int) -> List<(Int, Int)> {
  var pieces = List<(Int, Int)>(), from = start
  for (taken_from, taken_to) in taken {
    if taken_from >= end { break }
    if taken_from > from { pieces.push((from, taken_from)) }
    from = max(from, taken_to)
  }

  if from < end { pieces.push((from, end)) }
  pieces
}
