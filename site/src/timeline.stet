// The exposed work laid end to end, against the plan, the margin and the deadline.
import icons { Icon }
import ./day { minute }
import ./forecast { Forecast }
import ./roof { letter }
import ./words

type Kind = open | rot | fits | overruns

// The times are in seconds from now.
data Stretch { kind: Kind, label: Text, start: Int, end: Int }

// `selected` goes on the end if it's still to be opened, and otherwise the advised section does.
pub view Timeline(outlook: Forecast, selected: Size) {
  deadline = outlook.deadline else return

  if outlook.shift.crew == 0 or outlook.verdict() == :watertight { return }

  work = stretches(outlook, candidate(outlook, selected))
  left = max(deadline.second - outlook.now, 0)
  margin_start = max(left - outlook.margin, 0)
  span = max(max(left, work.last()?.end else 0) * 26 / 25, minute)
  pauses = outlook.shift.pauses.filter(it => it.start < outlook.now + span)

  // A departure that has passed is drawn at the start, for as long as it lowers the count.
  departures = outlook.shift.departures
    .filter(it => it.second < outlook.now + span)
    .filter(it => it.second > outlook.now or it.staying < outlook.shift.crew)
    .sorted_by(it => it.second)

  taken = work.map(it => (it.start, it.end))
    + pauses.map(it => (it.start - outlook.now, it.end - outlook.now))
    + departures.map(it => (it.second - outlook.now, it.second - outlook.now))
  (clear_start, clear_end) = widest_gap(taken, margin_start, left)

  <div class="timeline">
    <div class="track">
      <div
        class="margin"
        style.left="{percent(margin_start, span)}%"
        style.width="{percent(left - margin_start, span)}%"
      ></div>
      <div
        class="margin-label"
        style.left="{percent(clear_start, span)}%"
        style.width="{percent(clear_end - clear_start, span)}%"
      >
        <span>"margin"</span>
      </div>
      <div class="beyond" style.left="{percent(left, span)}%"></div>
      for i, stretch in work key i {
        <div
          class="stretch"
          data-kind={stretch.kind}
          style.left="{percent(stretch.start, span)}%"
          style.width="{percent(stretch.end - stretch.start, span)}%"
        >
          <span>{stretch.label}</span>
        </div>
      }
      for i, pause in pauses key i {
        <div
          class="pause"
          style.left="{percent(pause.start - outlook.now, span)}%"
          style.width="{percent(min(pause.end, outlook.now + span) - pause.start, span)}%"
        >
          <span><Icon name={icons.coffee}/></span>
        </div>
      }
      for departure in departures key departure.id {
        <div
          class="departure"
          style.left="{percent(max(departure.second - outlook.now, 0), span)}%"
        >
          <span class="count" aria-hidden="true">"{departure.staying}"</span>
        </div>
      }
      <div class="line" style.left="{percent(left, span)}%"></div>
    </div>
    <div class="ends" style.width="{percent(left, span)}%">
      <span>"Now {words.clock(outlook.now)}"</span>
      <b>
        <Icon name={if deadline.cause == :rain { icons.cloud_rain } else { icons.sunset }}/>
        {words.clock(deadline.second)}
      </b>
    </div>
    // A mark on the track may have no room for its words.
    if not pauses.is_empty() or not departures.is_empty() {
      <ul class="marks">
        for i, pause in pauses key i {
          <li>
            <Icon name={icons.coffee}/>
            "Break {words.clock(pause.start)} to {words.clock(pause.end)}"
          </li>
        }
        for departure in departures key departure.id {
          <li>
            <Icon name={icons.user_minus}/>
            "{words.staying(departure.staying)} from {words.clock(departure.second)}"
          </li>
        }
      </ul>
    }
  </div>
}

fn percent(part: Int, whole: Int) -> F64 { (F64(part) * 1000.0 / F64(whole)).round() / 10.0 }

fn candidate(outlook: Forecast, selected: Size) -> Size? {
  if outlook.back_at is not none { return none }
  if outlook.sections[selected].need.stage == :old_roof { return selected }
  if outlook.verdict() is :open(advised) { advised } else { none }
}

fn stretches(outlook: Forecast, next: Size?) -> List<Stretch> {
  var loads = List<(Kind, Text, Int)>()
  for i, prospect in outlook.sections {
    if not prospect.need.stage.is_open() { continue }
    loads.push((:open, letter(i), prospect.need.steps))
    if prospect.need.rot > 0 { loads.push((:rot, "rot", prospect.need.rot)) }
  }

  if next is some(i) {
    prospect = outlook.sections[i]
    loads.push(
      (
        if prospect.fits { :fits } else { :overruns },
        "{letter(i)}, if opened",
        prospect.need.work(),
      )
    )
  }

  pauses = outlook.shift.pauses.map(it => (it.start, it.end))
  var found = List<Stretch>(), done = 0
  for (kind, label, work) in loads {
    pieces = gaps(pauses, end_of(outlook, done), end_of(outlook, done + work))
    longest = pieces.max_by(((start, end)) => end - start)
    for (start, end) in pieces {
      found.push(Stretch {
        kind,
        label: if longest == (start, end) { label } else { "" },
        start: start - outlook.now,
        end: end - outlook.now,
      })
    }

    done += work
  }

  found
}

fn end_of(outlook: Forecast, work: Int) -> Int {
  outlook.finish(work) else panic("the timeline needs a crew")
}

fn widest_gap(taken: [(Int, Int)], start: Int, end: Int) -> (Int, Int) {
  gaps(taken.sorted(), start, end).max_by(((from, to)) => to - from) else (end, end)
}

// The parts of a length of time that aren't taken. Those that are must be in order.
fn gaps(taken: [(Int, Int)], start: Int, end: Int) -> List<(Int, Int)> {
  var pieces = List<(Int, Int)>(), from = start
  for (taken_from, taken_to) in taken {
    if taken_from >= end { break }
    if taken_from > from { pieces.push((from, taken_from)) }
    from = max(from, taken_to)
  }

  if from < end { pieces.push((from, end)) }
  pieces
}
