// The exposed work laid end to end, against the margin and the deadline.
import icons { Icon }
import ./day { minute }
import ./forecast { Forecast }
import ./roof { letter }
import ./words

type Kind = open | rot | fits | overruns

// The times are in seconds from now.
data Stretch { kind: Kind, label: Text, start: Int, end: Int }

// `selected` goes on the end if it's still to be opened, and otherwise the advised section does.
pub view Timeline(outlook: Forecast, selected: Size) {
  deadline = outlook.deadline else return

  if outlook.crew == 0 or outlook.verdict() == :watertight { return }

  work = stretches(outlook, candidate(outlook, selected))
  left = max(deadline.second - outlook.now, 0)
  margin_start = max(left - outlook.margin, 0)
  span = max(max(left, work.last()?.end else 0) * 26 / 25, minute)

  <div class="timeline">
    <div class="track">
      <div
        class="margin"
        style.left="{percent(margin_start, span)}%"
        style.width="{percent(left - margin_start, span)}%"
      >
        <span>"margin"</span>
      </div>
      <div class="beyond" style.left="{percent(left, span)}%"></div>
      for i, stretch in work key i {
        <div
          class="stretch"
          data-kind={stretch.kind}
          style.left="{percent(stretch.start, span)}%"
          style.width="{percent(stretch.end - stretch.start, span)}%"
        >
          <span>{stretch.label}</span>
        </div>
      }
      <div class="line" style.left="{percent(left, span)}%"></div>
    </div>
    <div class="ends" style.width="{percent(left, span)}%">
      <span>"Now {words.clock(outlook.now)}"</span>
      <b>
        <Icon name={if deadline.cause == :rain { icons.cloud_rain } else { icons.sunset }}/>
        {words.clock(deadline.second)}
      </b>
    </div>
  </div>
}

fn percent(part: Int, whole: Int) -> F64 { (F64(part) * 1000.0 / F64(whole)).round() / 10.0 }

fn candidate(outlook: Forecast, selected: Size) -> Size? {
  if outlook.sections[selected].need.stage == :old_roof { return selected }
  if outlook.verdict() is :open(advised) { advised } else { none }
}

fn stretches(outlook: Forecast, next: Size?) -> List<Stretch> {
  var loads = List<(Kind, Text, Int)>()
  for i, prospect in outlook.sections {
    if not prospect.need.stage.is_open() { continue }
    loads.push((:open, letter(i), prospect.need.steps))
    if prospect.need.rot > 0 { loads.push((:rot, "rot", prospect.need.rot)) }
  }

  if next is some(i) {
    prospect = outlook.sections[i]
    loads.push(
      (
        if prospect.fits { :fits } else { :overruns },
        "{letter(i)}, if opened",
        prospect.need.work(),
      )
    )
  }

  var found = List<Stretch>(), done = 0
  for (kind, label, work) in loads {
    (start, end) = (time_for(outlook, done), time_for(outlook, done + work))
    found.push(Stretch { kind, label, start, end })
    done += work
  }

  found
}

fn time_for(outlook: Forecast, work: Int) -> Int {
  (outlook.finish(work) else panic("the timeline needs a crew")) - outlook.now
}
