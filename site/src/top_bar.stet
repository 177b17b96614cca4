// The job's name, and the ways to another job.
import icons { Icon }
import widgets/dialog
import widgets/menus
import widgets/toasts
import ./day { minute }
import ./job { Job }
import ./measure { MeasureDialog, Measurements, typical_house }
import ./state

var is_starting = false

// The job as it was when its measurements were brought up.
var remeasuring: Job? = none

pub view TopBar(children: view()) {
  <header class="top-bar">
    <hgroup>
      <p><Icon name={icons.house}/>"Open Roof Tally"</p>
      <h1>{state.job.title}</h1>
    </hgroup>
    children()
    <menus.Menu class="ghost" aria-label="Job">
      view label() { "Job" <Icon name={icons.chevron_down}/> }
      <menus.MenuItem on.click={@remeasuring = state.job}>"Change the measurements"</menus.MenuItem>
      <menus.MenuItem on.click={@is_starting = true}>"Start a new job"</menus.MenuItem>
      if not state.is_sample {
        <menus.MenuItem on.click={state.show_sample(true)}>"Practice on the sample"</menus.MenuItem>
      }
    </menus.Menu>
  </header>
  if state.is_unreadable {
    <p class="alert danger" role="alert">
      "The job that was saved here can't be read, so this is the sample."
    </p>
  }
  if state.is_sample { <SampleBar/> }
  if @is_starting {
    <MeasureDialog
      heading="A new roof"
      verb="Start the job"
      first={typical_house}
      on.save={start_job(value)}
      on.close={@is_starting = false}
    />
  }
  if @remeasuring is some(seen) {
    <MeasureDialog
      heading="Measurements"
      verb="Save"
      first={Measurements { title: seen.title, parts: seen.parts }}
      parts_in_use={seen.parts_in_use()}
      on.save={remeasure(seen, value)}
      on.close={@remeasuring = none}
    />
  }
}

view SampleBar() {
  <aside class="sample-bar">
    <p><b>"This is a sample."</b>" Tap a section, find some rot, or move its clock on."</p>
    <button class="small" aria-label="Skip 15 minutes" on.click={state.skip_ahead(15 * minute)}>
      <Icon name={icons.fast_forward}/>"15 min"
    </button>
    <button class="small" on.click={state.restart_sample()}>"Start over"</button>
    if state.own_job is none {
      <button class="small primary" on.click={@is_starting = true}>"Set up my roof"</button>
    } else {
      <button class="small primary" on.click={state.show_sample(false)}>"Back to my job"</button>
    }
  </aside>
}

action start_job(measured: Measurements) {
  skip if running

  seen = copy state.kept
  if seen is not :nothing {
    (question, detail) = if seen is :job(previous) {
      (
        "Replace {previous.title}?",
        "Its diary and its bill will be erased. Your prices and usual paces are kept.",
      )
    } else {
      ("Replace the saved job?", "It can't be read, and will be replaced by this one.")
    }

    is_sure =
      await dialog.confirm(question, detail: detail, accept: "Replace it", is_destructive: true)
    if not is_sure { return }
  }

  state.start(seen, Job { title: measured.title, parts: measured.parts }) catch _ {
    return toasts.show("The saved job has changed since, so it wasn't replaced.", kind: :error)
  }

  @is_starting = false
}

fn remeasure(seen: Job, measured: Measurements) {
  state.decide(seen, :remeasure(measured.title, measured.parts)) catch _ {
    return toasts.show("The job has changed since, so cancel and measure again.", kind: :error)
  }

  @remeasuring = none
}
