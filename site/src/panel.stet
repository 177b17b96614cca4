// What the foreman can do to the section that he has tapped.
import icons { Icon }
import widgets/dialog
import ./boards { Boards }
import ./diagram { Swatch }
import ./roof { letter }
import ./section { Section }
import ./stage { Stage }
import ./state
import ./words

pub view Panel(index: Size) {
  live section = state.tally.sections[index]

  <section class="box panel" id="panel" aria-label="Selected section">
    <header>
      <h2><span class="letter">{letter(index)}</span>" {state.layout.facets[index].name}"</h2>
      <span class="muted">"{@section.area.with_commas()} sq ft"</span>
    </header>
    <p class="outlook" class.fits={state.outlook.sections[index].fits}>{prospect(index)}</p>
    <div class="steps">
      for stage in Stage.all {
        if stage != :old_roof { <Step index={index} section={@section} stage={stage}/> }
      }
    </div>
    <Boards index={index} section={@section}/>
  </section>
}

// Each stage keeps its own place, so a double tap lands on a button that's already spent.
view Step(index: Size, section: Section, stage: Stage) {
  label = if stage == :tearing_off { "Start tear-off" } else { stage.label }
  is_done = section.stage.has_reached(stage)
  is_next = section.stage.next() == stage
  rotten = section.rotten_count()

  <button
    class="step"
    class.primary={is_next}
    class.done={is_done}
    disabled={not is_next}
    aria-label={label}
    on.click={await advance(index, stage)}
  >
    <Swatch stage={stage}/>
    <span>{label}</span>
    if is_done {
      <Icon name={icons.check}/>
    } else if stage == :repaired and rotten > 0 {
      <small>"bills {rotten.with_noun("more board", "more boards")}"</small>
    }
  </button>
}

// The page advises, but it records whatever the crew really does.
fn advance(index: Size, stage: Stage) {
  seen = copy state.job
  if stage == :tearing_off and not state.outlook.sections[index].fits {
    question = "Open {letter(index)} against the advice?"
    is_sure = await dialog.confirm(
      question,
      detail: prospect(index),
      accept: "Open it anyway",
      is_destructive: true,
    )
    if not is_sure { return }
  }

  state.record(:section(index, :move_to(stage)), asked_about: seen)
}

fn prospect(index: Size) -> Text {
  (section, outlook) = (state.tally.sections[index], state.outlook)
  match section.stage {
    :old_roof => opening_prospect(index)
    :waterproofed => "Watertight.{about(outlook.paces.work_for(:shingle, section.area), "shingle")}"
    :shingled => "Finished."
    else => "Open to the sky.{about(outlook.sections[index].need.work(), "cover")}"
  }
}

fn about(work: Int, verb: Str) -> Text {
  finish = state.outlook.finish(work) else return ""
  " About {words.estimated_length(finish - state.outlook.now)} to {verb}."
}

fn opening_prospect(index: Size) -> Text {
  outlook = state.outlook
  deadline = outlook.deadline else return "There's no deadline to check it against."
  if outlook.back_at is some(until) {
    return "It doesn't fit while the crew is on break, until {words.clock(until)}."
  }

  finish =
    outlook.finish(outlook.exposed_with(index)) else return "Nobody is on the roof to cover it."
  covered = "Opened now, all is covered again {words.by(finish)}"
  if outlook.sections[index].fits { return "It fits. {covered}." }
  problem = if finish > deadline.second {
    "after {deadline.cause.label}"
  } else {
    "inside your margin"
  }

  "It doesn't fit. {covered}, {problem}."
}
