// The plan never changes the count by itself, so it asks for the taps that are due.
import icons { Icon }
import ./agenda { Line }
import ./state
import ./words

pub view Reminders() {
  live due = state.agenda.reminders(state.tally.now.second, state.tally.crew)

  <div class="reminders" aria-live="polite">
    for line in @due key line.id() { <Reminder line={line}/> }
  </div>
}

view Reminder(line: Line) {
  clock = words.clock(line.second())

  <div class="reminder">
    match line {
      :pause(pause, _) => {
        <span>"The {clock} break of {words.length(pause.minutes)} is owed."</span>
        if state.agenda.break_to_take(state.tally.now.second) == pause.id {
          <button class="primary" on.click={state.take_break()}>
            <Icon name={icons.coffee}/>"Break"
          </button>
        }
        <button on.click={state.skip_break(pause.id)}>"Skip today"</button>
      }
      :departure(departure) => {
        <span>
          "From {clock} only {words.staying(departure.staying)}, but {state.tally.crew} are counted."
        </span>
        <button class="primary" on.click={state.record(:crew(departure.staying))}>
          "Down to {departure.staying}"
        </button>
        <button on.click={state.remove_from_plan(departure.id)}>"Remove"</button>
      }
    }
  </div>
}
