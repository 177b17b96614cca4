// Who is on the roof, and how long they have.
import icons { Icon }
import ./crew { max_crew }
import ./day { Second, Stamp, second_of, time_of_day }
import ./deadline { MarginMinutes }
import ./plan_list { PlanList }
import ./state
import ./words

const margins: List<MarginMinutes> = [0, 15, 30, 45, 60, 90, 120]

pub view Conditions() {
  live limits = state.job.limits
  live rain = @limits.rain_on(state.now.date)

  <section class="box conditions" id="conditions" aria-label="Crew and deadline">
    <Crew/>
    <div class="times">
      <TimeField label="Rain due" second={@rain} on.set={set_rain(value)}/>
      <TimeField label="Quit or dusk" second={@limits.quitting} on.set={set_quitting(value)}/>
      if @rain is some(due) and due <= state.outlook.now {
        <p class="alert warning" role="alert">
          "That time has passed today. Enter tomorrow's rain in the morning."
        </p>
      }
    </div>
    <label class="margin">
      <span>"Safety margin"</span>
      <select value={@limits.margin_minutes} on.change={set_margin(value)}>
        for minutes in margins {
          <option value="{minutes}">
            if minutes == 0 { "None" } else { {words.length(minutes)} }
          </option>
        }
      </select>
    </label>
    <PlanList/>
  </section>
}

view Crew() {
  (crew, resting) = (state.tally.crew, state.returning)

  <div class="crew">
    <button class="icon" aria-label="A worker leaves" disabled={crew == 0} on.click={count_in(-1)}>
      <Icon name={icons.minus}/>
    </button>
    <p><b>"{crew}"</b><small>" on the roof"</small></p>
    <button
      class="icon"
      aria-label="A worker joins"
      disabled={crew == max_crew}
      on.click={count_in(1)}
    >
      <Icon name={icons.plus}/>
    </button>
    if crew > 0 {
      <button class="break" on.click={state.take_break()}>
        <Icon name={icons.coffee}/>"Break"
      </button>
    } else if resting > 0 {
      <button class="break primary" on.click={state.record(:crew(resting))}>
        "{resting} back up"
      </button>
    }
  </div>
}

fn count_in(workers: Int) {
  state.record(:crew((state.tally.crew + workers).clamp(0, max_crew)))
}

view TimeField(label: Str, second: Second?, on.set: Second?) {
  live shown = second.map(time_of_day)

  <div class="time">
    <label>
      {label}
      <input type="time" value={@shown} on.change={on.set(value.map(second_of))}/>
    </label>
    if second is not none {
      <button class="link" aria-label="Clear {label}" on.click={on.set(none)}>"Clear"</button>
    }
  </div>
}

fn set_rain(due: Second?) {
  date = state.now.date
  rain = due.map(second => Stamp { date, second })
  state.change_limits(it => it.rain = rain)
}

fn set_quitting(second: Second?) { state.change_limits(it => it.quitting = second) }

fn set_margin(minutes: MarginMinutes) { state.change_limits(it => it.margin_minutes = minutes) }
