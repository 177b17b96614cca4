// The day's breaks and departures, as the foreman enters them.
import icons { Icon }
import time
import unicode
import widgets/dialog
import ./agenda { Line }
import ./crew_plan { Addition, BreakMinutes, Staying }
import ./day { hour, second_of }
import ./second_tap
import ./state
import ./words

table Kind  | heading: Str      | amount: Str       | allowed: Str {
  pause     | "Add a break"     | "Length, minutes" | "Give a whole number of minutes, from 5 to 180."
  departure | "Add a departure" | "How many stay"   | "Give how many stay, from 1 to 30."
}

pub view PlanList() {
  var adding: Kind? = none

  if not state.agenda.lines.is_empty() {
    <ul class="plan" aria-label="Today's plan">
      for line in state.agenda.lines key line.id() { <Row line={line}/> }
    </ul>
  }
  <div class="additions">
    for kind in Kind.all {
      <button on.click={@adding = kind}>{kind.heading}</button>
    }
  </div>
  if @adding is some(kind) {
    <AdditionDialog kind={kind} on.close={@adding = none}/>
  }
}

view Row(line: Line) {
  clock = words.clock(line.second())
  name = "the {clock} {if line is :pause(_, _) { "break" } else { "departure" }}"

  <li>
    <p>
      <b>"{clock} "</b>
      match line {
        :pause(pause, standing) => {
          "{words.length(pause.minutes)} break"
          if pause.only_on is none { " " <small>"Every day"</small> }
          if standing == :skipped { " " <small>"Skipped today"</small> }
          if standing == :taken { " " <small>"Taken"</small> }
        }
        :departure(departure) => "{words.staying(departure.staying)}"
      }
    </p>
    if line is :pause(pause, :owed) {
      <button aria-label="Skip today: {name}" on.click={state.skip_break(pause.id)}>
        "Skip today"
      </button>
    }
    <button
      class="ghost icon"
      aria-label="Remove {name}"
      on.click={
        second_tap.hold_spot()
        state.remove_from_plan(line.id())
      }
    >
      <Icon name={icons.x}/>
    </button>
  </li>
}

// The form checks itself, since the browser's note on an empty field doesn't say what's allowed.
view AdditionDialog(kind: Kind, on.close) {
  var typed_time = ""
  var typed_amount = ""
  var is_daily = false
  var problems: List<Text> = []

  fn add() {
    second = time.TimeOfDay.parse(@typed_time).map(second_of)
    addition = read_addition(kind, @typed_amount, @is_daily)
    if second is some(at) and addition is some(what) {
      state.add_to_plan(at, what)
      return on.close()
    }

    @problems = []
    if second is none {
      @problems.push("Give a time of day, such as {words.clock(12 * hour)}.")
    }

    if addition is none { @problems.push(kind.allowed) }
  }

  <dialog.AlertDialog aria-label={kind.heading} on.close={on.close()}>
    <form novalidate on.submit={add()}>
      <h2>{kind.heading}</h2>
      <label>"Time" <input type="time" value={edit @typed_time}/></label>
      <label>{kind.amount} <input inputmode="numeric" value={edit @typed_amount}/></label>
      if kind == :pause {
        <label><input type="checkbox" checked={edit @is_daily}/>"Every day"</label>
      }
      if not @problems.is_empty() {
        <p class="alert danger" role="alert">{@problems.join(" ")}</p>
      }
      <footer>
        <button type="button" on.click={on.close()}>"Cancel"</button>
        <button class="primary">"Add"</button>
      </footer>
    </form>
  </dialog.AlertDialog>
}

fn read_addition(kind: Kind, typed: Str, is_daily: Bool) -> Addition? {
  number = try unicode.trim(typed).to_int()
  match kind {
    :pause => :pause(try BreakMinutes.of(number), is_daily)
    :departure => :departure(try Staying.of(number))
  }
}
