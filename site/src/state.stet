// The job that's on the screen, and all that follows from it. That's the foreman's own, which is
// saved in the browser, or else the sample, which isn't saved and has a clock of its own.
import json { Json }
import locale
import storage
import time
import widgets/toasts
import ./agenda { agenda_at }
import ./bill { Price }
import ./crew_plan { Addition }
import ./day { Second, Stamp, hour, second_of }
import ./deadline { Limits }
import ./decision { Decision, Kept, Outdated, carry_out, next_job }
import ./forecast { forecast }
import ./job { Entry, Job }
import ./pace { Chore, Pace }
import ./roof
import ./sample { sample_job }
import ./section { Lumber }
import ./shift { staying }
import ./taps { Tap }
import ./words

data Saved { job: Job? = none }
Saved is Json

// Billing rests on this, so it goes in the area that outlasts a crash.
live saved = storage.slot("job", Saved {}, area: :unsent)
var real_now = read_clock()

var wants_sample = false
var practice_now = Stamp { date: @real_now.date, second: sample.starts_at }
var practice = sample_job(@real_now.date)

// After a failed save, what can't be read is only the text that he agreed to replace.
pub live is_unreadable = @saved.is_unreadable and not @saved.has_failed

// The slot keeps its last value when the text stops being readable, but that's no longer the job.
pub live own_job = if @is_unreadable { none } else { @saved.value.job }
pub live kept = kept_in(@saved.value, @is_unreadable)
pub live is_sample = @wants_sample or @own_job is none
pub live job = if @is_sample { @practice } else { @own_job else @practice }
pub live now = if @is_sample { @practice_now } else { @real_now }
pub live layout = roof.lay_out(@job.parts)
pub live tally = @job.tally_at(@now)
pub live agenda = agenda_at(@tally.now, @job.crew_plan, @job.diary)
pub live outlook = forecast(@tally, @job.limits, @agenda)
pub live verdict = @outlook.verdict()

// Of the crew that came down, those who haven't left since.
pub live returning = staying(@tally.resting, @agenda.departures, @tally.now.second)

task keep_time {
  loop {
    await sleep(10s)
    @real_now = read_clock()
  }
}

// A phone's timers stop in a pocket, and old advice is worse than none.
task catch_up {
  loop {
    await Window.wait_for(["visibilitychange", "focus"])
    @real_now = read_clock()
  }
}

fn read_clock() -> Stamp {
  moment = Clock.now()
  local = moment + (locale.utc_offset(moment) else panic("the device has a time zone"))
  Stamp { date: time.date(local), second: second_of(time.time_of_day(local)) }
}

fn kept_in(stored: Saved, is_garbled: Bool) -> Kept {
  if is_garbled { :unreadable } else { :job(stored.job else return :nothing) }
}

// Returns false, and saves nothing, if the job has gone, or can no longer be read.
fn change<E>(make_change: pure fn(edit Job) fails E) -> ignorable Bool fails E {
  if @is_sample {
    make_change(edit @practice)
    return true
  }

  @saved.read_again()
  if @own_job is none { return false }
  @saved.change(it => if edit it.job is some(own) { make_change(edit own) })
  true
}

pub fn set_price(lumber: Lumber, price: Price) { change(it => it.prices.set(lumber, price)) }

pub fn set_usual(chore: Chore, usual: Pace) { change(it => it.usual.set(chore, usual)) }

pub fn change_limits(make_change: pure fn(edit Limits)) {
  change(it => make_change(edit it.limits))
}

pub fn add_to_plan(second: Second, addition: Addition) {
  today = @now.date
  change(it => it.crew_plan.add(today, second, addition))
}

pub fn remove_from_plan(id: Size) { change(it => it.crew_plan.remove(id)) }

pub fn skip_break(id: Size) {
  today = @now.date
  change(it => it.crew_plan.skip(id, today))
}

// This is the views' only way to change a job's name, its measurements or its diary.
pub fn decide(seen: Job, decision: Decision) {
  if not change(it => carry_out(edit it, seen, decision)) { fail Outdated.roof }
}

// If the tap answers a question, `asked_about` is the job as it was when that was asked.
pub fn record(tap: Tap, asked_about: Job? = none) { record_now(asked_about else copy @job, tap) }

// Only this stop takes a planned break.
pub fn take_break() { record_now(copy @job, :crew(0), is_break: true) }

// Every new tap comes here, and reads the clock afresh, since `keep_time` may be seconds behind.
fn record_now(seen: Job, tap: Tap, is_break: Bool = false) {
  @real_now = read_clock()
  took = if is_break and @tally.crew > 0 { @agenda.break_to_take(@tally.now.second) } else { none }
  decide(seen, :record(Entry { at: @now, tap, took })) catch _ {
    toasts.show("That no longer applies, so nothing was recorded.")
  }
}

// A second Undo is easily pressed by accident, so each one says what went and offers it back.
pub action take_back(entry: Entry) {
  overlap if running

  decide(copy @job, :take_back(entry)) catch _ {
    return toasts.show("The job has changed in another tab, so nothing was taken back.")
  }

  left = copy @job
  if not await toasts.show_with_button("Took back: {words.describe(entry.tap)}", "Put it back") {
    return
  }

  decide(left, :record(entry)) catch Outdated(what) {
    toasts.show("The {what.name} has changed since, so tap it again.")
  }
}

// This replaces the foreman's own job, if he has one. `seen` is what he agreed to erase.
pub fn start(seen: Kept, fresh: Job) {
  @saved.read_again()
  is_garbled = @is_unreadable
  @saved.change(it => it.job = next_job(kept_in(it, is_garbled), seen, fresh))
  @wants_sample = false
}

pub fn show_sample(is_wanted: Bool) { @wants_sample = is_wanted }

pub fn skip_ahead(seconds: Size) {
  @practice_now.second = min(@practice_now.second + seconds, 24 * hour - 1)
}

pub fn restart_sample() {
  @practice_now.second = sample.starts_at
  @practice = sample_job(@practice_now.date)
}
