// The job that's on the screen, and all that follows from it. That's the foreman's own, which is
// saved in the browser, or else the sample, which isn't saved and has a clock of its own.
import json { Json }
import locale
import storage
import time
import widgets/toasts
import ./day { Stamp, hour }
import ./forecast { forecast }
import ./job { Entry, Job }
import ./roof
import ./sample { sample_job }
import ./tally { Tap }
import ./words

data Saved { job: Job? = none }
Saved is Json

// Billing rests on this, so it goes in the area that outlasts a crash.
live saved = storage.slot("job", Saved {}, area: :unsent)
var real_now = read_clock()

var wants_sample = false
var practice_now = Stamp { date: @real_now.date, second: sample.starts_at }
var practice = sample_job(@real_now.date)

pub live own_job = @saved.value.job
pub live is_unreadable = @saved.is_unreadable
pub live is_sample = @wants_sample or @own_job is none
pub live job = if @is_sample { @practice } else { @own_job else @practice }
pub live now = if @is_sample { @practice_now } else { @real_now }
pub live plan = roof.lay_out(@job.parts)
pub live tally = @job.tally_at(@now)
pub live outlook = forecast(@tally, @job.limits)
pub live verdict = @outlook.verdict()

task keep_time {
  loop {
    await sleep(10s)
    @real_now = read_clock()
  }
}

// A phone's timers stop in a pocket, and old advice is worse than none.
task catch_up {
  loop {
    await Window.wait_for(["visibilitychange", "focus"])
    @real_now = read_clock()
  }
}

fn read_clock() -> Stamp {
  moment = Clock.now()
  local = moment + (locale.utc_offset(moment) else panic("the device has a time zone"))
  Stamp { date: time.date(local), second: time.time_of_day(local).ms_since_midnight() / 1000 }
}

pub fn change<E>(make_change: pure fn(edit Job) fails E) fails E {
  if @is_sample { return make_change(edit @practice) }
  @saved.change(it => if edit it.job is some(own) { make_change(edit own) })
}

pub fn record(tap: Tap) {
  @real_now = read_clock()
  write_down(Entry { at: @now, tap })
}

fn write_down(entry: Entry) {
  change(it => it.record(entry)) catch _ {
    toasts.show("That no longer applies, so nothing was recorded.")
  }
}

// A second Undo is easily pressed by accident, so each one says what went and offers it back.
pub action take_back(entry: Entry) {
  overlap if running

  change(it => _ = it.take_back(entry))
  left = copy @job
  if not await toasts.show_with_button("Took back: {words.describe(entry.tap)}", "Put it back") {
    return
  }

  if @job.diary != left.diary {
    return toasts.show("The diary has changed since, so tap it again.")
  }

  // A tap knows its section by position, and one that's out of the diary doesn't keep it in place.
  if @job.parts != left.parts or @job.title != left.title {
    return toasts.show("The roof has changed since, so tap it again.")
  }

  write_down(entry)
}

// This replaces the foreman's own job, if he has one.
pub fn start(fresh: Job) {
  @saved.set(Saved { job: fresh })
  @wants_sample = false
}

pub fn show_sample(is_wanted: Bool) { @wants_sample = is_wanted }

pub fn skip_ahead(seconds: Size) {
  @practice_now.second = min(@practice_now.second + seconds, 24 * hour - 1)
}

pub fn restart_sample() {
  @practice_now.second = sample.starts_at
  @practice = sample_job(@practice_now.date)
}
