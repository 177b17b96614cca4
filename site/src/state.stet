// The job that's on the screen, and all that follows from it.
import locale
import widgets/toasts
import ./day { Stamp }
import ./forecast { forecast }
import ./job { Entry, Job }
import ./roof
import ./sample { sample_job }
import ./tally { Tap }

var practice_now = Stamp {
  date: locale.local_date(Clock.now()) else panic("the clock has a date"),
  second: sample.starts_at,
}

var practice = sample_job(@practice_now.date)

pub live job = @practice
pub live now = @practice_now
pub live plan = roof.lay_out(@job.parts)
pub live tally = @job.tally_at(@now)
pub live outlook = forecast(@tally, @tally.paces(), @job.limits)
pub live verdict = @outlook.verdict()

pub fn change(make_change: pure fn(edit Job)) { make_change(edit @practice) }

pub fn record(tap: Tap) {
  entry = Entry { at: @now, tap }
  @practice.record(entry) catch _ {
    toasts.show("That no longer applies, so nothing was recorded.")
  }
}

pub fn take_back(entry: Entry) { _ = @practice.take_back(entry) }
