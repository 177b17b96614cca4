// The job that's on the screen, and all that follows from it.
import locale
import ./day { Stamp }
import ./roof
import ./sample { sample_job }

var practice_now = Stamp {
  date: locale.local_date(Clock.now()) else panic("the clock has a date"),
  second: sample.starts_at,
}

var practice = sample_job(@practice_now.date)

pub live job = @practice
pub live now = @practice_now
pub live plan = roof.lay_out(@job.parts)
pub live tally = @job.tally_at(@now)
