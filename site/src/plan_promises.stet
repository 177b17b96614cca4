// What's promised of the plan. promises.stet says how a promise works.
import ./agenda { agenda_at }
import ./crew_plan { CrewPlan }
import ./day { Stamp }
import ./forecast { forecast }
import ./job { Job }
import ./pace_rules { same_paces }
import ./shift_rules { whole_crew_works }

// A plan never makes a section fit that wouldn't without it, and never by itself changes the count,
// the pace, or the boards that the bill is made from.
pub fn plan_only_holds_back(job: Job, now: Stamp) -> ProofOnly<Bool> {
  claim result

  tally = job.tally_at(now)
  unplanned = Job { ..job, crew_plan: CrewPlan {} }.tally_at(now)
  planned = forecast(tally, job.limits, agenda_at(tally.now, job.crew_plan, job.diary))
  plain = forecast(tally, job.limits, agenda_at(tally.now, CrewPlan {}, job.diary))
  proof same_paces(planned.paces, plain.paces)
  proof if plain.deadline is some(end) { whole_crew_works(plain.shift, end.second - plain.margin) }
  proof_only(
    identical(tally, unplanned)
      and (planned.crew, planned.paces, planned.exposed) == (plain.crew, plain.paces, plain.exposed)
      and every i, prospect in planned.sections { not prospect.fits or plain.sections[i].fits },
  )
}
