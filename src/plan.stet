// Whether a kit will last a rental if its site services are done along the way, and the plan for
// those.
import ./clock { ServiceClock, clocks_of }
import ./kit
import ./part { Part }
import ./rental { Day, Rental }
import ./schedule { Job }
import ./units { Name }
import ./yard { Yard }

// The jobs of day 1 are done in the yard, so that day isn't among the visits.
pub data Plan { visits: List<Day>, jobs: List<Job> }

pub type Outcome = passes(Plan) | fails_on(List<Name>)

// Says whether a clock that would fail a kit check is left to the plan's jobs instead.
pub fn is_planned(candidate: Part, running: ServiceClock, hire: Rental) -> Bool {
  kit.obstacle(candidate) is none
    and running.place is :site
    and kit.verdict(running, hire.use) is not :lasts
    and hire.can_keep(running)
}

fn part_passes(state: Yard, candidate: Part, hire: Rental) -> Bool {
  kit.obstacle(candidate) is none
    and clocks_of(state, candidate).all(
      running => kit.verdict(running, hire.use) is :lasts or is_planned(candidate, running, hire)
    )
}

// A clock that lasts the whole rental as it stands never calls for a visit or a job.
fn planned_clocks(state: Yard, candidate: Part, hire: Rental) -> List<ServiceClock> {
  clocks_of(state, candidate).filter(running => is_planned(candidate, running, hire))
}

pub fn judge(state: Yard, names: [Name], hire: Rental) -> Outcome {
  var failing = List<Name>(), clocks = List<ServiceClock>()
  for name in names {
    candidate = state.part_named(name)
    if not part_passes(state, candidate, hire) { failing.push(name) }
    clocks.append(planned_clocks(state, candidate, hire))
  }

  if not failing.is_empty() { return :fails_on(failing) }

  stretches = schedule.stretches_for(clocks, hire)
  var jobs = List<Job>()
  for name in names {
    worker = state.part_named(name)
    jobs.append(
      schedule.jobs_for(state.rules, worker, planned_clocks(state, worker, hire), hire, stretches)
    )
  }

  // The sort is stable, so each day keeps the order of the parts, and then of the rules.
  jobs.sort_by_int(job => job.day)
  :passes(Plan { visits: stretches[1..].map(stretch => stretch.first), jobs })
}
