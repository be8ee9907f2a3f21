// What it means for jobs to keep a part within its limits, for the claims. None of this runs.
import ./clock { ServiceClock }
import ./part { Part }
import ./rental { Day, Rental, lasts_for_less }
import ./schedule { Job, Stretch, gets_through, job_restarts, is_split }
import ./service_rules { Rules }

// Returns the latest morning, up to this day's, on which one of the jobs restarts a clock.
pub spec fn last_restart(
  jobs: [Job],
  rules: Rules,
  part: Part,
  running: ServiceClock,
  day: Int,
) -> Day? {
  claim if result is some(morning) {
    morning <= day and any job in jobs {
      job.day == morning and job_restarts(job, rules, part, running.service)
    }
  }

  claim every job in jobs {
    if job.day <= day and job_restarts(job, rules, part, running.service) {
      job.day <= (result else 0)
    }
  }

  if day < 1 { return none }
  if jobs.first_where(job => job.day == day and job_restarts(job, rules, part, running.service))
      is some(job) {
    return job.day
  }

  last_restart(jobs, rules, part, running, day - 1)
}

// Says whether a clock is within its limits on each day, if each job is done on its morning.
pub spec fn keeps(
  jobs: [Job],
  rules: Rules,
  part: Part,
  running: ServiceClock,
  rental: Rental,
) -> Bool {
  opaque

  every day in 1..=rental.days {
    rental.is_within_limits(running, last_restart(jobs, rules, part, running, day), day)
  }
}

pub proof fn stretches_cover_every_day(
  jobs: [Job],
  rules: Rules,
  part: Part,
  running: ServiceClock,
  rental: Rental,
  stretches: [Stretch],
) {
  require is_split(stretches, rental.days), rental.comes_after(running)
  require rental.is_within_limits(running, none, rental.days)
    or every stretch in stretches { gets_through(jobs, rules, part, running, rental, stretch) }
  claim keeps(jobs, rules, part, running, rental)

  prove every day in 1..=rental.days {
    rental.is_within_limits(running, last_restart(jobs, rules, part, running, day), day)
  } by {
    latest = last_restart(jobs, rules, part, running, day)
    stretch = stretches[stretch_of(stretches, rental.days, day, stretches.size - 1)]
    if rental.is_within_limits(running, none, rental.days) {
      lasts_for_less(rental, running, none, latest, day, rental.days)
    } else if rental.is_within_limits(running, none, stretch.last) {
      lasts_for_less(rental, running, none, latest, day, stretch.last)
    } else if jobs.first_where(
      job => job_restarts(job, rules, part, running.service)
        and job.day <= stretch.first
        and rental.is_within_limits(running, job.day, stretch.last)
    ) is some(job) {
      lasts_for_less(rental, running, job.day, latest, day, stretch.last)
    }
  }
}

spec fn stretch_of(stretches: [Stretch], days: Int, day: Int, index: Int) -> Int {
  require is_split(stretches, days), 0 <= index < stretches.size, 1 <= day <= stretches[index].last
  claim 0 <= result <= index and stretches[result].first <= day <= stretches[result].last

  if stretches[index].first <= day { index } else { stretch_of(stretches, days, day, index - 1) }
}

// If a restart on one morning wouldn't get a clock through a day, it takes a job in between.
pub proof fn takes_a_job(
  jobs: [Job],
  rules: Rules,
  part: Part,
  running: ServiceClock,
  rental: Rental,
  morning: Day,
  day: Day,
) {
  require keeps(jobs, rules, part, running, rental), rental.comes_after(running)
  require morning <= day <= rental.days, not rental.is_within_limits(running, morning, day)
  claim any job in jobs { morning < job.day <= day }

  latest = last_restart(jobs, rules, part, running, day)
  if (latest else 0) <= morning { lasts_for_less(rental, running, latest, morning, day, day) }
}

// Each stretch but the last calls for a visit of its own.
pub proof fn takes_as_many_visits(stretches: [Stretch], days: Int, visits: [Day], index: Int) {
  require is_split(stretches, days), 0 <= index < stretches.size
  require every stretch in stretches {
    stretch.last == days or any visit in visits { stretch.first < visit <= stretch.last + 1 }
  }

  claim visits.count(visit => visit <= stretches[index].first) >= index

  if index > 0 { takes_as_many_visits(stretches, days, visits, index - 1) }
}
