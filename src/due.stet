// The list of work that's due or coming due.
import time
import ./clock { Limit, Outlook, ServiceClock, clocks_of }
import ./units { Name }
import ./yard { Yard }

// A service that's due now, or else soon. `reached` has the limits that make it so.
pub data Job { part: Name, clock: ServiceClock, is_due: Bool, reached: List<Limit> }

// Returns the jobs that are due today, and then those that the outlook would make due.
pub fn jobs(state: Yard, today: time.Date, outlook: Outlook) -> List<Job> {
  // No work is left out.
  claim succeeds and every name, worker in state.parts {
    if worker.retired_at is none {
      lists_all(result, name, clocks_of(state, worker), today, outlook)
    }
  }

  // None is made up, or given the wrong urgency.
  claim succeeds and every job in result {
    is_warranted(job, today, outlook)
      and state.parts.get(job.part) is some(worker)
      and worker.retired_at is none
      and any running in clocks_of(state, worker) { identical(running, job.clock) }
  }

  claim succeeds and every i in 0..result.size {
    every j in i + 1..result.size { result[i].is_due or not result[j].is_due }
  }

  names = state.names_in_use()
  var found = List<Job>()
  for done, name in names {
    invariant every earlier in names[..done] {
      state.parts.get(earlier) is some(worker)
        and lists_all(found, earlier, clocks_of(state, worker), today, outlook)
    }

    invariant every job in found {
      is_warranted(job, today, outlook)
        and state.parts.get(job.part) is some(worker)
        and worker.retired_at is none
        and any running in clocks_of(state, worker) { identical(running, job.clock) }
    }

    found.append(jobs_for(name, clocks_of(state, state.part_named(name)), today, outlook))
  }

  // The loop has listed everything, and the sort only moves the jobs about.
  prove every name, worker in state.parts {
    if worker.retired_at is none {
      names.has(name) and lists_all(found, name, clocks_of(state, worker), today, outlook)
    }
  }

  found.sort_by(job => not job.is_due)
  found
}

fn jobs_for(name: Name, clocks: [ServiceClock], today: time.Date, outlook: Outlook) -> List<Job> {
  claim lists_all(result, name, clocks, today, outlook)
  claim every job in result {
    job.part == name
      and is_warranted(job, today, outlook)
      and any running in clocks { identical(running, job.clock) }
  }

  clocks.filter_map(running => job_for(name, running, today, outlook))
}

fn job_for(name: Name, running: ServiceClock, today: time.Date, outlook: Outlook) -> Job? {
  claim if running.is_due(today) { result is some(job) and job.is_due }
  claim (result is not none) == needs_work(running, today, outlook)
  claim if result is some(job) {
    job.part == name and identical(job.clock, running) and is_warranted(job, today, outlook)
  }

  is_due = running.is_due(today)
  reached = running.limits_reached(if is_due { Outlook { last_day: today } } else { outlook })
  if reached.is_empty() { return none }
  Job { part: name, clock: running, is_due, reached }
}

spec fn needs_work(running: ServiceClock, today: time.Date, outlook: Outlook) -> Bool {
  running.is_due(today)
    or running.reaches(:hours, outlook)
    or running.reaches(:months, outlook)
    or running.reaches(:assemblies, outlook)
}

spec fn lists_all(
  listed: [Job],
  name: Name,
  clocks: [ServiceClock],
  today: time.Date,
  outlook: Outlook,
) -> Bool {
  every running in clocks {
    if needs_work(running, today, outlook) {
      any job in listed { job.part == name and identical(job.clock, running) }
    }
  }
}

spec fn is_warranted(job: Job, today: time.Date, outlook: Outlook) -> Bool {
  needs_work(job.clock, today, outlook)
    and job.is_due == job.clock.is_due(today)
    and every limit: Limit {
      job.reached.has(limit)
        == job.clock.reaches(limit, if job.is_due { Outlook { last_day: today } } else { outlook })
    }
}
