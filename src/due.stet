// The list of work that's due or coming due.
import time
import ./clock { Limit, Outlook, ServiceClock, clocks_of }
import ./units { Name }
import ./yard { Yard }

// A service that's due now, or else soon. `reached` has the limits that make it so.
pub data Job { part: Name, clock: ServiceClock, is_due: Bool, reached: List<Limit> }

// Returns the jobs that are due today, and then those that the outlook would make due.
pub fn jobs(state: Yard, today: time.Date, outlook: Outlook) -> List<Job> {
  var found = List<Job>()
  for name in state.names_in_use() {
    for each in clocks_of(state, state.part_named(name)) {
      if job_for(name, each, today, outlook) is some(job) { found.push(job) }
    }
  }

  found.sort_by(job => not job.is_due)
  found
}

fn job_for(name: Name, running: ServiceClock, today: time.Date, outlook: Outlook) -> Job? {
  claim if running.is_due(today) { result is some(job) and job.is_due }

  is_due = running.is_due(today)
  reached = running.limits_reached(if is_due { Outlook { last_day: today } } else { outlook })
  if reached.is_empty() { return none }
  Job { part: name, clock: running, is_due, reached }
}
