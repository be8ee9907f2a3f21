// When the fitters come, and what they do each time.
import ./clock { ServiceClock }
import ./name { Name }
import ./part { Part }
import ./rental { Day, Rental, lasts_for_fewer_days }
import ./service_rules { Rules, restarts }

// The days from one morning of jobs until the next. The first stretch starts in the yard, and each
// of the others with a site visit.
pub data Stretch { first: Day, last: Day }

// A service that's done on the morning of `day`.
pub data Job { day: Day, part: Name, service: Name }

// Puts off each visit until the first day that a clock wouldn't last through, even if it had been
// restarted at the one before. A visit that's moved off a weekend restarts the clocks sooner, so
// the next is counted from its new day. Moving them all afterward could overrun a limit.
pub fn stretches_for(
  clocks: [ServiceClock],
  rental: Rental,
  avoids_weekends: Bool,
) -> List<Stretch> {
  claim is_split(result, rental.days)
  claim if every running in clocks { is_keepable(running, rental) } {
    every stretch in result { all_last(clocks, rental, stretch.first, stretch.last) }
  }

  claim every stretch in result {
    stretch.last == rental.days or has_to_end(stretch, clocks, rental, avoids_weekends)
  }

  claim every stretch in result {
    if avoids_weekends and stretch.last != rental.days and rental.is_weekend(stretch.last + 1) {
      needs_call_out(clocks, rental, stretch.last + 1)
    }
  }

  var stretches = List<Stretch>(), first: Day = 1
  for last in 1..rental.days {
    invariant first <= last and is_split(stretches, first - 1)
    invariant if every running in clocks { is_keepable(running, rental) } {
      all_last(clocks, rental, first, last)
        and every stretch in stretches { all_last(clocks, rental, stretch.first, stretch.last) }
    }

    // Each stretch so far ended only because it had to.
    invariant every stretch in stretches { has_to_end(stretch, clocks, rental, avoids_weekends) }

    if not clocks.all(running => rental.lasts(running, first, last + 1)) {
      visit = if avoids_weekends { off_weekend(clocks, rental, first, last + 1) } else { last + 1 }
      prove every running in clocks {
        if rental.is_within_limits(running, first, last) {
          rental.is_within_limits(running, first, visit - 1)
        }
      } by {
        lasts_for_fewer_days(rental, running, first, visit - 1, last)
      }

      stretches.push(Stretch { first, last: visit - 1 })
      first = visit
    }
  }

  stretches.push(Stretch { first, last: rental.days })
  stretches
}

// Returns the day for a visit that can't wait beyond `latest`. At a weekend that's the Friday
// before, if it's after the previous morning of jobs and would save coming on `latest` as well.
fn off_weekend(clocks: [ServiceClock], rental: Rental, previous: Day, latest: Day) -> Day {
  proved require previous < latest <= rental.days, not all_last(clocks, rental, previous, latest)
  claim previous < result <= latest and rental.is_all_weekend(result + 1, latest)
  claim result == latest or all_last(clocks, rental, result, latest)
  claim if rental.is_weekend(result) { needs_call_out(clocks, rental, result) }

  moved = latest - rental.days_into_weekend(latest)
  if previous < moved < latest and clocks.all(running => rental.lasts(running, moved, latest)) {
    return moved
  }

  latest
}

// Returns the jobs that get these clocks of a part through each stretch, by day and then in the
// clocks' order.
pub fn jobs_for(
  rules: Rules,
  part: Part,
  clocks: [ServiceClock],
  rental: Rental,
  stretches: [Stretch],
) -> List<Job> {
  proved require is_split(stretches, rental.days)
  claim every job in result {
    job.part == part.name
      and (any stretch in stretches { stretch.first == job.day })
      and any running in clocks { running.service == job.service }
  }

  claim every stretch in stretches {
    every running in clocks {
      if rental.is_within_limits(running, stretch.first, stretch.last) {
        gets_through(result, rules, part, running, rental, stretch)
      }
    }
  }

  var jobs = List<Job>(), restarted = Map<Name, Day>()
  for index, stretch in stretches {
    invariant every job in jobs {
      job.part == part.name
        and (any earlier in stretches { earlier.first == job.day })
        and any running in clocks { running.service == job.service }
    }

    invariant every service, day in restarted {
      index > 0
        and day <= stretches[index - 1].first
        and any job in jobs { job.day == day and job_restarts(job, rules, part, service) }
    }

    invariant every earlier in stretches[..index] {
      every running in clocks {
        if rental.is_within_limits(running, earlier.first, earlier.last) {
          gets_through(jobs, rules, part, running, rental, earlier)
        }
      }
    }

    services = largest(rules, part.kind, running_out(clocks, restarted, rental, stretch.last))
    spec earlier_jobs = jobs
    jobs.append(services.map(service => Job { day: stretch.first, part: part.name, service }))
    restart(edit restarted, rules, part.kind, services, stretch.first)
    prove every job in earlier_jobs { jobs.has(job) }
    prove every service in services {
      jobs.has(Job { day: stretch.first, part: part.name, service })
    }
  }

  jobs
}

// Returns the services whose clocks wouldn't last through this day without another job.
fn running_out(
  clocks: [ServiceClock],
  restarted: Map<Name, Day>,
  rental: Rental,
  day: Day,
) -> List<Name> {
  claim every service in result {
    any running in clocks { running.service == service }
  }

  claim every running in clocks {
    result.has(running.service)
      or rental.is_within_limits(running, restarted.get(running.service), day)
  }

  var services = List<Name>()
  for running in clocks {
    if not rental.lasts(running, restarted.get(running.service), day) {
      services.push(running.service)
    }
  }

  services
}

// Notes that these services, and all that they include, were done on this day.
fn restart(edit restarted: Map<Name, Day>, rules: Rules, kind: Name, services: [Name], day: Day) {
  claim every service in services { restarts(rules.for_kind(kind), service, service) }
  claim every service, last in restarted {
    (old restarted).get(service) == last
      or (last == day
        and any larger in services { restarts(rules.for_kind(kind), larger, service) })
  }

  for larger in services {
    for service in restarted_by(rules, kind, larger) { restarted[service] = day }
  }
}

// Leaves out each service that another of these includes, at any depth.
fn largest(rules: Rules, kind: Name, services: [Name]) -> List<Name> {
  claim every service in result { services.has(service) }
  claim every service in services {
    result.has(service) or any larger in result { restarts(rules.for_kind(kind), larger, service) }
  }

  var kept = copy services
  for larger in services {
    invariant every service in services {
      kept.has(service) or any other in kept { restarts(rules.for_kind(kind), other, service) }
    }

    if kept.has(larger) {
      included = restarted_by(rules, kind, larger)
      kept.retain(service => service == larger or not included.has(service))
    }
  }

  kept
}

fn restarted_by(rules: Rules, kind: Name, service: Name) -> List<Name> {
  claim result.has(service)
  claim every other: Name {
    result.has(other) == restarts(rules.for_kind(kind), service, other)
  }

  claim every smaller in result {
    every other: Name {
      if restarts(rules.for_kind(kind), smaller, other) { result.has(other) }
    }
  } by {
    service_rules.restarts_at_any_depth(rules.for_kind(kind), service, result, smaller)
  }

  done = rules.done_with(kind, service) else panic("each clock comes from a rule")
  proof service_rules.restarts_just(rules.for_kind(kind), service, done)
  done
}

// Says whether the stretches follow one another from day 1 to this day, with no gap.
pub spec fn is_split(stretches: [Stretch], days: Int) -> Bool {
  days == (if stretches.is_empty() { 0 } else { stretches[stretches.size - 1].last })
    and every i, stretch in stretches {
      stretch.first == (if i == 0 { 1 } else { stretches[i - 1].last + 1 })
        and stretch.first <= stretch.last <= days
    }
}

pub spec fn is_keepable(running: ServiceClock, rental: Rental) -> Bool {
  every day in 1..=rental.days { rental.is_within_limits(running, day, day) }
}

pub spec fn all_last(clocks: [ServiceClock], rental: Rental, restart: Day, through: Int) -> Bool {
  every running in clocks { rental.is_within_limits(running, restart, through) }
}

// Says whether the visit after a stretch can't be put off, or only to a weekend that's avoided.
pub spec fn has_to_end(
  stretch: Stretch,
  clocks: [ServiceClock],
  rental: Rental,
  avoids_weekends: Bool,
) -> Bool {
  any day: Day {
    stretch.last < day <= rental.days
      and not all_last(clocks, rental, stretch.first, day)
      and (day == stretch.last + 1
        or (avoids_weekends and rental.is_all_weekend(stretch.last + 2, day)))
  }
}

// Says whether the clocks wouldn't last through this day without a visit on its weekend.
pub spec fn needs_call_out(clocks: [ServiceClock], rental: Rental, day: Int) -> Bool {
  any morning: Day {
    morning < day
      and rental.is_all_weekend(morning + 1, day)
      and not all_last(clocks, rental, morning, day)
  }
}

pub spec fn job_restarts(job: Job, rules: Rules, part: Part, service: Name) -> Bool {
  job.part == part.name and restarts(rules.for_kind(part.kind), job.service, service)
}

// Says whether a clock lasts through a stretch, as it stands or from a job that's done by then.
pub spec fn gets_through(
  jobs: [Job],
  rules: Rules,
  part: Part,
  running: ServiceClock,
  rental: Rental,
  stretch: Stretch,
) -> Bool {
  rental.is_within_limits(running, none, stretch.last) or any job in jobs {
    job_restarts(job, rules, part, running.service)
      and job.day <= stretch.first
      and rental.is_within_limits(running, job.day, stretch.last)
  }
}
