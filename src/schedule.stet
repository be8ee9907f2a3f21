// When the fitters come, and what they do each time.
import ./clock { ServiceClock }
import ./part { Part }
import ./rental { Day, Rental }
import ./service_rules { Rules }
import ./units { Name }

// The days from one morning of jobs until the next. The first stretch starts in the yard, and each
// of the others with a site visit.
pub data Stretch { first: Day, last: Day }

// A service that's done on the morning of `day`.
pub data Job { day: Day, part: Name, service: Name }

// Puts off each visit until the first day that a clock wouldn't last through, even if it had been
// restarted at the one before.
pub fn stretches_for(clocks: [ServiceClock], hire: Rental) -> List<Stretch> {
  var stretches = List<Stretch>(), first: Day = 1
  for last in 1..hire.days {
    if not clocks.all(running => hire.lasts(running, first, last + 1)) {
      stretches.push(Stretch { first, last })
      first = last + 1
    }
  }

  stretches.push(Stretch { first, last: hire.days })
  stretches
}

// Returns the jobs that get these clocks of a part through each stretch, by day and then in the
// clocks' order.
pub fn jobs_for(
  rules: Rules,
  worker: Part,
  clocks: [ServiceClock],
  hire: Rental,
  stretches: [Stretch],
) -> List<Job> {
  var jobs = List<Job>(), restarted = Map<Name, Day>()
  for stretch in stretches {
    var needed = List<Name>()
    for running in clocks {
      if not hire.lasts(running, restarted.get(running.service), stretch.last) {
        needed.push(running.service)
      }
    }

    for service in largest(rules, worker.kind, needed) {
      jobs.push(Job { day: stretch.first, part: worker.name, service })
      for done in restarted_by(rules, worker.kind, service) { restarted[done] = stretch.first }
    }
  }

  jobs
}

// Leaves out each service that another of these includes, at any depth.
fn largest(rules: Rules, kind: Name, services: [Name]) -> List<Name> {
  var kept = copy services
  for larger in services {
    if kept.has(larger) {
      included = restarted_by(rules, kind, larger)
      kept.retain(service => service == larger or not included.has(service))
    }
  }

  kept
}

fn restarted_by(rules: Rules, kind: Name, service: Name) -> List<Name> {
  rules.done_with(kind, service) else panic("each clock comes from a rule")
}
