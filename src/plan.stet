// Whether a kit will last a rental if its site services are done along the way, and the plan for
// those.
part plan_lemmas

import ./charges
import ./clock { ServiceClock, clocks_of }
import ./kit
import ./name { Name }
import ./part { Part }
import ./rental { Day, Rental, limits_match_verdict }
import ./replayed
import ./schedule { Job, Stretch, all_last, has_to_end, is_keepable, is_split, needs_call_out }
import ./units { Minute }
import ./upkeep { keeps }
import ./yard { Yard }

// The jobs of day 1 are done in the yard, so that day isn't among the visits.
pub data Plan { visits: List<Day>, jobs: List<Job> }

pub type Outcome = passes(Plan) | fails_on(List<Name>)

// Where a day's jobs are done. `weekend` is a site visit that needs a call-out.
pub type Venue = yard | site | weekend

pub fn venue(rental: Rental, day: Day, avoids_weekends: Bool) -> Venue {
  require day <= rental.days
  claim (result is :yard) == (day == 1)
  claim if avoids_weekends and result is :site { rental.date(day).weekday() <= 5 }
  claim if result is :weekend { avoids_weekends and rental.is_weekend(day) }

  if day == 1 { return :yard }
  if avoids_weekends and rental.days_into_weekend(day) > 0 { :weekend } else { :site }
}

// Says whether a clock that would fail a kit check is left to the plan's jobs instead.
pub fn is_planned(part: Part, running: ServiceClock, rental: Rental) -> Bool {
  claim result == (is_in_yard(part) and needs_jobs(running, rental))

  proof limits_match_verdict(rental, running)
  kit.obstacle(part) is none
    and running.place is :site
    and kit.verdict(running, rental.outlook) is not :lasts
    and rental.can_keep(running)
}

fn passes_plan(state: Yard, part: Part, rental: Rental) -> Bool {
  claim result == can_go(state, part, rental)

  prove every running: ServiceClock {
    lasts_unaided(running, rental) == (kit.verdict(running, rental.outlook) is :lasts)
  }

  kit.obstacle(part) is none
    and clocks_of(state, part).all(
      running => kit.verdict(running, rental.outlook) is :lasts or is_planned(part, running, rental)
    )
}

// A clock that lasts the whole rental as it stands never calls for a visit or a job.
fn planned_clocks(state: Yard, part: Part, rental: Rental) -> List<ServiceClock> {
  claim clocks_of(state, part) returns _
  claim every running in result {
    needs_jobs(running, rental) and any own in clocks_of(state, part) { identical(own, running) }
  }

  claim every own in clocks_of(state, part) {
    if is_in_yard(part) and needs_jobs(own, rental) {
      any running in result { identical(own, running) }
    }
  }

  clocks_of(state, part).filter(running => is_planned(part, running, rental))
}

pub fn judge(state: Yard, names: [Name], rental: Rental, avoids_weekends: Bool) -> Outcome {
  proved require replayed.starts_no_clock_after(state, rental.first_day)
  claim succeeds == every name in names { state.parts.has(name) }
  claim if succeeds { (result is :passes(_)) == can_all_go(state, names, rental) }
  claim if succeeds and result is :fails_on(failing) {
    every name: Name {
      failing.has(name)
        == (names.has(name)
          and state.parts.get(name) is some(part)
          and not can_go(state, part, rental))
    }
  }

  // No part works beyond any limit, and no plan that could say so has fewer visits, unless it
  // comes at a weekend that's to be avoided.
  claim if succeeds and result is :passes(found) {
    is_safe(found, state, names, rental) and every other: Plan {
      if is_safe(other, state, names, rental) and suits_the_week(other, rental, avoids_weekends) {
        found.visits.size <= other.visits.size
      }
    }
  }

  // The fitters are only called out on a weekend that no safe plan could keep off.
  claim if succeeds and avoids_weekends and result is :passes(found) {
    every other: Plan {
      if is_safe(other, state, names, rental) { shares_call_outs(found, other, rental) }
    }
  }

  claim if succeeds and result is :passes(found) {
    every job in found.jobs { is_called_for(job, state, names, rental) }
  }

  var failing = List<Name>()
  for name in names {
    if not passes_plan(state, state.part_named(name), rental) { failing.push(name) }
  }

  if not failing.is_empty() { return :fails_on(failing) }
  proof clocks_are_ready(state, rental)
  :passes(arrange(state, names, rental, avoids_weekends))
}

fn arrange(state: Yard, names: [Name], rental: Rental, avoids_weekends: Bool) -> Plan {
  proved require is_ready(state, rental), can_all_go(state, names, rental)
  claim succeeds and is_safe(result, state, names, rental)
  claim succeeds and every other: Plan {
    if is_safe(other, state, names, rental) and suits_the_week(other, rental, avoids_weekends) {
      result.visits.size <= other.visits.size
    }
  }

  claim succeeds and every other: Plan {
    if avoids_weekends and is_safe(other, state, names, rental) {
      shares_call_outs(result, other, rental)
    }
  }

  claim succeeds and every job in result.jobs { is_called_for(job, state, names, rental) }

  clocks = kit_clocks(state, names, rental)
  stretches = schedule.stretches_for(clocks, rental, avoids_weekends)
  jobs = kit_jobs(state, names, rental, stretches)
  prove every name in names {
    state.parts.get(name) is some(part)
      and clocks_of(state, part) returns _
      and every running in clocks_of(state, part) {
        keeps(jobs, state.rules, part, running, rental)
      }
  } by {
    if state.parts.get(name) is some(part) and clocks_of(state, part) returns own {
      prove every running in own { keeps(jobs, state.rules, part, running, rental) } by {
        upkeep.stretches_cover_every_day(jobs, state.rules, part, running, rental, stretches)
      }
    }
  }

  prove every other: Plan {
    if is_safe(other, state, names, rental) and suits_the_week(other, rental, avoids_weekends) {
      stretches.size - 1 <= other.visits.size
    }
  } by {
    has_no_fewer_visits(other, state, names, rental, avoids_weekends, clocks, stretches)
  }

  prove every other: Plan {
    every day in 1..=rental.days {
      if is_safe(other, state, names, rental) and needs_call_out(clocks, rental, day) {
        calls_out_by(other, rental, day)
      }
    }
  } by {
    takes_a_call_out(other, state, names, rental, clocks, day)
  }

  Plan { visits: stretches[1..].map(stretch => stretch.first), jobs }
}

fn kit_clocks(state: Yard, names: [Name], rental: Rental) -> List<ServiceClock> {
  proved require can_all_go(state, names, rental)
  claim succeeds and every running in result {
    needs_jobs(running, rental) and is_in_kit(running, state, names)
  }

  claim succeeds and every name in names {
    state.parts.get(name) is some(part) and every own in clocks_of(state, part) {
      if needs_jobs(own, rental) {
        any running in result { identical(own, running) }
      }
    }
  }

  var clocks = List<ServiceClock>()
  for name in names {
    clocks.append(planned_clocks(state, state.part_named(name), rental))
  }

  clocks
}

fn kit_jobs(state: Yard, names: [Name], rental: Rental, stretches: [Stretch]) -> List<Job> {
  proved require can_all_go(state, names, rental), is_split(stretches, rental.days)
  claim succeeds and every job in result {
    is_called_for(job, state, names, rental)
      and any stretch in stretches { stretch.first == job.day }
  }

  claim succeeds and every name in names {
    state.parts.get(name) is some(part) and serves(result, state, part, rental, stretches)
  }

  var jobs = List<Job>()
  for done, name in names {
    invariant every job in jobs {
      is_called_for(job, state, names, rental)
        and any stretch in stretches { stretch.first == job.day }
    }

    invariant every earlier in names[..done] {
      state.parts.get(earlier) is some(part) and serves(jobs, state, part, rental, stretches)
    }

    part = state.part_named(name)
    clocks = planned_clocks(state, part, rental)
    jobs.append(schedule.jobs_for(state.rules, part, clocks, rental, stretches))
  }

  // The sort is stable, so each day keeps the order of the parts, and then of the rules.
  jobs.sort_by_int(job => job.day)
  jobs
}

spec fn is_in_yard(part: Part) -> Bool {
  part.retired_at is none and every stint in part.stints { stint.span.end is not none }
}

spec fn lasts_unaided(running: ServiceClock, rental: Rental) -> Bool {
  rental.is_within_limits(running, none, rental.days)
}

spec fn needs_jobs(running: ServiceClock, rental: Rental) -> Bool {
  running.place is :site and not lasts_unaided(running, rental) and is_keepable(running, rental)
}

spec fn can_go(state: Yard, part: Part, rental: Rental) -> Bool {
  is_in_yard(part)
    and clocks_of(state, part) returns _
    and every running in clocks_of(state, part) {
      lasts_unaided(running, rental) or needs_jobs(running, rental)
    }
}

spec fn can_all_go(state: Yard, names: [Name], rental: Rental) -> Bool {
  every name in names {
    state.parts.get(name) is some(part) and can_go(state, part, rental)
  }
}

spec fn is_ready(state: Yard, rental: Rental) -> Bool {
  every _, part in state.parts {
    if clocks_of(state, part) returns clocks {
      every running in clocks { rental.comes_after(running) }
    }
  }
}

// Says whether a plan has its jobs only in the yard and at its visits, and keeps every clock of the
// kit within its limits on every day.
spec fn is_safe(proposed: Plan, state: Yard, names: [Name], rental: Rental) -> Bool {
  (every job in proposed.jobs { job.day == 1 or proposed.visits.has(job.day) })
    and every name in names {
      state.parts.get(name) is some(part)
        and clocks_of(state, part) returns _
        and every running in clocks_of(state, part) {
          keeps(proposed.jobs, state.rules, part, running, rental)
        }
    }
}

spec fn suits_the_week(proposed: Plan, rental: Rental, avoids_weekends: Bool) -> Bool {
  not avoids_weekends or every visit in proposed.visits { not rental.is_weekend(visit) }
}

// Says whether a plan has a visit on this day's weekend, and no later than this day.
spec fn calls_out_by(proposed: Plan, rental: Rental, day: Int) -> Bool {
  any visit in proposed.visits { day - 1 <= visit <= day and rental.is_weekend(visit) }
}

// Says whether the other plan has a visit on each weekend that this one has.
spec fn shares_call_outs(found: Plan, other: Plan, rental: Rental) -> Bool {
  every visit in found.visits {
    if rental.is_weekend(visit) { calls_out_by(other, rental, visit) }
  }
}

// Says whether a job is a site service that a part of the kit can't do without.
spec fn is_called_for(job: Job, state: Yard, names: [Name], rental: Rental) -> Bool {
  names.has(job.part)
    and state.parts.get(job.part) is some(part)
    and clocks_of(state, part) returns _
    and any running in clocks_of(state, part) {
      running.service == job.service and needs_jobs(running, rental)
    }
}

spec fn is_in_kit(running: ServiceClock, state: Yard, names: [Name]) -> Bool {
  any name in names {
    state.parts.get(name) is some(part)
      and clocks_of(state, part) returns _
      and any own in clocks_of(state, part) { identical(own, running) }
  }
}

spec fn serves(jobs: [Job], state: Yard, part: Part, rental: Rental, stretches: [Stretch]) -> Bool {
  clocks_of(state, part) returns _ and every running in clocks_of(state, part) {
    every stretch in stretches {
      if needs_jobs(running, rental)
          and rental.is_within_limits(running, stretch.first, stretch.last) {
        schedule.gets_through(jobs, state.rules, part, running, rental, stretch)
      }
    }
  }
}

// A plan passes with no jobs exactly when a kit check passes.
pub proof fn agrees_with_check(state: Yard, names: [Name], rental: Rental, avoids_weekends: Bool) {
  require replayed.starts_no_clock_after(state, rental.first_day)
  claim if judge(state, names, rental, avoids_weekends) returns outcome
      and kit.failing_parts(state, names, rental.outlook) returns failing {
    failing.is_empty() == (outcome is :passes(found) and found.jobs.is_empty())
  }

  prove every running: ServiceClock {
    lasts_unaided(running, rental) == (kit.verdict(running, rental.outlook) is :lasts)
  } by {
    limits_match_verdict(rental, running)
  }

  prove every part: Part {
    every running: ServiceClock {
      if keeps([], state.rules, part, running, rental) { lasts_unaided(running, rental) }
    }
  }
}
