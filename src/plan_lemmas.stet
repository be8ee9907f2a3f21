// The steps behind the claims in plan.stet. None of this runs.
part of plan

proof fn has_no_fewer_visits(
  other: Plan,
  state: Yard,
  names: [Name],
  hire: Rental,
  avoids_weekends: Bool,
  clocks: [ServiceClock],
  stretches: [Stretch],
) {
  require is_ready(state, hire), is_safe(other, state, names, hire), is_split(stretches, hire.days)
  require suits_the_week(other, hire, avoids_weekends)
  require every running in clocks { is_in_kit(running, state, names) }
  require every stretch in stretches {
    stretch.last == hire.days or has_to_end(stretch, clocks, hire, avoids_weekends)
  }

  claim stretches.size - 1 <= other.visits.size

  prove every stretch in stretches {
    if stretch.last != hire.days {
      any visit in other.visits { stretch.first < visit <= stretch.last + 1 }
    }
  } by {
    prove every day: Day {
      if stretch.last < day <= hire.days and not all_last(clocks, hire, stretch.first, day) {
        any visit in other.visits { stretch.first < visit <= day }
      }
    } by {
      takes_a_visit(other, state, names, hire, clocks, stretch.first, day)
    }
  }

  upkeep.takes_as_many_visits(stretches, hire.days, other.visits, stretches.size - 1)
}

proof fn takes_a_call_out(
  other: Plan,
  state: Yard,
  names: [Name],
  hire: Rental,
  clocks: [ServiceClock],
  day: Day,
) {
  require is_ready(state, hire), is_safe(other, state, names, hire)
  require every running in clocks { is_in_kit(running, state, names) }
  require day <= hire.days, needs_call_out(clocks, hire, day)
  claim calls_out_by(other, hire, day)

  prove every morning: Day {
    if morning < day and not all_last(clocks, hire, morning, day) {
      any visit in other.visits { morning < visit <= day }
    }
  } by {
    takes_a_visit(other, state, names, hire, clocks, morning, day)
  }
}

proof fn takes_a_visit(
  other: Plan,
  state: Yard,
  names: [Name],
  hire: Rental,
  clocks: [ServiceClock],
  morning: Day,
  day: Day,
) {
  require is_ready(state, hire), is_safe(other, state, names, hire)
  require every running in clocks { is_in_kit(running, state, names) }
  require morning <= day <= hire.days, not all_last(clocks, hire, morning, day)
  claim any visit in other.visits { morning < visit <= day }

  prove every running in clocks {
    if not hire.is_within_limits(running, morning, day) {
      any job in other.jobs { morning < job.day <= day }
    }
  } by {
    kit_takes_a_job(other, state, names, hire, running, morning, day)
  }
}

proof fn kit_takes_a_job(
  other: Plan,
  state: Yard,
  names: [Name],
  hire: Rental,
  running: ServiceClock,
  morning: Day,
  day: Day,
) {
  require is_ready(state, hire),
    is_safe(other, state, names, hire),
    is_in_kit(running, state, names)
  require morning <= day <= hire.days, not hire.is_within_limits(running, morning, day)
  claim any job in other.jobs { morning < job.day <= day }

  prove every worker: Part {
    if keeps(other.jobs, state.rules, worker, running, hire) {
      any job in other.jobs { morning < job.day <= day }
    }
  } by {
    upkeep.takes_a_job(other.jobs, state.rules, worker, running, hire, morning, day)
  }
}

proof fn clocks_are_ready(state: Yard, hire: Rental) {
  require replayed.starts_no_clock_after(state, hire.first_day)
  claim is_ready(state, hire)

  prove every _, worker in state.parts {
    every since: Minute {
      charges.hours_owed(state.meters, worker, since) >= 0
        and charges.assemblies_owed(worker, since) >= 0
    }
  }
}
