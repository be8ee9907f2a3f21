// The steps behind the claims in plan.stet. None of this runs.
part of plan

proof fn has_no_fewer_visits(
  other: Plan,
  state: Yard,
  names: [Name],
  rental: Rental,
  avoids_weekends: Bool,
  clocks: [ServiceClock],
  stretches: [Stretch],
) {
  require is_ready(state, rental),
    is_safe(other, state, names, rental),
    is_split(stretches, rental.days)
  require suits_the_week(other, rental, avoids_weekends)
  require every running in clocks { is_in_kit(running, state, names) }
  require every stretch in stretches {
    stretch.last == rental.days or has_to_end(stretch, clocks, rental, avoids_weekends)
  }

  claim stretches.size - 1 <= other.visits.size

  prove every stretch in stretches {
    if stretch.last != rental.days {
      any visit in other.visits { stretch.first < visit <= stretch.last + 1 }
    }
  } by {
    prove every day: Day {
      if stretch.last < day <= rental.days and not all_last(clocks, rental, stretch.first, day) {
        any visit in other.visits { stretch.first < visit <= day }
      }
    } by {
      takes_a_visit(other, state, names, rental, clocks, stretch.first, day)
    }
  }

  upkeep.takes_as_many_visits(stretches, rental.days, other.visits, stretches.size - 1)
}

proof fn takes_a_call_out(
  other: Plan,
  state: Yard,
  names: [Name],
  rental: Rental,
  clocks: [ServiceClock],
  day: Day,
) {
  require is_ready(state, rental), is_safe(other, state, names, rental)
  require every running in clocks { is_in_kit(running, state, names) }
  require day <= rental.days, needs_call_out(clocks, rental, day)
  claim calls_out_by(other, rental, day)

  prove every morning: Day {
    if morning < day and not all_last(clocks, rental, morning, day) {
      any visit in other.visits { morning < visit <= day }
    }
  } by {
    takes_a_visit(other, state, names, rental, clocks, morning, day)
  }
}

proof fn takes_a_visit(
  other: Plan,
  state: Yard,
  names: [Name],
  rental: Rental,
  clocks: [ServiceClock],
  morning: Day,
  day: Day,
) {
  require is_ready(state, rental), is_safe(other, state, names, rental)
  require every running in clocks { is_in_kit(running, state, names) }
  require morning <= day <= rental.days, not all_last(clocks, rental, morning, day)
  claim any visit in other.visits { morning < visit <= day }

  prove every running in clocks {
    if not rental.is_within_limits(running, morning, day) {
      any job in other.jobs { morning < job.day <= day }
    }
  } by {
    kit_takes_a_job(other, state, names, rental, running, morning, day)
  }
}

proof fn kit_takes_a_job(
  other: Plan,
  state: Yard,
  names: [Name],
  rental: Rental,
  running: ServiceClock,
  morning: Day,
  day: Day,
) {
  require is_ready(state, rental),
    is_safe(other, state, names, rental),
    is_in_kit(running, state, names)
  require morning <= day <= rental.days, not rental.is_within_limits(running, morning, day)
  claim any job in other.jobs { morning < job.day <= day }

  prove every part: Part {
    if keeps(other.jobs, state.rules, part, running, rental) {
      any job in other.jobs { morning < job.day <= day }
    }
  } by {
    upkeep.takes_a_job(other.jobs, state.rules, part, running, rental, morning, day)
  }
}

proof fn clocks_are_ready(state: Yard, rental: Rental) {
  require replayed.starts_no_clock_after(state, rental.first_day)
  claim is_ready(state, rental)

  prove every _, part in state.parts {
    every since: Minute {
      charges.hours_owed(state.meters, part, since) >= 0
        and charges.assemblies_owed(part, since) >= 0
    }
  }
}
