// Proofs that compare the clocks with the work that a part really did, which no record shows.
import time
import ./charges { hours_owed, is_unread, outside_hours, owed_on, owed_up_to, was_on }
import ./clock { Outlook, ServiceClock, clocks_of }
import ./due
import ./kit
import ./meter { Meter }
import ./name { Name }
import ./part { Part }
import ./service_rules { Rule }
import ./units { DailyHours, GivenHours, Minute }
import ./yard { Yard }

// Some work that a crane really did, in the minute that begins `at`.
pub data Work { crane: Name, at: Minute, hours: GivenHours }

// The work may be spread in any way at all, so long as the meters counted it.
pub spec fn could_be_true(state: Yard, truth: [Work]) -> Bool {
  every crane, gauge in state.meters { is_counted(crane, gauge, truth) }
}

spec fn is_counted(crane: Name, gauge: Meter, truth: [Work]) -> Bool {
  every i in 1..gauge.readings.size {
    ran(truth, crane, gauge.readings[i - 1].at, gauge.readings[i].at)
      <= gauge.readings[i].hours.units - gauge.readings[i - 1].hours.units
  }
}

spec fn ran(truth: [Work], crane: Name, from: Minute, until: Minute) -> Int {
  truth.sum(work => if work.crane == crane and from <= work.at < until {
    work.hours.units
  } else {
    0
  })
}

// Says whether no reading and no work is from after today.
pub spec fn is_all_past(state: Yard, truth: [Work], today: time.Date) -> Bool {
  (every work in truth { day_of(work.at) <= today.day_number() })
    and every _, gauge in state.meters {
      every reading in gauge.readings { day_of(reading.at) <= today.day_number() }
    }
}

// Says whether no crane works more than these hours on any day.
pub spec fn works_at_most(truth: [Work], daily: DailyHours) -> Bool {
  every crane: Name {
    every day: Int { ran_on(truth, crane, day) <= daily.units }
  }
}

spec fn ran_on(truth: [Work], crane: Name, day: Int) -> Int {
  truth.sum(work => if work.crane == crane and day_of(work.at) == day {
    work.hours.units
  } else {
    0
  })
}

spec fn day_of(at: Minute) -> Int { at.floor_div(24 * 60) }

// The hundredths of an hour that a part really worked from `since` on, on any crane or outside.
pub spec fn hours_worked(part: Part, since: Minute, truth: [Work]) -> Int {
  truth.sum(work => share(part, since, work)) + outside_hours(part, since)
}

spec fn share(part: Part, since: Minute, work: Work) -> Int {
  if work.at >= since and part.is_on(work.crane, work.at) { work.hours.units } else { 0 }
}

// A clock that isn't marked as waiting for a reading has at least the hours that the part really
// worked since that service.
pub proof fn never_undercharges(state: Yard, name: Name, truth: [Work]) {
  require could_be_true(state, truth)
  claim if state.parts.get(name) is some(part) {
    every running in clocks_of(state, part) {
      if running.unread_cranes.is_empty() {
        running.hours.units >= hours_worked(part, part.clock_start(running.service), truth)
      }
    }
  }

  if state.parts.get(name) is some(part) {
    prove every since: Minute {
      if every crane: Name { not is_unread(state.meters, part, crane, since) } {
        hours_owed(state.meters, part, since) >= hours_worked(part, since, truth)
      }
    } by {
      covers_every_crane(state, part, since, truth)
    }
  }
}

// The list of work has every service whose hour limit a part in use has really reached, however
// long ago its cranes were read.
pub proof fn no_worn_part_is_missed(
  state: Yard,
  today: time.Date,
  outlook: Outlook,
  daily: DailyHours,
  truth: [Work],
) {
  require could_be_true(state, truth), is_all_past(state, truth, today), works_at_most(truth, daily)
  claim if due.reminders(state, today, outlook, daily) returns listed {
    every name, part in state.parts {
      every rule in state.rules.for_kind(part.kind) {
        if part.retired_at is none and is_worn(part, rule, truth) {
          any reminder in listed {
            reminder.part == name
              and reminder.clock.service == rule.service
              and reminder.urgency is not :soon
          }
        }
      }
    }
  }

  prove every _, part in state.parts {
    every i, rule in state.rules.for_kind(part.kind) {
      if clocks_of(state, part) returns clocks {
        shows_wear(clocks[i], state, part, rule, today, daily, truth)
      }
    }
  } by {
    if clocks_of(state, part) returns clocks {
      clock_shows_wear(clocks[i], state, part, rule, today, daily, truth)
    }
  }
}

spec fn shows_wear(
  running: ServiceClock,
  state: Yard,
  part: Part,
  rule: Rule,
  today: time.Date,
  daily: DailyHours,
  truth: [Work],
) -> Bool {
  not is_worn(part, rule, truth)
    or running.is_due(today)
    or due.may_have_run_out(running, state, today, daily)
}

proof fn clock_shows_wear(
  running: ServiceClock,
  state: Yard,
  part: Part,
  rule: Rule,
  today: time.Date,
  daily: DailyHours,
  truth: [Work],
) {
  require could_be_true(state, truth), is_all_past(state, truth, today), works_at_most(truth, daily)
  require yard.is_metered(state.meters, part), clock.is_right(running, state, part, rule)
  claim shows_wear(running, state, part, rule, today, daily, truth)

  since = part.clock_start(rule.service)
  covers_unread_days(state, part, since, running.unread_cranes.keys(), today, daily, truth)
}

spec fn is_worn(part: Part, rule: Rule, truth: [Work]) -> Bool {
  rule.limits.hours is some(limit)
    and hours_worked(part, part.clock_start(rule.service), truth) >= limit.units
}

// If a kit passes, each of its parts is in the yard, and ends the rental within every limit of
// every rule for its kind, counting the hours that it really worked.
pub proof fn no_part_runs_out(state: Yard, names: [Name], outlook: Outlook, truth: [Work]) {
  require could_be_true(state, truth)
  claim if kit.failing_parts(state, names, outlook) returns failing and failing.is_empty() {
    every name in names {
      state.parts.get(name) is some(part)
        and part.retired_at is none
        and part.stints.all(stint => stint.span.end is not none)
        and every rule in state.rules.for_kind(part.kind) { outlasts(part, rule, outlook, truth) }
    }
  }

  prove every name in names {
    if state.parts.get(name) is some(part) and kit.passes_check(state, part, outlook) {
      every rule in state.rules.for_kind(part.kind) { outlasts(part, rule, outlook, truth) }
    }
  } by {
    if state.parts.get(name) is some(part) {
      prove every i, rule in state.rules.for_kind(part.kind) {
        outlasts(part, rule, outlook, truth)
      } by {
        running = clocks_of(state, part)[i]
        prove clock.is_right(running, state, part, rule)
        if rule.limits.hours is not none {
          covers_every_crane(state, part, part.clock_start(rule.service), truth)
        }
      }
    }
  }
}

spec fn outlasts(part: Part, rule: Rule, outlook: Outlook, truth: [Work]) -> Bool {
  since = part.clock_start(rule.service)
  (rule.limits.hours is not some(hours)
      or hours_worked(part, since, truth) + outlook.hours.units <= hours.units)
    and (rule.limits.assemblies is not some(assemblies)
      or charges.assemblies_owed(part, since) + outlook.assemblies <= assemblies)
    and (rule.limits.months is not some(months)
      or units.date_of(since).plus_months(months) is not some(due_on)
      or outlook.last_day < due_on)
}

proof fn covers_every_crane(state: Yard, part: Part, since: Minute, truth: [Work]) {
  require could_be_true(state, truth), yard.is_metered(state.meters, part)
  require every crane: Name { not is_unread(state.meters, part, crane, since) }
  claim hours_owed(state.meters, part, since) >= hours_worked(part, since, truth)

  covers_all_but(state, part, since, truth, _ => 0)
}

// A part has worked no more than it's charged, plus `daily` hours for each day that's unread.
proof fn covers_unread_days(
  state: Yard,
  part: Part,
  since: Minute,
  unread: [Name],
  today: time.Date,
  daily: DailyHours,
  truth: [Work],
) {
  require could_be_true(state, truth), is_all_past(state, truth, today), works_at_most(truth, daily)
  require yard.is_metered(state.meters, part), unread.all_distinct(crane => crane)
  require every crane: Name {
    unread.has(crane) == is_unread(state.meters, part, crane, since)
  }

  claim hours_owed(state.meters, part, since)
      + daily.units * unread.sum(crane => due.days_unread(state, crane, today))
    >= hours_worked(part, since, truth)

  prove every crane, gauge in state.meters {
    worked_unread(part, since, crane, gauge, truth)
      <= if unread.has(crane) { most_unread(state, crane, today, daily) } else { 0 }
  } by {
    if unread.has(crane) {
      first = day_of(gauge.readings[gauge.readings.size - 1].at)
      ran_at_most(truth, crane, first, today.day_number(), daily)
      prove worked_unread(part, since, crane, gauge, truth)
        <= ran_between(truth, crane, first, today.day_number())
    }
  }

  covers_all_but(state, part, since, truth, crane => if unread.has(crane) {
    most_unread(state, crane, today, daily)
  } else {
    0
  })

  sum_of_some_cranes(state.meters, unread, crane => most_unread(state, crane, today, daily))
  sum_scaled(
    unread,
    daily.units,
    crane => due.days_unread(state, crane, today),
    crane => most_unread(state, crane, today, daily),
  )
}

// A sum over some of the cranes is a sum over them all, in which the others count for nothing.
proof fn sum_of_some_cranes(meters: Map<Name, Meter>, cranes: [Name], amount: fn(Name) -> Int) {
  require cranes.all_distinct(crane => crane), every crane in cranes { meters.has(crane) }
  claim cranes.sum(amount)
    == meters.entry_list().sum(entry => if cranes.has(entry.key) { amount(entry.key) } else { 0 })

  if cranes.last() is some(last) {
    sum_of_some_cranes(meters, cranes[..cranes.size - 1], amount)
    prove meters.entry_list().sum(entry => if entry.key == last { amount(entry.key) } else { 0 })
      == amount(last)
  }
}

spec fn most_unread(state: Yard, crane: Name, today: time.Date, daily: DailyHours) -> Int {
  daily.units * due.days_unread(state, crane, today)
}

spec fn ran_between(truth: [Work], crane: Name, first_day: Int, last_day: Int) -> Int {
  truth.sum(work => if work.crane == crane and first_day <= day_of(work.at) <= last_day {
    work.hours.units
  } else {
    0
  })
}

proof fn ran_at_most(truth: [Work], crane: Name, first_day: Int, last_day: Int, daily: DailyHours) {
  require works_at_most(truth, daily), first_day <= last_day + 1
  claim ran_between(truth, crane, first_day, last_day) <= daily.units * (last_day + 1 - first_day)
  decreases last_day + 1 - first_day

  if first_day <= last_day {
    ran_at_most(truth, crane, first_day, last_day - 1, daily)
    prove ran_between(truth, crane, first_day, last_day)
      == ran_between(truth, crane, first_day, last_day - 1) + ran_on(truth, crane, last_day)
  }
}

// The work that a part has done on a crane since that crane's last reading.
spec fn worked_unread(part: Part, since: Minute, crane: Name, gauge: Meter, truth: [Work]) -> Int {
  worked_on(part, since, crane, truth)
    - worked_before(part, since, crane, truth, gauge.readings[gauge.readings.size - 1].at)
}

// A part is charged for all of its work, but for what each crane's readings don't cover yet.
proof fn covers_all_but(
  state: Yard,
  part: Part,
  since: Minute,
  truth: [Work],
  uncovered: fn(Name) -> Int,
) {
  require could_be_true(state, truth), yard.is_metered(state.meters, part)
  require every crane, gauge in state.meters {
    worked_unread(part, since, crane, gauge, truth) <= uncovered(crane)
  }

  claim hours_owed(state.meters, part, since)
      + state.meters.entry_list().sum(entry => uncovered(entry.key))
    >= hours_worked(part, since, truth)

  entries = state.meters.entry_list()

  sum_by_rows_or_columns(
    truth,
    entries,
    (work, entry) => share_on(part, since, entry.key, work),
    work => share(part, since, work),
    entry => worked_on(part, since, entry.key, truth),
  )

  prove every entry in entries {
    worked_on(part, since, entry.key, truth)
      <= owed_on(part, entry.key, entry.value, since) + uncovered(entry.key)
  } by {
    last = entry.value.readings.size - 1
    covers_up_to(part, since, entry.key, entry.value, truth, last)
  }
}

spec fn share_on(part: Part, since: Minute, crane: Name, work: Work) -> Int {
  if work.crane == crane { share(part, since, work) } else { 0 }
}

spec fn worked_on(part: Part, since: Minute, crane: Name, truth: [Work]) -> Int {
  truth.sum(work => share_on(part, since, crane, work))
}

spec fn worked_before(part: Part, since: Minute, crane: Name, truth: [Work], until: Minute) -> Int {
  truth.sum(work => if work.at < until { share_on(part, since, crane, work) } else { 0 })
}

proof fn covers_up_to(
  part: Part,
  since: Minute,
  crane: Name,
  gauge: Meter,
  truth: [Work],
  last: Int,
) {
  require is_counted(crane, gauge, truth), 0 <= last < gauge.readings.size
  require every stint in part.stints {
    stint.crane != crane or gauge.readings[0].at <= stint.span.start
  }

  claim worked_before(part, since, crane, truth, gauge.readings[last].at)
    <= owed_up_to(part, crane, gauge.readings, since, last)

  if last > 0 {
    covers_up_to(part, since, crane, gauge, truth, last - 1)
    one_interval(part, since, crane, truth, gauge.readings[last - 1].at, gauge.readings[last].at)
  }
}

// In any interval, a part works no more than its crane does, and not at all if it's away.
proof fn one_interval(
  part: Part,
  since: Minute,
  crane: Name,
  truth: [Work],
  from: Minute,
  until: Minute,
) {
  require from <= until

  spec gain =
    worked_before(part, since, crane, truth, until) - worked_before(part, since, crane, truth, from)
  claim gain <= ran(truth, crane, from, until)
  claim gain == 0 or was_on(part, crane, max(since, from), until)
}
