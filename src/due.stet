// The list of work that's due, may be due or is coming due.
import time
import ./clock { Limit, Outlook, ServiceClock, clocks_of }
import ./name { Name }
import ./units { DailyHours }
import ./yard { Yard }

// These are in the order of the list.
pub table Urgency | label: Str {
  due             | "due"
  may_be_due      | "may be due"
  soon            | "soon"
}

// An entry in the list, for a service that needs attention. `reached` has the limits that make it
// so.
pub data Reminder { part: Name, clock: ServiceClock, urgency: Urgency, reached: List<Limit> }

// Returns the services that are due today, then those that would be if each crane had worked
// `daily` hours a day since its last reading, and then those that the outlook would make due.
pub fn reminders(
  state: Yard,
  today: time.Date,
  outlook: Outlook,
  daily: DailyHours,
) -> List<Reminder> {
  // No work is left out.
  claim succeeds and every name, part in state.parts {
    if part.retired_at is none {
      clocks_of(state, part) returns _
        and lists_all(result, name, clocks_of(state, part), state, today, outlook, daily)
    }
  }

  // None is made up, or given the wrong urgency.
  claim succeeds and every reminder in result {
    is_warranted(reminder, state, today, outlook, daily)
      and state.parts.get(reminder.part) is some(part)
      and part.retired_at is none
      and any running in clocks_of(state, part) { identical(running, reminder.clock) }
  }

  claim succeeds and every i in 0..result.size {
    every j in i + 1..result.size {
      result[i].urgency == result[j].urgency
        or result[i].urgency is :due
        or result[j].urgency is :soon
    }
  }

  names = state.names_in_use()
  var found = List<Reminder>()
  for done, name in names {
    invariant every earlier in names[..done] {
      state.parts.get(earlier) is some(part)
        and clocks_of(state, part) returns _
        and lists_all(found, earlier, clocks_of(state, part), state, today, outlook, daily)
    }

    invariant every reminder in found {
      is_warranted(reminder, state, today, outlook, daily)
        and state.parts.get(reminder.part) is some(part)
        and part.retired_at is none
        and any running in clocks_of(state, part) { identical(running, reminder.clock) }
    }

    clocks = clocks_of(state, state.part_named(name))
    found.append(reminders_for(name, clocks, state, today, outlook, daily))
  }

  // The loop has listed everything, and the sort only moves the reminders about.
  prove every name, part in state.parts {
    if part.retired_at is none {
      names.has(name)
        and clocks_of(state, part) returns _
        and lists_all(found, name, clocks_of(state, part), state, today, outlook, daily)
    }
  }

  found.sort_by(reminder => Int(reminder.urgency))
  found
}

// Returns the cranes whose readings a part in use is waiting for. An old reading can keep a part
// off the list, so this covers the parts that aren't on it too.
pub fn cranes_to_read(state: Yard) -> Set<Name> {
  var unread = Set<Name>()
  for _, part in state.parts {
    if part.retired_at is none { unread.add_all(state.unread_cranes(part, part.new_at)) }
  }

  unread
}

fn reminders_for(
  name: Name,
  clocks: [ServiceClock],
  state: Yard,
  today: time.Date,
  outlook: Outlook,
  daily: DailyHours,
) -> List<Reminder> {
  claim lists_all(result, name, clocks, state, today, outlook, daily)
  claim every reminder in result {
    reminder.part == name
      and is_warranted(reminder, state, today, outlook, daily)
      and any running in clocks { identical(running, reminder.clock) }
  }

  clocks.filter_map(running => reminder_for(name, running, state, today, outlook, daily))
}

fn reminder_for(
  name: Name,
  running: ServiceClock,
  state: Yard,
  today: time.Date,
  outlook: Outlook,
  daily: DailyHours,
) -> Reminder? {
  claim if running.is_due(today) { result is some(reminder) and reminder.urgency is :due }
  claim (result is not none) == needs_work(running, state, today, outlook, daily)
  claim if result is some(reminder) {
    reminder.part == name
      and identical(reminder.clock, running)
      and is_warranted(reminder, state, today, outlook, daily)
  }

  if running.is_due(today) {
    reached = running.limits_reached(Outlook { last_day: today })
    return Reminder { part: name, clock: running, urgency: :due, reached }
  }

  if running.limits.hours is some(limit)
      and running.hours + daily * unread_days(running, state, today) >= limit {
    return Reminder { part: name, clock: running, urgency: :may_be_due, reached: [:hours] }
  }

  reached = running.limits_reached(outlook)
  if reached.is_empty() { return none }
  Reminder { part: name, clock: running, urgency: :soon, reached }
}

// Counts the days from the last reading to today, both included, for each crane that a clock waits
// for.
fn unread_days(running: ServiceClock, state: Yard, today: time.Date) -> Int {
  claim result == running.unread_cranes.keys().sum(crane => days_unread(state, crane, today))

  var days = 0
  for crane in running.unread_cranes.keys() {
    last_read = units.date_of(state.meter_of(crane).latest().at)
    days += units.days_through(last_read, today)
  }

  days
}

// Says whether the work that no reading covers could have taken a clock to its hour limit.
pub spec fn may_have_run_out(
  running: ServiceClock,
  state: Yard,
  today: time.Date,
  daily: DailyHours,
) -> Bool {
  running.limits.hours is some(limit)
    and not running.unread_cranes.is_empty()
    and running.hours.units
        + daily.units * running.unread_cranes.keys().sum(crane => days_unread(state, crane, today))
      >= limit.units
}

pub spec fn days_unread(state: Yard, crane: Name, today: time.Date) -> Int {
  gauge = state.meters.get(crane) else return 0
  today.day_number() + 1 - gauge.readings[gauge.readings.size - 1].at.floor_div(24 * 60)
}

spec fn needs_work(
  running: ServiceClock,
  state: Yard,
  today: time.Date,
  outlook: Outlook,
  daily: DailyHours,
) -> Bool {
  running.is_due(today)
    or may_have_run_out(running, state, today, daily)
    or running.reaches(:hours, outlook)
    or running.reaches(:months, outlook)
    or running.reaches(:assemblies, outlook)
}

spec fn lists_all(
  listed: [Reminder],
  name: Name,
  clocks: [ServiceClock],
  state: Yard,
  today: time.Date,
  outlook: Outlook,
  daily: DailyHours,
) -> Bool {
  every running in clocks {
    if needs_work(running, state, today, outlook, daily) {
      any reminder in listed { reminder.part == name and identical(reminder.clock, running) }
    }
  }
}

spec fn is_warranted(
  reminder: Reminder,
  state: Yard,
  today: time.Date,
  outlook: Outlook,
  daily: DailyHours,
) -> Bool {
  needs_work(reminder.clock, state, today, outlook, daily)
    and (reminder.urgency is :due) == reminder.clock.is_due(today)
    and (reminder.urgency is :due
      or (reminder.urgency is :may_be_due) == may_have_run_out(reminder.clock, state, today, daily))
    and every limit: Limit {
      reminder.reached.has(limit) == match reminder.urgency {
        :due => reminder.clock.reaches(limit, Outlook { last_day: today })
        :may_be_due => limit is :hours
        :soon => reminder.clock.reaches(limit, outlook)
      }
    }
}
