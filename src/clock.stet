// One service's clock on one part, and when it runs out.
import time
import ./charges
import ./name { Name }
import ./part { Part }
import ./service_rules { Limits, Place, Rule }
import ./units { GivenCount, GivenHours, Hours }
import ./yard { Yard }

// The use that a part has had since a service. Its hours on `unread_cranes` aren't all known yet.
pub data ServiceClock {
  service: Name,
  limits: Limits,
  place: Place = :workshop,
  started: time.Date,
  hours: Hours,
  assemblies: Int,
  unread_cranes: Set<Name> = Set(),
}

// Returns a clock for each of the rules for this kind of part.
pub fn clocks_of(state: Yard, part: Part) -> List<ServiceClock> {
  claim result.size == state.rules.for_kind(part.kind).size
  claim every i, rule in state.rules.for_kind(part.kind) { is_right(result[i], state, part, rule) }

  state.rules.for_kind(part.kind).map(rule => {
    since = part.clock_start(rule.service)
    ServiceClock {
      service: rule.service,
      limits: rule.limits,
      place: rule.place,
      started: units.date_of(since),
      hours: state.hours_since(part, since),
      assemblies: part.assemblies_since(since),
      unread_cranes: state.unread_cranes(part, since),
    }
  })
}

// Says whether a clock has its rule's limits and place, and all of the part's use since that
// service.
pub spec fn is_right(running: ServiceClock, state: Yard, part: Part, rule: Rule) -> Bool {
  since = part.serviced_at.get(rule.service) else part.new_at
  running.service == rule.service
    and running.limits == rule.limits
    and running.place == rule.place
    and running.started.day_number() == since.floor_div(24 * 60)
    and running.hours.units == charges.hours_owed(state.meters, part, since)
    and running.assemblies == charges.assemblies_owed(part, since)
    and every crane: Name {
      running.unread_cranes.has(crane) == charges.is_unread(state.meters, part, crane, since)
    }
}

// Says whether each clock still has its start, its limits and its hours, and has lost no assembly.
pub spec fn carries_over(before: [ServiceClock], after: [ServiceClock]) -> Bool {
  after.size == before.size and every i, was in before {
    after[i].service == was.service
      and after[i].limits == was.limits
      and after[i].started == was.started
      and after[i].hours == was.hours
      and after[i].assemblies >= was.assemblies
  }
}

// Returns the first day on which the part is due by its age. It's none if there's no such limit, or
// if that's beyond the calendar.
pub fn ServiceClock.due_date(self) -> time.Date? { @started.plus_months(try @limits.months) }

pub type Limit = hours | months | assemblies

// Use that's still to come, by the end of `last_day`.
pub data Outlook { last_day: time.Date, hours: GivenHours = 0, assemblies: GivenCount = 0 }

// Returns the limits that this use would reach. Any one of them makes the part due.
pub fn ServiceClock.limits_reached(self, outlook: Outlook) -> List<Limit> {
  claim every limit: Limit { result.has(limit) == @reaches(limit, outlook) }

  var reached = List<Limit>()
  if @limits.hours is some(limit) and @hours >= limit - outlook.hours { reached.push(:hours) }
  if @due_date() is some(date) and outlook.last_day >= date { reached.push(:months) }
  if @limits.assemblies is some(limit) and @assemblies >= limit - outlook.assemblies {
    reached.push(:assemblies)
  }

  reached
}

pub spec fn ServiceClock.reaches(self, limit: Limit, outlook: Outlook) -> Bool {
  match limit {
    :hours => @limits.hours is some(hours) and @hours.units + outlook.hours.units >= hours.units
    :months => @limits.months is some(months)
      and @started.plus_months(months) is some(date)
      and outlook.last_day >= date
    :assemblies =>
      @limits.assemblies is some(assemblies) and @assemblies + outlook.assemblies >= assemblies
  }
}

pub fn ServiceClock.is_due(self, today: time.Date) -> Bool {
  claim result
    == ((@limits.hours is some(hours) and @hours >= hours)
      or (@limits.assemblies is some(assemblies) and @assemblies >= assemblies)
      or (@limits.months is some(months)
        and @started.plus_months(months) is some(date)
        and today >= date))

  not @limits_reached(Outlook { last_day: today }).is_empty()
}

// More use or more time never takes a part off the list.
pub proof fn stays_due(
  before: ServiceClock,
  after: ServiceClock,
  today: time.Date,
  later: time.Date,
) {
  require after.limits == before.limits and after.started == before.started
  require after.hours >= before.hours and after.assemblies >= before.assemblies and later >= today
  claim if before.is_due(today) { after.is_due(later) }
}
