// Whether a proposed kit of parts will last a rental.
import ./clock { Limit, Outlook, ServiceClock, clocks_of }
import ./part { Part }
import ./units { Name }
import ./yard { Yard }

pub type Verdict = lasts | runs_out(List<Limit>) | needs_reading

// A rental may use up the hours or assemblies that are left, but it may not go past them, start
// with none left, or run into the day that the part is due.
pub fn verdict(running: ServiceClock, rental: Outlook) -> Verdict {
  claim (result is :lasts) == has_room(running, rental)

  var broken = List<Limit>()
  if running.limits.hours is some(limit)
      and (running.hours >= limit or running.hours > limit - rental.hours) {
    broken.push(:hours)
  }

  if running.due_date() is some(date) and rental.last_day >= date { broken.push(:months) }
  if running.limits.assemblies is some(limit)
      and (running.assemblies >= limit or running.assemblies > limit - rental.assemblies) {
    broken.push(:assemblies)
  }

  if not broken.is_empty() { return :runs_out(broken) }
  if running.limits.hours is not none and not running.unread_cranes.is_empty() {
    return :needs_reading
  }

  :lasts
}

spec fn has_room(running: ServiceClock, rental: Outlook) -> Bool {
  not running.is_due(rental.last_day)
    and (running.limits.hours is not some(hours)
      or (running.hours.units + rental.hours.units <= hours.units
        and running.unread_cranes.is_empty()))
    and (running.limits.assemblies is not some(assemblies)
      or running.assemblies + rental.assemblies <= assemblies)
}

// A part that passes is within its limits on each day of the rental, however much of the expected
// use has been made by then.
pub proof fn never_overruns(running: ServiceClock, rental: Outlook, so_far: Outlook) {
  require verdict(running, rental) is :lasts
  require so_far.last_day <= rental.last_day
  require so_far.hours <= rental.hours and so_far.assemblies <= rental.assemblies
  claim if running.limits.hours is some(limit) {
    running.hours.units + so_far.hours.units <= limit.units
  }

  claim if running.limits.assemblies is some(limit) {
    running.assemblies + so_far.assemblies <= limit
  }

  claim if running.limits.months is some(limit)
      and running.started.plus_months(limit) is some(date) {
    so_far.last_day < date
  }
}

pub type Obstacle = retired | on_crane(Name)

// Returns what keeps a part out of any kit, whatever its clocks say.
pub fn obstacle(candidate: Part) -> Obstacle? {
  if candidate.retired_at is not none { return :retired }
  :on_crane((try candidate.current_stint()).crane)
}

pub fn passes_check(state: Yard, candidate: Part, rental: Outlook) -> Bool {
  claim result
    == (candidate.retired_at is none
      and candidate.stints.all(stint => stint.span.end is not none)
      and every running in clocks_of(state, candidate) { has_room(running, rental) })

  obstacle(candidate) is none
    and clocks_of(state, candidate).all(running => verdict(running, rental) is :lasts)
}

// Returns the parts that hold the kit back, so it passes if there are none.
pub fn failing_parts(state: Yard, names: [Name], rental: Outlook) -> List<Name> {
  claim succeeds == every name in names { state.parts.has(name) }
  claim if succeeds {
    every name: Name {
      result.has(name)
        == (names.has(name)
          and state.parts.get(name) is some(candidate)
          and not passes_check(state, candidate, rental))
    }
  }

  claim if succeeds {
    result.is_empty() == every name in names {
      state.parts.get(name) is some(candidate) and passes_check(state, candidate, rental)
    }
  }

  var failing = List<Name>()
  for name in names {
    if not passes_check(state, state.part_named(name), rental) { failing.push(name) }
  }

  failing
}
