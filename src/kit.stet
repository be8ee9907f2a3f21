// Whether a proposed kit of parts will last a rental. All that matters of the rental here is its
// outlook: the last day, the hours and the assemblies.
import ./clock { Limit, Outlook, ServiceClock, clocks_of }
import ./name { Name }
import ./part { Part }
import ./yard { Yard }

pub type Verdict = lasts | runs_out(List<Limit>) | needs_reading

// A rental may use up the hours or assemblies that are left, but it may not go past them, start
// with none left, or run into the day that the part is due.
pub fn verdict(running: ServiceClock, outlook: Outlook) -> Verdict {
  claim (result is :lasts) == has_room(running, outlook)

  var broken = List<Limit>()
  if running.limits.hours is some(limit)
      and (running.hours >= limit or running.hours > limit - outlook.hours) {
    broken.push(:hours)
  }

  if running.due_date() is some(date) and outlook.last_day >= date { broken.push(:months) }
  if running.limits.assemblies is some(limit)
      and (running.assemblies >= limit or running.assemblies > limit - outlook.assemblies) {
    broken.push(:assemblies)
  }

  if not broken.is_empty() { return :runs_out(broken) }
  if running.limits.hours is not none and not running.unread_cranes.is_empty() {
    return :needs_reading
  }

  :lasts
}

spec fn has_room(running: ServiceClock, outlook: Outlook) -> Bool {
  not running.is_due(outlook.last_day)
    and (running.limits.hours is not some(hours)
      or (running.hours.units + outlook.hours.units <= hours.units
        and running.unread_cranes.is_empty()))
    and (running.limits.assemblies is not some(assemblies)
      or running.assemblies + outlook.assemblies <= assemblies)
}

// A part that passes is within its limits on each day of the rental, however much of the expected
// use has been made by then.
pub proof fn never_overruns(running: ServiceClock, outlook: Outlook, so_far: Outlook) {
  require verdict(running, outlook) is :lasts
  require so_far.last_day <= outlook.last_day
  require so_far.hours <= outlook.hours and so_far.assemblies <= outlook.assemblies
  claim if running.limits.hours is some(limit) {
    running.hours.units + so_far.hours.units <= limit.units
  }

  claim if running.limits.assemblies is some(limit) {
    running.assemblies + so_far.assemblies <= limit
  }

  claim if running.limits.months is some(limit)
      and running.started.plus_months(limit) is some(date) {
    so_far.last_day < date
  }
}

pub type Obstacle = retired | on_crane(Name)

// Returns what keeps a part out of any kit, whatever its clocks say.
pub fn obstacle(part: Part) -> Obstacle? {
  if part.retired_at is not none { return :retired }
  :on_crane((try part.current_stint()).crane)
}

pub fn passes_check(state: Yard, part: Part, outlook: Outlook) -> Bool {
  claim result
    == (part.retired_at is none
      and part.stints.all(stint => stint.span.end is not none)
      and every running in clocks_of(state, part) { has_room(running, outlook) })

  obstacle(part) is none
    and clocks_of(state, part).all(running => verdict(running, outlook) is :lasts)
}

// Returns the parts that hold the kit back, so it passes if there are none.
pub fn failing_parts(state: Yard, names: [Name], outlook: Outlook) -> List<Name> {
  claim succeeds == every name in names { state.parts.has(name) }
  claim if succeeds {
    every name: Name {
      result.has(name)
        == (names.has(name)
          and state.parts.get(name) is some(part)
          and not passes_check(state, part, outlook))
    }
  }

  claim if succeeds {
    result.is_empty() == every name in names {
      state.parts.get(name) is some(part) and passes_check(state, part, outlook)
    }
  }

  var failing = List<Name>()
  for name in names {
    if not passes_check(state, state.part_named(name), outlook) { failing.push(name) }
  }

  failing
}
