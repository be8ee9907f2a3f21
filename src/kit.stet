// Whether a proposed kit of parts will last a rental.
import ./clock { Limit, Outlook, ServiceClock, clocks_of }
import ./part { Part }
import ./units { Name }
import ./yard { Yard }

pub type Verdict = lasts | runs_out(List<Limit>) | needs_reading

// A rental may use up the hours or assemblies that are left, but it may not go past them, start
// with none left, or run into the day that the part is due.
pub fn verdict(running: ServiceClock, rental: Outlook) -> Verdict {
  var broken = List<Limit>()
  if running.limits.hours is some(limit)
      and (running.hours >= limit or running.hours > limit - rental.hours) {
    broken.push(:hours)
  }

  if running.due_date() is some(date) and rental.last_day >= date { broken.push(:months) }
  if running.limits.assemblies is some(limit)
      and (running.assemblies >= limit or running.assemblies > limit - rental.assemblies) {
    broken.push(:assemblies)
  }

  if not broken.is_empty() { return :runs_out(broken) }
  if running.limits.hours is not none and not running.unread_cranes.is_empty() {
    return :needs_reading
  }

  :lasts
}

pub type Obstacle = retired | on_crane(Name)

// Returns what keeps a part out of any kit, whatever its clocks say.
pub fn obstacle(candidate: Part) -> Obstacle? {
  if candidate.retired_at is not none { return :retired }
  :on_crane((try candidate.current_stint()).crane)
}

pub fn part_passes(state: Yard, candidate: Part, rental: Outlook) -> Bool {
  obstacle(candidate) is none
    and clocks_of(state, candidate).all(running => verdict(running, rental) is :lasts)
}

// Returns the parts that hold the kit back, so it passes if there are none.
pub fn failing_parts(state: Yard, names: [Name], rental: Outlook) -> List<Name> {
  var failing = List<Name>()
  for name in names {
    if not part_passes(state, state.part_named(name), rental) { failing.push(name) }
  }

  failing
}
