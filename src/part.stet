// A part's history. Its clocks aren't stored, but are worked out from this, so a move has no
// counter to reset.
import ./charges
import ./meter { Span }
import ./name { Name }
import ./units { GivenCount, GivenHours, Minute }

// One assembly of the part into a crane, and its stay there.
pub data Stint { crane: Name, span: Span }

// Use that no crane's records show, such as from before the yard bought the part.
pub data OutsideUse { at: Minute, hours: GivenHours, assemblies: GivenCount }

pub type Part {
  pub readonly name: Name,
  pub readonly kind: Name,
  pub readonly new_at: Minute,
  pub readonly stints: List<Stint> = [],
  pub readonly outside_use: List<OutsideUse> = [],
  pub readonly serviced_at: Map<Name, Minute> = Map(),
  pub readonly retired_at: Minute? = none,
}
  claim every stint in @stints { stint.span.ends_after(stint.span.start) }
  // Each stint is over before a later one starts.
  claim every i in 0..@stints.size {
    every j in i + 1..@stints.size { not @stints[i].span.ends_after(@stints[j].span.start) }
  }

pub spec fn is_during(at: Int, span: Span) -> Bool {
  span.start <= at and if span.end is some(end) { at < end } else { true }
}

pub spec fn Part.is_on(self, crane: Name, at: Int) -> Bool {
  any stint in @stints { stint.crane == crane and is_during(at, stint.span) }
}

pub proof fn never_on_two_cranes(part: Part, at: Minute) {
  claim every one in part.stints {
    every other in part.stints {
      if is_during(at, one.span) and is_during(at, other.span) { one.crane == other.crane }
    }
  }
}

// Why a part can't be moved or retired.
pub type Conflict = still_fitted(Stint) | not_fitted | out_of_order

pub fn Part.new(name: Name, kind: Name, at: Minute) -> Part { Part { name, kind, new_at: at } }

// Returns the stint that hasn't ended, if the part is on a crane.
pub fn Part.current_stint(self) -> Stint? {
  stint = try @stints.last()
  if stint.span.end is none { stint } else { none }
}

pub fn Part.fit(edit self, crane: Name, at: Minute) {
  claim succeeds == every stint in old @stints { not stint.span.ends_after(at) }

  // A move adds to the history, and changes no service or earlier use.
  claim identical(self, Part { ..old self, stints: @stints })
  claim if fails {
    @stints == old @stints
  } else {
    @stints == old @stints + [Stint { crane, span: Span { start: at, end: none } }]
  }

  if @stints.last() is some(previous) {
    end = previous.span.end else fail Conflict.still_fitted(previous)
    if at < end { fail Conflict.out_of_order }
  }

  @stints.push(Stint { crane, span: Span { start: at, end: none } })
}

pub fn Part.remove(edit self, crane: Name, at: Minute) {
  claim identical(self, Part { ..old self, stints: @stints })
  claim @stints.size == old @stints.size
  claim every i, was in old @stints {
    @stints[i]
      == if succeeds and was.span.end is none {
        Stint { crane: was.crane, span: Span { start: was.span.start, end: at } }
      } else {
        was
      }
  }

  stint = @current_stint() else fail Conflict.not_fitted
  if stint.crane != crane { fail Conflict.still_fitted(stint) }
  if at <= stint.span.start { fail Conflict.out_of_order }
  @stints[@stints.size - 1].span.end = at
}

// Restarts the clocks of these services, and of no others.
pub fn Part.service(edit self, services: [Name], at: Minute) {
  claim identical(self, Part { ..old self, serviced_at: @serviced_at })
  claim every other: Name {
    @clock_start(other) == if services.has(other) { at } else { (old self).clock_start(other) }
  }

  claim every other: Name {
    @serviced_at.get(other)
      == if services.has(other) { some(at) } else { (old @serviced_at).get(other) }
  }

  for service in services { @serviced_at[service] = at }
}

pub fn Part.add_outside_use(edit self, use: OutsideUse) { @outside_use.push(use) }

pub fn Part.retire(edit self, at: Minute) {
  if @current_stint() is some(stint) { fail Conflict.still_fitted(stint) }
  @retired_at = at
}

// Returns when the clock for a service started: when that was last done, or else when the part was
// new.
pub fn Part.clock_start(self, service: Name) -> Minute { @serviced_at.get(service) else @new_at }

pub fn Part.assemblies_since(self, since: Minute) -> Int {
  claim result == charges.assemblies_owed(self, since)

  @stints.count(stint => stint.span.start >= since)
    + @outside_use.sum(use => if use.at >= since { use.assemblies } else { 0 })
}

// Returns what's left of the part's stints on one crane when the time before `since` is cut off.
pub fn Part.spans_on(self, crane: Name, since: Minute) -> List<Span> {
  claim meter.are_sorted_by_start(result)
  claim every span in result { is_during(span.start, span) }

  // The spans cover just the minutes that the part spent on this crane from then on.
  claim every at: Minute {
    result.any(span => is_during(at, span)) == (at >= since and @is_on(crane, at))
  }

  @stints
    .filter(stint => stint.crane == crane and stint.span.ends_after(since))
    .map(stint => Span { start: max(stint.span.start, since), end: stint.span.end })
}
