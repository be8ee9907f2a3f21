// A part's history. Its clocks aren't stored, but are worked out from this, so a move has no
// counter to reset.
import ./meter { Span }
import ./units { GivenCount, GivenHours, Minute, Name }

// One assembly of the part into a crane, and its stay there.
pub data Stint { crane: Name, span: Span }

// Use that no crane's records show, such as from before the yard bought the part.
pub data OutsideUse { at: Minute, hours: GivenHours, assemblies: GivenCount }

pub type Part {
  pub readonly name: Name,
  pub readonly kind: Name,
  pub readonly new_at: Minute,
  pub readonly stints: List<Stint> = [],
  pub readonly outside_use: List<OutsideUse> = [],
  pub readonly serviced_at: Map<Name, Minute> = Map(),
  pub readonly retired_at: Minute? = none,
}

// Why a part can't be moved or retired.
pub type Conflict = still_fitted(Stint) | not_fitted | out_of_order

pub fn Part.new(name: Name, kind: Name, at: Minute) -> Part { Part { name, kind, new_at: at } }

// Returns the stint that hasn't ended, if the part is on a crane.
pub fn Part.current_stint(self) -> Stint? {
  stint = try @stints.last()
  if stint.span.end is none { stint } else { none }
}

pub fn Part.fit(edit self, crane: Name, at: Minute) {
  if @stints.last() is some(previous) {
    end = previous.span.end else fail Conflict.still_fitted(previous)
    if at < end { fail Conflict.out_of_order }
  }

  @stints.push(Stint { crane, span: Span { start: at, end: none } })
}

pub fn Part.remove(edit self, crane: Name, at: Minute) {
  stint = @current_stint() else fail Conflict.not_fitted
  if stint.crane != crane { fail Conflict.still_fitted(stint) }
  if at <= stint.span.start { fail Conflict.out_of_order }
  @stints[@stints.size - 1].span.end = at
}

// Restarts the clocks of these services, and of no others.
pub fn Part.service(edit self, services: [Name], at: Minute) {
  for service in services { @serviced_at[service] = at }
}

pub fn Part.add_outside_use(edit self, use: OutsideUse) { @outside_use.push(use) }

pub fn Part.retire(edit self, at: Minute) {
  if @current_stint() is some(stint) { fail Conflict.still_fitted(stint) }
  @retired_at = at
}

// Returns when the clock for a service started: when that was last done, or else when the part was
// new.
pub fn Part.clock_start(self, service: Name) -> Minute { @serviced_at.get(service) else @new_at }

pub fn Part.assemblies_since(self, since: Minute) -> Int {
  @stints.count(stint => stint.span.start >= since)
    + @outside_use.sum(use => if use.at >= since { use.assemblies } else { 0 })
}

// Returns what's left of the part's stints on one crane when the time before `since` is cut off.
pub fn Part.spans_on(self, crane: Name, since: Minute) -> List<Span> {
  @stints
    .filter(stint => stint.crane == crane and stint.span.ends_after(since))
    .map(stint => Span { start: max(stint.span.start, since), end: stint.span.end })
}
