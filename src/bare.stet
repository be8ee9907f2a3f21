// Hours that a crane worked with no part on it, which is the sign of a missing file of fittings.
import ./meter { Meter, Reading, Span }
import ./units { Name }
import ./yard { Yard }

// The time between two consecutive readings of a crane.
pub data Interval { crane: Name, from: Reading, to: Reading }

// Returns the bare intervals that the yard didn't have before, with each crane's in order of time.
pub fn new_intervals(before: Yard?, after: Yard) -> List<Interval> {
  earlier = before else return intervals(after)
  known = Set.of(intervals(earlier))
  intervals(after).filter(each => not known.has(each))
}

fn intervals(state: Yard) -> List<Interval> {
  stays = stays_by_crane(state)
  var found = List<Interval>()
  for crane, gauge in state.meters {
    spans: [Span] = stays.get(crane) else []
    found.append(intervals_on(crane, gauge, spans.sorted_by(span => span.start)))
  }

  found
}

fn stays_by_crane(state: Yard) -> Map<Name, List<Span>> {
  var stays = Map<Name, List<Span>>()
  for _, worker in state.parts {
    for stint in worker.stints { stays.get_or_insert(stint.crane, []).push(stint.span) }
  }

  stays
}

// The spans are those of all the crane's parts, in order of their starts.
fn intervals_on(crane: Name, gauge: Meter, spans: [Span]) -> List<Interval> {
  var found = List<Interval>(), next = 0
  for i in 1..gauge.readings.size {
    (from, to) = (gauge.readings[i - 1], gauge.readings[i])

    // If the first span that isn't over starts too late for this interval, so do the rest.
    while next < spans.size and not spans[next].ends_after(from.at) { next += 1 }
    has_part = next < spans.size and spans[next].start < to.at
    if to.hours > from.hours and not has_part { found.push(Interval { crane, from, to }) }
  }

  found
}
