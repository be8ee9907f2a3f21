// Hours that a crane worked with no part on it, which is the sign of a missing file of fittings.
import ./meter { Meter, Reading, Span, overlaps }
import ./name { Name }
import ./part { Stint }
import ./units { Hours, Minute }
import ./yard { Yard }

// The time between two consecutive readings of a crane.
pub data Interval { crane: Name, from: Reading, to: Reading }

// A crane's hours in some intervals, from the first one's start to the last one's end.
pub data Total { crane: Name, hours: Hours, start: Minute, end: Minute }

spec fn is_bare(state: Yard, each: Interval) -> Bool {
  state.meters.get(each.crane) is some(gauge)
    and has_rise(gauge, each)
    and not has_part(state, each)
}

// Says whether these are consecutive readings of this meter, between which it rose.
spec fn has_rise(gauge: Meter, each: Interval) -> Bool {
  each.from.hours < each.to.hours and any i in 1..gauge.readings.size {
    gauge.readings[i - 1] == each.from and gauge.readings[i] == each.to
  }
}

spec fn has_part(state: Yard, each: Interval) -> Bool {
  any _, part in state.parts {
    any stint in part.stints {
      stint.crane == each.crane and overlaps(stint.span, each.from, each.to)
    }
  }
}

// Returns the bare intervals that the yard didn't have before, with each crane's in order of time.
pub fn new_intervals(before: Yard?, after: Yard) -> List<Interval> {
  claim every each: Interval {
    result.has(each) == (is_bare(after, each) and not (before is some(was) and is_bare(was, each)))
  }

  earlier = before else return intervals(after)
  known = Set.of(intervals(earlier))
  intervals(after).filter(each => not known.has(each))
}

// Adds up each crane's intervals, which are in order of time. The totals are in order of name.
pub fn totals(found: [Interval]) -> List<Total> {
  by_crane = found.group_by(each => each.crane)
  by_crane.keys().sorted().map(crane => {
    own = by_crane.get(crane) else panic("that's one of its keys")
    hours = own.sum(each => each.to.hours - each.from.hours)
    Total { crane, hours, start: own[0].from.at, end: own[own.size - 1].to.at }
  })
}

fn intervals(state: Yard) -> List<Interval> {
  claim every each: Interval { result.has(each) == is_bare(state, each) }

  stays = stays_by_crane(state)
  var found = List<Interval>()
  for crane, gauge in state.meters {
    invariant every each: Interval {
      found.has(each) == (is_bare(state, each) and not _rest.has(each.crane))
    }

    spans: [Span] = stays.get(crane) else []
    on_crane = intervals_on(crane, gauge, spans.sorted_by(span => span.start))
    prove every each: Interval {
      each.crane != crane
        or has_part(state, each) == any span in spans { overlaps(span, each.from, each.to) }
    }

    prove every each: Interval {
      on_crane.has(each) == (each.crane == crane and is_bare(state, each))
    }

    found.append(on_crane)
  }

  found
}

fn stays_by_crane(state: Yard) -> Map<Name, List<Span>> {
  claim every crane: Name {
    every span: Span {
      (result.get(crane) is some(spans) and spans.has(span))
        == any _, part in state.parts { part.stints.has(Stint { crane, span }) }
    }
  }

  stints = state.parts.values().flat_map(part => part.stints)
  prove every stint: Stint {
    stints.has(stint) == any _, part in state.parts { part.stints.has(stint) }
  }

  var stays = Map<Name, List<Span>>()
  for done, stint in stints {
    invariant every crane: Name {
      every span: Span {
        (stays.get(crane) is some(spans) and spans.has(span))
          == stints[..done].has(Stint { crane, span })
      }
    }

    stays.get_or_insert(stint.crane, []).push(stint.span)
  }

  stays
}

// The spans are those of all the crane's parts, in order of their starts.
fn intervals_on(crane: Name, gauge: Meter, spans: [Span]) -> List<Interval> {
  proved require meter.are_sorted_by_start(spans)
  claim every each: Interval {
    result.has(each)
      == (each.crane == crane
        and has_rise(gauge, each)
        and not any span in spans { overlaps(span, each.from, each.to) })
  }

  var found = List<Interval>(), next = 0
  for i in 1..gauge.readings.size {
    invariant every k in 0..next { not spans[k].ends_after(gauge.readings[i - 1].at) }
    invariant every each: Interval {
      found.has(each)
        == (each.crane == crane
          and each.from.hours < each.to.hours
          and (any j in 1..i {
            gauge.readings[j - 1] == each.from and gauge.readings[j] == each.to
          })
          and not any span in spans { overlaps(span, each.from, each.to) })
    }

    (from, to) = (gauge.readings[i - 1], gauge.readings[i])

    // If the first span that isn't over starts too late for this interval, so do the rest.
    while next < spans.size and not spans[next].ends_after(from.at) { next += 1 }
    is_covered = next < spans.size and spans[next].start < to.at
    if to.hours > from.hours and not is_covered { found.push(Interval { crane, from, to }) }
  }

  found
}
