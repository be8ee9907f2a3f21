// What a part's clocks should show, said slowly and plainly for the claims. None of this runs.
// Hours are in hundredths here.
import ./meter { Meter, Reading, Span, owed, overlaps, was_there }
import ./name { Name }
import ./part { Part, is_during }
import ./units { Minute }
import ./yard { Yard }

// Every crane in the yard charges a part for each interval between two readings that it was there
// for any of, from `since` on. Outside use from then on is added.
pub spec fn hours_owed(meters: Map<Name, Meter>, part: Part, since: Minute) -> Int {
  meters.entry_list().sum(crane => owed_on(part, crane.key, crane.value, since))
    + outside_hours(part, since)
}

pub spec fn outside_hours(part: Part, since: Minute) -> Int {
  part.outside_use.sum(use => if use.at >= since { use.hours.units } else { 0 })
}

pub spec fn owed_on(part: Part, crane: Name, gauge: Meter, since: Minute) -> Int {
  owed_up_to(part, crane, gauge.readings, since, gauge.readings.size - 1)
}

pub spec fn owed_up_to(
  part: Part,
  crane: Name,
  readings: [Reading],
  since: Minute,
  last: Int,
) -> Int {
  if last <= 0 or last >= readings.size { return 0 }
  earlier = owed_up_to(part, crane, readings, since, last - 1)
  if not was_on(part, crane, max(since, readings[last - 1].at), readings[last].at) {
    return earlier
  }

  earlier + readings[last].hours.units - readings[last - 1].hours.units
}

pub spec fn was_on(part: Part, crane: Name, from: Int, until: Int) -> Bool {
  any at in from..until { part.is_on(crane, at) }
}

// Each fitting from `since` on is an assembly, whichever crane it was on and however long it
// lasted.
pub spec fn assemblies_owed(part: Part, since: Minute) -> Int {
  part.stints.filter(stint => stint.span.start >= since).size
    + part.outside_use.filter(use => use.at >= since).sum(use => use.assemblies)
}

// Says whether the part has been on this crane, from `since` on, after the crane's last reading.
pub spec fn is_unread(meters: Map<Name, Meter>, part: Part, crane: Name, since: Minute) -> Bool {
  meters.get(crane) is some(gauge) and any at: Minute {
    at >= since and at >= gauge.readings[gauge.readings.size - 1].at and part.is_on(crane, at)
  }
}

// Says whether these spans cover just the part's time on this crane, from `since` on.
pub spec fn are_stays(spans: [Span], part: Part, crane: Name, since: Minute) -> Bool {
  (every span in spans { is_during(span.start, span) }) and every at: Minute {
    spans.any(span => is_during(at, span)) == (at >= since and part.is_on(crane, at))
  }
}

pub proof fn spans_are_owed(part: Part, crane: Name, gauge: Meter, since: Minute, spans: [Span]) {
  require are_stays(spans, part, crane, since)
  claim owed(gauge.readings, spans, gauge.readings.size - 1) == owed_on(part, crane, gauge, since)

  spans_are_owed_up_to(part, crane, gauge, since, spans, gauge.readings.size - 1)
}

proof fn spans_are_owed_up_to(
  part: Part,
  crane: Name,
  gauge: Meter,
  since: Minute,
  spans: [Span],
  last: Int,
) {
  require are_stays(spans, part, crane, since), 0 <= last < gauge.readings.size
  claim owed(gauge.readings, spans, last) == owed_up_to(part, crane, gauge.readings, since, last)

  if last > 0 {
    spans_are_owed_up_to(part, crane, gauge, since, spans, last - 1)
    earlier = gauge.readings[last - 1]
    later = gauge.readings[last]
    prove every span in spans {
      if overlaps(span, earlier, later) { was_on(part, crane, max(since, earlier.at), later.at) }
    }
  }
}

// The cranes that a part has never been on charge it nothing, so a sum may leave them out.
pub proof fn other_cranes_owe_nothing(
  meters: Map<Name, Meter>,
  part: Part,
  since: Minute,
  cranes: [Name],
  charge: fn(Name) -> Int,
) {
  require cranes.all_distinct(crane => crane)
  require every stint in part.stints { cranes.has(stint.crane) }
  require every crane in cranes {
    meters.get(crane) is some(gauge) and charge(crane) == owed_on(part, crane, gauge, since)
  }

  claim cranes.sum(charge) + outside_hours(part, since) == hours_owed(meters, part, since)

  entries = meters.entry_list()

  sum_by_rows_or_columns(
    cranes,
    entries,
    (crane, entry) => if entry.key == crane {
      owed_on(part, entry.key, entry.value, since)
    } else {
      0
    },
    charge,
    entry => owed_on(part, entry.key, entry.value, since),
  )
}

// Says whether a part has only been moved, and not before this time.
pub spec fn has_same_past(was: Part, now: Part, at: Minute) -> Bool {
  now.kind == was.kind
    and now.new_at == was.new_at
    and identical(now.serviced_at, was.serviced_at)
    and now.outside_use == was.outside_use
    and now.stints.size >= was.stints.size
    and every i, stint in now.stints {
      if i < was.stints.size {
        stint == was.stints[i]
          or (was.stints[i].span.end is none
            and stint.crane == was.stints[i].crane
            and stint.span == Span { start: was.stints[i].span.start, end: at })
      } else {
        stint.span.start >= at
      }
    }
}

pub spec fn owes_the_same(meters: Map<Name, Meter>, was: Part, now: Part) -> Bool {
  every since: Minute {
    hours_owed(meters, now, since) == hours_owed(meters, was, since)
      and assemblies_owed(now, since) >= assemblies_owed(was, since)
  }
}

pub proof fn same_past_owes_the_same(state: Yard, was: Part, now: Part, at: Minute) {
  require state.is_read_no_later_than(at), has_same_past(was, now, at)
  claim owes_the_same(state.meters, was, now)

  prove every since: Minute {
    hours_owed(state.meters, now, since) == hours_owed(state.meters, was, since)
      and assemblies_owed(now, since) >= assemblies_owed(was, since)
  } by {
    same_past_since(state, was, now, at, since)
  }
}

proof fn same_past_since(state: Yard, was: Part, now: Part, at: Minute, since: Minute) {
  require state.is_read_no_later_than(at), has_same_past(was, now, at)
  claim hours_owed(state.meters, now, since) == hours_owed(state.meters, was, since)
  claim assemblies_owed(now, since) >= assemblies_owed(was, since)

  prove every entry in state.meters.entry_list() {
    owed_on(now, entry.key, entry.value, since) == owed_on(was, entry.key, entry.value, since)
  }

  prove was.stints.count(stint => stint.span.start >= since)
    == now.stints[..was.stints.size].count(stint => stint.span.start >= since)
}
