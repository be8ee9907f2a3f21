// The yard's cranes and parts, as its records leave them. It's rebuilt from all the records on each
// run, so one that arrives late lands where it belongs.
import time
import ./charges
import ./clock { carries_over, clocks_of }
import ./meter { Meter, Reading }
import ./name { Name, refuse_blanks_in_event, refuse_look_alikes_in_yard, unknown_part }
import ./part { Conflict, OutsideUse, Part }
import ./records { Record }
import ./replayed { has_services, restarts_rightly, shows }
import ./service_rules { Rules }
import ./sheet { Refusal, refusal }
import ./units { Hours, Minute, hours_text, minute_text }

pub type Yard {
  pub readonly rules: Rules,
  pub readonly parts: Map<Name, Part> = Map(),
  pub readonly meters: Map<Name, Meter> = Map(),
}
  // No stay on a crane begins before that crane's first reading.
  claim every _, part in @parts { is_metered(@meters, part) }
  // Each part is filed under its own name, and has at least one clock.
  claim every name, part in @parts { part.name == name and @rules.by_kind.has(part.kind) }

pub spec fn is_metered(meters: Map<Name, Meter>, part: Part) -> Bool {
  every stint in part.stints {
    meters.get(stint.crane) is some(gauge) and gauge.readings[0].at <= stint.span.start
  }
}

pub spec fn Yard.is_read_no_later_than(self, at: Minute) -> Bool {
  every _, gauge in @meters {
    every reading in gauge.readings { reading.at <= at }
  }
}

// Fails at the earliest record that can't be true, or if two parts or cranes can't be told apart.
pub fn replay(rules: Rules, history: Set<Record>, today: time.Date) -> Yard {
  claim if succeeds { identical(result.rules, rules) }

  // The yard has each reading, part, move, outside use and retirement in the records, and no other.
  claim if succeeds {
    every record: Record {
      record.event is :service(_, _) or shows(result, record) == history.has(record)
    }
  }

  claim if succeeds {
    every _, part in result.parts { part.outside_use.all_distinct(use => use) }
  }

  // A clock is restarted by its own service or one that includes it, and by nothing else.
  claim if succeeds { has_services(result, history.keys()) }

  claim if succeeds {
    every record in history { units.date_of(record.at) <= today }
  }

  claim if succeeds { replayed.starts_no_clock_after(result, today) }

  ordered = records.in_order_of_effect(history)
  var yard = Yard { rules }
  for done, record in ordered {
    invariant done == ordered.size or yard.is_read_no_later_than(ordered[done].at)
    invariant identical(yard.rules, rules) and has_services(yard, ordered[..done])
    invariant every each: Record {
      each.event is :service(_, _) or shows(yard, each) == ordered[..done].has(each)
    }

    invariant every _, part in yard.parts { part.outside_use.all_distinct(use => use) }

    invariant every earlier in ordered[..done] { units.date_of(earlier.at) <= today }

    // A service that's dated ahead would clear a part before anyone had looked at it.
    if units.date_of(record.at) > today { fail refusal("{record}: that's after today, {today}") }

    spec before = yard
    yard.apply(record) catch e {
      reason = match e {
        Refusal(refused) => refused.message
        Conflict(conflict) => explain(conflict)
      }

      fail refusal("{record}: {reason}")
    }

    proof replayed.one_more_record(before, ordered[..done], record, yard)
  }

  proof replayed.clocks_start_at_records(yard, ordered, today)
  refuse_look_alikes_in_yard(yard.parts.keys(), yard.meters.keys())
  yard
}

fn explain(conflict: Conflict) -> Text {
  match conflict {
    :still_fitted(stint) => "the part is on {stint.crane}, since {minute_text(stint.span.start)}"
    :not_fitted => "the part isn't on a crane then"
    :out_of_order => "the part's previous move isn't before that"
  }
}

fn Yard.apply(edit self, record: Record) {
  proved require @is_read_no_later_than(record.at)
  claim @is_read_no_later_than(record.at)
  claim identical(@rules, old @rules)
  claim if succeeds { restarts_rightly(old self, record, self) }
  claim if succeeds {
    every each: Record {
      each.event is :service(_, _) or shows(self, each) == (each == record or shows(old self, each))
    }
  }

  claim if succeeds and not shows(old self, record) {
    every name, now in @parts {
      now.outside_use.all_distinct(use => use)
        or ((old @parts).get(name) is some(was) and not was.outside_use.all_distinct(use => use))
    }
  }

  // Moving a part resets no clock, on that part or on any other.
  claim if succeeds and record.event is :fit(_, _) | :remove(_, _) {
    every name, was in old @parts {
      @parts.get(name) is some(now) and charges.has_same_past(was, now, record.at)
    }
  }

  claim if succeeds and record.event is :fit(_, _) | :remove(_, _) {
    every name, was in old @parts {
      if @parts.get(name) is some(now)
          and clocks_of(old self, was) returns before
          and clocks_of(self, now) returns after {
        carries_over(before, after)
      }
    }
  } by {
    prove every name, was in old @parts {
      @parts.get(name) is some(now) and charges.owes_the_same(@meters, was, now)
    } by {
      if @parts.get(name) is some(now) {
        charges.same_past_owes_the_same(self, was, now, record.at)
      }
    }
  }

  refuse_blanks_in_event(record.event)
  at = record.at
  match record.event {
    :reading(crane, hours) => @add_reading(crane, Reading { at, hours })
    :new(name, kind) => @add_part(Part(name, kind, at))
    :remove(name, crane) => in_use(edit @parts, name).remove(crane, at)
    :service(name, service) => {
      edit serviced = in_use(edit @parts, name)
      done = @rules.done_with(serviced.kind, service)
        else fail refusal("the rules have no such service for {serviced.kind}")
      proof service_rules.restarts_just(@rules.for_kind(serviced.kind), service, done)
      serviced.service(done, at)
    }
    :used(name, hours, assemblies) =>
      in_use(edit @parts, name).add_outside_use(OutsideUse { at, hours, assemblies })
    :fit(name, crane) => {
      edit fitted = in_use(edit @parts, name)

      // Without a reading to start from, nothing says how long the first interval was.
      if not @meters.has(crane) {
        fail refusal("{crane} needs a reading at or before that time")
      }

      fitted.fit(crane, at)
    }
    :retire(name) => in_use(edit @parts, name).retire(at)
  }
}

fn in_use(edit parts: Map<Name, Part>, name: Name) -> edit Part fails Refusal {
  edit found = parts.get(name) else fail refusal("{name} has no \"new\" record by then")
  if found.retired_at is some(at) { fail refusal("{name} was retired at {minute_text(at)}") }
  found
}

fn Yard.add_part(edit self, take added: Part) {
  proved require added.stints.is_empty()

  if @parts.get(added.name) is some(known) {
    fail refusal("{known.name} was already new at {minute_text(known.new_at)}")
  }

  if not @rules.has_kind(added.kind) { fail refusal("the rules have no kind named {added.kind}") }
  @parts[added.name] = added
}

fn Yard.add_reading(edit self, crane: Name, reading: Reading) {
  if not @meters.has(crane) {
    @meters[crane] = Meter(reading)
    return
  }

  edit gauge = @meters.get(crane) else panic("that was just tested")
  gauge.add(reading) catch misreading {
    latest = gauge.latest()
    earlier = "the meter read {hours_text(latest.hours)} at {minute_text(latest.at)}"
    fail refusal(match misreading {
      :backward => earlier
      :too_fast(allowance) =>
        "{earlier}, and can't have gained more than {hours_text(allowance)} hours since"
    })
  }
}

pub fn Yard.part_named(self, name: Name) -> read Part fails Refusal {
  @parts.get(name) else fail unknown_part(name)
}

// Returns the names of the parts that haven't been retired, in order.
pub fn Yard.names_in_use(self) -> List<Name> {
  claim every name: Name {
    result.has(name) == (@parts.get(name) is some(found) and found.retired_at is none)
  }

  @parts.keys().filter(name => @parts.get(name)?.retired_at is none).sorted()
}

// Returns the kinds whose rules apply to no part, retired or not, in order.
pub fn Yard.kinds_without_parts(self) -> List<Name> {
  claim every kind: Name {
    result.has(kind) == (@rules.by_kind.has(kind) and every _, part in @parts { part.kind != kind })
  }

  owned = Set.of(@parts.map((_, part) => part.kind))
  @rules.by_kind.keys().filter(kind => not owned.has(kind)).sorted()
}

pub fn Yard.meter_of(self, crane: Name) -> read Meter {
  @meters.get(crane) else panic("a part is only fitted to a crane that has a reading")
}

// Returns the hours that a part is charged for its work from this time on, on every crane.
pub fn Yard.hours_since(self, part: Part, since: Minute) -> Hours {
  claim result.units == charges.hours_owed(@meters, part, since)

  cranes = Set.of(part.stints.map(stint => stint.crane)).keys()
  on_cranes = cranes.sum(crane => @hours_on(crane, part, since))
  prove every stint in part.stints { cranes.has(stint.crane) }
  proof charges.other_cranes_owe_nothing(
    @meters,
    part,
    since,
    cranes,
    crane => @hours_on(crane, part, since).units,
  )
  on_cranes + part.outside_use.filter(use => use.at >= since).sum(use => use.hours)
}

fn Yard.hours_on(self, crane: Name, part: Part, since: Minute) -> Hours {
  claim @meters.get(crane) is some(gauge)
    and result.units == charges.owed_on(part, crane, gauge, since)

  spans = part.spans_on(crane, since)
  proof charges.spans_are_owed(part, crane, @meter_of(crane), since, spans)
  @meter_of(crane).charge(spans)
}

// Returns the cranes on which a part has been since this time and since their latest reading. It
// may have worked hours there that it hasn't been charged yet.
pub fn Yard.unread_cranes(self, part: Part, since: Minute) -> Set<Name> {
  claim every crane: Name {
    result.has(crane) == charges.is_unread(@meters, part, crane, since)
  }

  var unread = Set<Name>()
  for done, stint in part.stints {
    invariant every crane in unread { charges.is_unread(@meters, part, crane, since) }
    invariant every earlier in part.stints[..done] {
      @meters.get(earlier.crane) is some(gauge)
        and (unread.has(earlier.crane)
          or not earlier.span.ends_after(max(since, gauge.readings[gauge.readings.size - 1].at)))
    }

    from = max(since, @meter_of(stint.crane).latest().at)
    if stint.span.ends_after(from) {
      spec at: Minute = max(stint.span.start, from)
      prove part.is_on(stint.crane, at)
      unread.add(stint.crane)
    }
  }

  unread
}
