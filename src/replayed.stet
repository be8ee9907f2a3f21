// What it means for a yard to agree with its records, for the claims. None of this runs.
import time
import ./meter { Meter, Reading }
import ./name { Name }
import ./part { OutsideUse, Part }
import ./records { Event, Record }
import ./service_rules { Rules, restarts }
import ./units { Minute }
import ./yard { Yard }

// Says whether the yard shows that this happened. Services are left out, since each one replaces
// the last.
pub spec fn shows(state: Yard, record: Record) -> Bool {
  match record.event {
    :reading(crane, hours) => state.meters.get(crane) is some(gauge)
      and gauge.readings.has(Reading { at: record.at, hours })
    :new(name, _) | :fit(name, _) | :remove(name, _) | :used(name, _, _) | :retire(name) =>
      state.parts.get(name) is some(part) and part_shows(part, record.event, record.at)
    :service(_, _) => false
  }
}

spec fn part_shows(part: Part, event: Event, at: Minute) -> Bool {
  match event {
    :new(name, kind) => part.name == name and part.kind == kind and part.new_at == at
    :fit(_, crane) => any stint in part.stints { stint.crane == crane and stint.span.start == at }
    :remove(_, crane) => any stint in part.stints { stint.crane == crane and stint.span.end == at }
    :used(_, hours, assemblies) => part.outside_use.has(OutsideUse { at, hours, assemblies })
    :retire(_) => part.retired_at == at
    :reading(_, _) | :service(_, _) => false
  }
}

// Says whether this record is of a service that restarts this clock on this part.
pub spec fn record_restarts(record: Record, rules: Rules, part: Part, service: Name) -> Bool {
  record.event is :service(name, done)
    and name == part.name
    and restarts(rules.for_kind(part.kind), done, service)
}

// Says whether each of the part's clocks dates from the latest record that restarts it, if any.
pub spec fn has_latest_services(part: Part, rules: Rules, history: [Record]) -> Bool {
  (every service, at in part.serviced_at {
    any record in history {
      record.at == at and record_restarts(record, rules, part, service)
    }
  })
    and every record in history {
      every service: Name {
        if record_restarts(record, rules, part, service) {
          part.serviced_at.get(service) is some(at) and at >= record.at
        }
      }
    }
}

// Says whether a record has restarted just the clocks that it should have.
pub spec fn restarts_rightly(before: Yard, record: Record, after: Yard) -> Bool {
  (every name, _ in before.parts { after.parts.has(name) })
    and (record.event is not :service(name, _) or before.parts.has(name))
    and every name, now in after.parts {
      if before.parts.get(name) is some(was) {
        now.kind == was.kind and every service: Name {
          now.serviced_at.get(service)
            == if record_restarts(record, before.rules, was, service) {
              some(record.at)
            } else {
              was.serviced_at.get(service)
            }
        }
      } else {
        now.serviced_at.is_empty()
      }
    }
}

pub spec fn has_services(state: Yard, history: [Record]) -> Bool {
  (every record in history {
    record.event is not :service(name, _) or state.parts.has(name)
  }) and every _, part in state.parts { has_latest_services(part, state.rules, history) }
}

pub proof fn one_more_record(before: Yard, history: [Record], record: Record, after: Yard) {
  require has_services(before, history), every earlier in history { earlier.at <= record.at }
  require restarts_rightly(before, record, after), identical(after.rules, before.rules)
  claim has_services(after, history + [record])
}

pub spec fn starts_no_clock_after(state: Yard, date: time.Date) -> Bool {
  every _, part in state.parts {
    part.new_at.floor_div(24 * 60) <= date.day_number()
      and every _, at in part.serviced_at { at.floor_div(24 * 60) <= date.day_number() }
  }
}

pub proof fn clocks_start_at_records(state: Yard, history: [Record], today: time.Date) {
  require has_services(state, history)
  require every record: Record {
    record.event is :service(_, _) or shows(state, record) == history.has(record)
  }

  require every record in history { units.date_of(record.at) <= today }
  claim starts_no_clock_after(state, today)

  prove every name, part in state.parts {
    shows(state, Record { at: part.new_at, event: :new(name, part.kind) })
  }
}
