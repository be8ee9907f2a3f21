// What it means for a yard to agree with its records, for the claims. None of this runs.
import ./meter { Meter, Reading }
import ./part { OutsideUse, Part }
import ./records { Event, Record }
import ./units { Minute, Name }
import ./yard { Yard }

// Says whether the yard shows that this happened. Services are left out, since each one replaces
// the last.
pub spec fn shows(state: Yard, record: Record) -> Bool {
  match record.event {
    :reading(crane, hours) => state.meters.get(crane) is some(gauge)
      and gauge.readings.has(Reading { at: record.at, hours })
    :new(name, _) | :fit(name, _) | :remove(name, _) | :used(name, _, _) | :retire(name) =>
      state.parts.get(name) is some(worker) and part_shows(worker, record.event, record.at)
    :service(_, _) => false
  }
}

spec fn part_shows(worker: Part, event: Event, at: Minute) -> Bool {
  match event {
    :new(name, kind) => worker.name == name and worker.kind == kind and worker.new_at == at
    :fit(_, crane) => any stint in worker.stints { stint.crane == crane and stint.span.start == at }
    :remove(_, crane) => any stint in worker.stints {
      stint.crane == crane and stint.span.end == at
    }
    :used(_, hours, assemblies) => worker.outside_use.has(OutsideUse { at, hours, assemblies })
    :retire(_) => worker.retired_at == at
    :reading(_, _) | :service(_, _) => false
  }
}
