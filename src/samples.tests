// A small yard that the tests of several modules start from.
import time
import ./records
import ./service_rules
import ./yard { Yard }

pub const rules_csv = """
  kind,service,hours,months,assemblies,includes
  winch,oil,250,6,,
  winch,overhaul,1000,24,,oil
  mast,bolts,,12,2,
  """

pub const header = "time,event,part,crane,hours,assemblies,kind,service\n"

// W1 and M1 are on TC1, and W2 is in the yard.
pub const opening = header + """
  2026-01-01 08:00,new,W1,,,,winch,
  2026-01-01 08:00,new,W2,,,,winch,
  2026-01-01 08:00,new,M1,,,,mast,
  2026-01-05 08:00,reading,,TC1,5000,,,
  2026-01-05 08:00,reading,,TC2,0,,,
  2026-01-05 08:00,fit,W1,TC1,,,,
  2026-01-05 08:00,fit,M1,TC1,,,,
  2026-02-01 08:00,reading,,TC1,5100,,,

  """

pub fn day(text: Str) -> time.Date { time.Date.read(text) else panic("that's a date") }

// Returns the yard on 2026-06-01, after the opening records and these rows.
pub fn yard_after(rows: Str) -> Yard {
  history = Set.of(records.parse(opening + rows))
  yard.replay(service_rules.parse(rules_csv), history, day("2026-06-01"))
}
