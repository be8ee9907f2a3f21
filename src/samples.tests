// The rules and records that the tests of several modules start from.
import time
import ./records
import ./service_rules
import ./yard { Yard }

pub const rules_csv = """
  kind,service,hours,months,assemblies,includes
  winch,oil,250,6,,
  winch,overhaul,1000,24,,oil
  mast,bolts,,12,2,
  """

pub const header = "time,event,part,crane,hours,assemblies,kind,service\n"

// W1 and M1 are on TC1, and W2 is in the yard.
pub const opening = header + """
  2026-01-01 08:00,new,W1,,,,winch,
  2026-01-01 08:00,new,W2,,,,winch,
  2026-01-01 08:00,new,M1,,,,mast,
  2026-01-05 08:00,reading,,TC1,5000,,,
  2026-01-05 08:00,reading,,TC2,0,,,
  2026-01-05 08:00,fit,W1,TC1,,,,
  2026-01-05 08:00,fit,M1,TC1,,,,
  2026-02-01 08:00,reading,,TC1,5100,,,

  """

pub fn day(text: Str) -> time.Date { time.Date.read(text) else panic("that's a date") }

// Returns the yard on 2026-06-01, after the opening records and these rows.
pub fn yard_after(rows: Str) -> Yard {
  history = Set.of(records.parse(opening + rows))
  yard.replay(service_rules.parse(rules_csv), history, day("2026-06-01"))
}

pub const rules_header = "kind,service,hours,months,assemblies,includes\n"
pub const placed_header = "kind,service,hours,months,assemblies,includes,place\n"

// Batches that can follow the opening records.
pub const swap = header + """
  2026-02-10 08:00,remove,W1,TC1,,,,
  2026-02-10 08:00,fit,W2,TC1,,,,
  2026-03-01 08:00,reading,,TC1,5180,,,
  """

// This and the swap can't both be true.
pub const rival = header + "2026-02-09 08:00,fit,W2,TC2,,,,"

pub const late_reading = header + "2026-02-10 08:00,reading,,TC1,5130,,,"

// Yards that have only ropes.
pub const rope_rules = rules_header + "rope,inspect,200,6,,\n"
pub const site_rope_rules = placed_header + "rope,inspect,200,3,,,site\n"
pub const new_rope = "2026-09-01 08:00,new,R1,,,,rope,\n"
pub const spare_rope = "2026-11-30 08:00,new,R2,,,,rope,\n"

// R1 has 56 hours, and is on a crane that was last read on 9 October.
pub const unread_rope = """
  2026-09-01 08:00,new,R1,,,,rope,
  2026-10-01 07:00,reading,,TC1,5000,,,
  2026-10-01 07:00,fit,R1,TC1,,,,
  2026-10-09 17:00,reading,,TC1,5056,,,

  """

// The yard in example/, after its autumn.csv.
pub const example_rules = placed_header + """
  mast,bolts,,12,4,,site
  mast,welds,,48,12,bolts,workshop
  winch,oil,250,6,,,site
  winch,overhaul,2000,36,,oil,
  rope,inspect,200,3,,,site

  """

pub const autumn = """
  2026-03-02 08:00,new,M1,,,,mast,
  2026-09-01 08:00,used,M1,,400,2,,
  2026-09-01 08:00,new,W1,,,,winch,
  2026-09-01 08:00,new,W2,,,,winch,
  2026-09-01 08:00,new,R1,,,,rope,
  2026-10-01 07:00,reading,,TC1,5000,,,
  2026-10-01 07:00,fit,M1,TC1,,,,
  2026-10-01 07:00,fit,W1,TC1,,,,
  2026-10-01 07:00,fit,R1,TC1,,,,
  2026-10-30 17:00,reading,,TC1,5130,,,
  2026-11-12 10:00,remove,W1,TC1,,,,
  2026-11-12 10:00,fit,W2,TC1,,,,
  2026-11-13 09:00,service,W1,,,,,oil
  2026-11-30 17:00,reading,,TC1,5215.5,,,
  2026-11-30 17:00,remove,M1,TC1,,,,
  2026-11-30 17:00,remove,W2,TC1,,,,
  2026-11-30 17:00,remove,R1,TC1,,,,

  """

// Rows to follow those: W3 is bought with a past, W1 is retired, and TC1 is put up again.
pub const winter = """
  2024-01-08 08:00,new,W3,,,,winch,
  2026-02-27 17:00,used,W3,,1900,6,,
  2026-03-02 08:00,service,W3,,,,,overhaul
  2026-08-28 17:00,used,W3,,230,1,,
  2026-08-31 08:00,service,W3,,,,,oil
  2026-11-27 17:00,used,W3,,150,1,,
  2026-12-02 08:00,retire,W1,,,,,
  2026-12-07 07:00,fit,M1,TC1,,,,
  2026-12-07 07:00,fit,W2,TC1,,,,
  2026-12-18 17:00,reading,,TC1,5260,,,
  2027-01-05 12:00,remove,W2,TC1,,,,

  """

// TC2 works for 10 hours with no part on it.
pub const bare_week = """
  2026-11-02 07:00,reading,,TC2,900,,,
  2026-11-09 07:00,reading,,TC2,910,,,

  """

// Parts for the example's rules, all in the yard and ready for a rental.
pub const yard_parts = """
  2026-03-02 08:00,new,M1,,,,mast,
  2026-09-01 08:00,new,W2,,,,winch,
  2026-11-02 08:00,used,M1,,615.5,3,,
  2026-11-02 08:00,used,W2,,85.5,1,,
  2026-11-30 08:00,new,R2,,,,rope,

  """
