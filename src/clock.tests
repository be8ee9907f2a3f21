import ./samples { day, yard_after }

fn fresh() -> ServiceClock {
  limits = Limits { hours: 250, months: 6, assemblies: 3 }
  ServiceClock { service: "oil", limits, started: day("2026-01-15"), hours: 0, assemblies: 0 }
}

test "each limit makes a part due by itself, as soon as it's reached" {
  nearly = ServiceClock { ..fresh(), hours: 249.99, assemblies: 2 }
  expect not nearly.is_due(day("2026-07-14"))
  expect nearly.is_due(day("2026-07-15"))
  expect ServiceClock { ..fresh(), hours: 250 }.is_due(day("2026-01-15"))
  expect ServiceClock { ..fresh(), assemblies: 3 }.is_due(day("2026-01-15"))
}

test "a limit that isn't set is never reached" {
  worn = ServiceClock { ..fresh(), limits: Limits {}, hours: 99_999, assemblies: 999 }
  expect not worn.is_due(day("9999-12-31"))
}

test "months end early in a short month, and may end beyond the calendar" {
  expect ServiceClock { ..fresh(), started: day("2026-08-31") }.due_date() == day("2027-02-28")
  expect not ServiceClock { ..fresh(), started: day("9999-07-01") }.is_due(day("9999-12-31"))
}

test "a moved part keeps all three clocks" {
  state = yard_after("2026-02-01 08:00,remove,M1,TC1,,,,\n2026-03-01 08:00,fit,M1,TC2,,,,")
  mast = state.parts.get("M1") else panic("the sample has that part")
  expect clocks_of(state, mast) == [
    ServiceClock {
      service: "bolts",
      limits: Limits { months: 12, assemblies: 2 },
      started: day("2026-01-01"),
      hours: 100,
      assemblies: 2,
      unread_cranes: Set.of(["TC2"]),
    },
  ]
}

test "a part that has toured 200 cranes keeps the hours, assemblies and missing readings of all" {
  var rows = ""
  for index in 0..200 {
    on = units.minute_text(day("2026-02-01").day_number() * 24 * 60 + index * 60)
    off = units.minute_text(day("2026-02-01").day_number() * 24 * 60 + index * 60 + 30)
    rows += "{on},reading,,C{index},7,,,\n{on},fit,W2,C{index},,,,\n{off},remove,W2,C{index},,,,\n"
    if index > 0 { rows += "{off},reading,,C{index},7.5,,,\n" }
  }

  state = yard_after(rows)
  oil = clocks_of(state, state.part_named("W2"))[0]
  expect oil.hours == 99.5 and oil.assemblies == 200 and oil.unread_cranes == Set.of(["C0"])
}
