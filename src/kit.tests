import ./samples { day, yard_after }
import ./service_rules { Limits }

// It has 50 hours and one assembly left, and is due on 2026-07-15.
fn worn() -> ServiceClock {
  limits = Limits { hours: 250, months: 6, assemblies: 3 }
  ServiceClock { service: "oil", limits, started: day("2026-01-15"), hours: 200, assemblies: 2 }
}

fn longest() -> Outlook {
  Outlook { last_day: day("2026-07-14"), hours: 50, assemblies: 1 }
}

test "a rental may use all that's left, and no more" {
  expect verdict(worn(), longest()) == :lasts
  expect verdict(worn(), Outlook { ..longest(), hours: 50.01 }) == :runs_out([:hours])
  expect verdict(worn(), Outlook { ..longest(), assemblies: 2 }) == :runs_out([:assemblies])
  expect verdict(worn(), Outlook { ..longest(), last_day: day("2026-07-15") })
    == :runs_out([:months])
}

test "a part that's already due fails even an idle rental" {
  spent = ServiceClock { ..worn(), hours: 250, assemblies: 3 }
  expect verdict(spent, Outlook { last_day: day("2026-06-01") }) == :runs_out([:hours, :assemblies])
}

test "a part with an hour limit waits for the reading that covers its removal" {
  removed = "2026-02-10 08:00,remove,W1,TC1,,,,\n2026-02-10 08:00,remove,M1,TC1,,,,\n"
  outlook = Outlook { last_day: day("2026-06-30"), hours: 100, assemblies: 1 }
  names: List<Name> = ["W1", "W2", "M1"]
  expect failing_parts(yard_after(""), names, outlook) == ["W1", "M1"]
  expect failing_parts(yard_after(removed), names, outlook) == ["W1"]

  settled =
    each("2026-02-10 08:00,reading,,TC1,5150,,,", "2026-02-10 08:00,service,W1,,,,,overhaul")
  expect failing_parts(yard_after(removed + settled), names, outlook).is_empty()
  expect failing_parts(yard_after("2026-03-01 08:00,retire,W2,,,,,"), ["W2"], outlook) == ["W2"]
}
