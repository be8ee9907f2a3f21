import ./samples { day }
import ./service_rules { Limits }
import ./sheet { Refusal }

fn rental_of(first: Str, last: Str, hours: GivenHours, assemblies: GivenCount = 1) -> Rental {
  Rental(day("2026-12-01"), day(first), Outlook { last_day: day(last), hours, assemblies })
}

fn problem(first: Str, last: Str, hours: GivenHours) -> Text {
  _ = rental_of(first, last, hours) catch Refusal(e) { return e.message }
  "accepted"
}

fn clock_with(limits: Limits) -> ServiceClock {
  ServiceClock { service: "oil", limits, started: day("2026-11-30"), hours: 50, assemblies: 3 }
}

test "a rental starts today or later, and has 1 to 3,660 days of at most 24 hours" {
  expect problem("2026-12-01", "2026-12-01", 24) == "accepted"
  expect problem("2026-12-01", "2026-12-01", 24.01)
    == "--hours averages more than 24 hours a day over 1 day"
  expect problem("2026-12-01", "2026-11-30", 0) == "--until is before today, 2026-12-01"
  expect problem("2026-11-30", "2026-12-01", 0) == "--from is before today, 2026-12-01"
  expect problem("2026-12-03", "2026-12-02", 0) == "--from is after --until"
  expect problem("2027-01-01", "2037-01-07", 87_840) == "accepted"
  expect problem("2027-01-01", "2037-01-08", 0) == "a rental can't be longer than 3,660 days"
}

test "the hours are spread evenly, and rounded down" {
  rental = rental_of("2026-12-30", "2027-01-01", 20)
  expect [0, 1, 2, 3].map(days => rental.hours_after(days)) == [0, 6.66, 13.33, 20]
  expect rental.date(1) == day("2026-12-30") and rental.date(3) == day("2027-01-01")
}

test "only Saturday and Sunday are the weekend, even over the new year" {
  rental = rental_of("2026-12-28", "2027-01-04", 0)
  expect [1, 2, 3, 4, 5, 6, 7, 8].map(number => rental.days_into_weekend(number))
    == [0, 0, 0, 0, 0, 1, 2, 0]
}

test "a restart counts hours and months from its own morning" {
  rental = rental_of("2027-01-01", "2027-04-10", 1000)
  by_hours = clock_with(Limits { hours: 200 })
  expect rental.lasts(by_hours, none, 15) and not rental.lasts(by_hours, none, 16)
  expect rental.lasts(by_hours, 16, 35) and not rental.lasts(by_hours, 16, 36)

  // A month from 31 January ends on 28 February, which is day 59.
  by_months = clock_with(Limits { months: 1 })
  expect not rental.lasts(by_months, none, 1)
  expect rental.lasts(by_months, 31, 58) and not rental.lasts(by_months, 31, 59)
}

test "a restart clears a clock's assemblies and its wait for a reading" {
  rental = rental_of("2027-01-01", "2027-01-10", 10, assemblies: 2)
  stuck = each(clock_with(Limits { assemblies: 4 }), ServiceClock {
    ..clock_with(Limits { hours: 200 }),
    unread_cranes: Set.of(["TC1"]),
  })

  expect not rental.lasts(stuck, none, 1) and rental.lasts(stuck, 1, 10)
}

test "no job helps if one day's hours, or the assemblies, exceed the whole limit" {
  limited = clock_with(Limits { hours: 8, assemblies: 2 })
  expect rental_of("2027-01-01", "2027-01-10", 80, assemblies: 2).can_keep(limited)
  expect not rental_of("2027-01-01", "2027-01-10", 80.01).can_keep(limited)
  expect not rental_of("2027-01-01", "2027-01-10", 0, assemblies: 3).can_keep(limited)
}
