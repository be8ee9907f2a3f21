import ./clock { Outlook }
import ./samples { day }
import ./service_rules { HourLimit, Limits }
import ./units { GivenHours, Hours }

// It has 100 days of 10 hours.
fn spring() -> Rental {
  outlook = Outlook { last_day: day("2027-04-10"), hours: 1000, assemblies: 1 }
  Rental(day("2026-12-01"), day("2027-01-01"), outlook)
}

fn worn(service: Name, limit: HourLimit, hours: Hours = 0) -> ServiceClock {
  limits = Limits { hours: limit }
  ServiceClock { service, limits, started: day("2026-11-30"), hours, assemblies: 0 }
}

fn planned(clocks: [ServiceClock]) -> List<Text> {
  rules = service_rules.parse("""
    kind,service,includes,place
    winch,grease,,site
    winch,oil,grease,site
    winch,brakes,oil,site
    winch,paint,,site
    """)
  stretches = stretches_for(clocks, spring(), avoids_weekends: false)
  jobs_for(rules, Part("W1", "winch", 0), clocks, spring(), stretches)
    .map(job => "{job.day} {job.service}")
}

test "the tightest limit sets the dates, however worn the clocks are" {
  expect stretches_for([worn("oil", 700, 699), worn("paint", 409.99)], spring(), false) == [
    Stretch { first: 1, last: 40 },
    Stretch { first: 41, last: 80 },
    Stretch { first: 81, last: 100 },
  ]
  expect stretches_for([worn("oil", 1000, 999)], spring(), false)
    == [Stretch { first: 1, last: 100 }]
  expect stretches_for([], spring(), false) == [Stretch { first: 1, last: 100 }]
  expect stretches_for([worn("oil", 10)], spring(), false).size == 100
}

test "a job waits for the last visit before its clock would run out" {
  expect planned([worn("oil", 400), worn("paint", 700, 300)]) == ["41 oil", "41 paint", "81 oil"]
  expect planned([worn("oil", 400), worn("paint", 700, 300.01)])
    == ["1 paint", "41 oil", "41 paint", "81 oil"]
  expect planned([worn("oil", 400), worn("paint", 900)]) == ["41 oil", "81 oil", "81 paint"]
}

test "a job is left out if another includes it, even through one that isn't needed" {
  clocks = [worn("grease", 400), worn("oil", 900), worn("brakes", 700)]
  expect planned(each(clocks, clocks.reversed())) == ["41 brakes", "81 grease"]
}

fn weekday_visits(limit: HourLimit, rental: Rental) -> List<Text> {
  stretches = stretches_for([worn("oil", limit)], rental, avoids_weekends: true)
  stretches[1..].map(stretch => "{rental.date(stretch.first)}")
}

fn january(first: Str, last: Str, hours: GivenHours) -> Rental {
  Rental(day("2026-12-01"), day("2027-01-{first}"), Outlook {
    last_day: day("2027-01-{last}"),
    hours,
  })
}

// 1 January is a Friday.
test "a weekend visit moves to Friday, and the next is counted from there" {
  expect weekday_visits(300, spring()) == ["2027-01-29", "2027-02-26", "2027-03-26"]
  expect weekday_visits(360, spring()) == ["2027-02-05", "2027-03-12"]
  expect weekday_visits(400, spring()) == ["2027-02-10", "2027-03-22"]
}

test "moving a visit can call for another before the rental ends" {
  rental = january("01", "18", 180)
  expect stretches_for([worn("oil", 90)], rental, avoids_weekends: false).size == 2
  expect weekday_visits(90, rental) == ["2027-01-08", "2027-01-15"]
}

test "a visit doesn't move to the first day or before it, or onto the visit before" {
  expect weekday_visits(20, january("01", "04", 40)) == ["2027-01-03"]
  expect weekday_visits(10, january("02", "04", 30)) == ["2027-01-03", "2027-01-04"]
  expect weekday_visits(10, january("07", "10", 40)) == ["2027-01-08", "2027-01-09", "2027-01-10"]
  expect weekday_visits(20, january("07", "11", 50)) == ["2027-01-08", "2027-01-10"]
}

// From Thursday, the days have 10, 10, 10 and 10.01 hours.
test "a visit doesn't move to a Friday that wouldn't get the kit through its own day" {
  expect weekday_visits(30, january("07", "10", 40.01)) == ["2027-01-10"]
  expect weekday_visits(30.01, january("07", "10", 40.01)) == ["2027-01-08"]
}
