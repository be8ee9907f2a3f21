import ./clock { Outlook }
import ./samples { day }
import ./service_rules { HourLimit, Limits }
import ./units { Hours }

// It has 100 days of 10 hours.
fn spring() -> Rental {
  use = Outlook { last_day: day("2027-04-10"), hours: 1000, assemblies: 1 }
  Rental(day("2026-12-01"), day("2027-01-01"), use)
}

fn worn(service: Name, limit: HourLimit, hours: Hours = 0) -> ServiceClock {
  limits = Limits { hours: limit }
  ServiceClock { service, limits, started: day("2026-11-30"), hours, assemblies: 0 }
}

fn planned(clocks: [ServiceClock]) -> List<Text> {
  rules = service_rules.parse("""
    kind,service,includes,place
    winch,grease,,site
    winch,oil,grease,site
    winch,brakes,oil,site
    winch,paint,,site
    """)
  stretches = stretches_for(clocks, spring())
  jobs_for(rules, Part("W1", "winch", 0), clocks, spring(), stretches)
    .map(job => "{job.day} {job.service}")
}

test "the tightest limit sets the dates, however worn the clocks are" {
  expect stretches_for([worn("oil", 700, 699), worn("paint", 409.99)], spring()) == [
    Stretch { first: 1, last: 40 },
    Stretch { first: 41, last: 80 },
    Stretch { first: 81, last: 100 },
  ]
  expect stretches_for([worn("oil", 1000, 999)], spring()) == [Stretch { first: 1, last: 100 }]
  expect stretches_for([], spring()) == [Stretch { first: 1, last: 100 }]
  expect stretches_for([worn("oil", 10)], spring()).size == 100
}

test "a job waits for the last visit before its clock would run out" {
  expect planned([worn("oil", 400), worn("paint", 700, 300)]) == ["41 oil", "41 paint", "81 oil"]
  expect planned([worn("oil", 400), worn("paint", 700, 300.01)])
    == ["1 paint", "41 oil", "41 paint", "81 oil"]
  expect planned([worn("oil", 400), worn("paint", 900)]) == ["41 oil", "81 oil", "81 paint"]
}

test "a job is left out if another includes it, even through one that isn't needed" {
  clocks = [worn("grease", 400), worn("oil", 900), worn("brakes", 700)]
  expect planned(each(clocks, clocks.reversed())) == ["41 brakes", "81 grease"]
}
