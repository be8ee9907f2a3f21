// The meter shows 100, 130, 180 and 250 hours at minutes 10, 20, 30 and 40.
fn sample() -> Meter {
  var meter = Meter(Reading { at: 10, hours: 100 })
  expect meter.add(Reading { at: 20, hours: 130 })
  expect meter.add(Reading { at: 30, hours: 180 })
  expect meter.add(Reading { at: 40, hours: 250 })
  meter
}

test "a swap between readings charges both parts the whole interval" {
  expect sample().charge([Span { start: 10, end: 25 }]) == 30 + 50
  expect sample().charge([Span { start: 25, end: none }]) == 50 + 70
}

test "a swap at a reading splits the hours exactly" {
  expect sample().charge([Span { start: 10, end: 20 }]) == 30
  expect sample().charge([Span { start: 20, end: none }]) == 50 + 70
}

test "a part that leaves and returns between two readings is charged once" {
  expect sample().charge([Span { start: 21, end: 22 }, Span { start: 28, end: 29 }]) == 50
}

test "an interval that the part missed isn't charged" {
  expect sample().charge([Span { start: 10, end: 20 }, Span { start: 30, end: 31 }]) == 30 + 70
  expect sample().charge([Span { start: 40, end: none }]) == 0
  expect sample().charge([]) == 0
}

test "a meter may stand still, but not run backward" {
  var meter = sample()
  expect not meter.add(Reading { at: 50, hours: 249.99 })
  expect not meter.add(Reading { at: 40, hours: 251 })
  expect meter.add(Reading { at: 50, hours: 250 })
}
