const day = 24 * 60

// The meter shows 100, 130, 180 and 250 hours on days 10, 20, 30 and 40.
fn sample() -> Meter {
  var meter = Meter(Reading { at: 10 * day, hours: 100 })
  meter.add(Reading { at: 20 * day, hours: 130 })
  meter.add(Reading { at: 30 * day, hours: 180 })
  meter.add(Reading { at: 40 * day, hours: 250 })
  meter
}

test "a swap between readings charges both parts the whole interval" {
  expect sample().charge([Span { start: 10 * day, end: 25 * day }]) == 30 + 50
  expect sample().charge([Span { start: 25 * day, end: none }]) == 50 + 70
}

test "a swap at a reading splits the hours exactly" {
  expect sample().charge([Span { start: 10 * day, end: 20 * day }]) == 30
  expect sample().charge([Span { start: 20 * day, end: none }]) == 50 + 70
}

test "a part that leaves and returns between two readings is charged once" {
  expect sample()
      .charge([Span { start: 21 * day, end: 22 * day }, Span { start: 28 * day, end: 29 * day }])
    == 50
}

test "an interval that the part missed isn't charged" {
  expect sample()
      .charge([Span { start: 10 * day, end: 20 * day }, Span { start: 30 * day, end: 31 * day }])
    == 30 + 70
  expect sample().charge([Span { start: 40 * day, end: none }]) == 0
  expect sample().charge([]) == 0
}

test "a meter may stand still, but not run backward" {
  var meter = sample()
  expect meter.add(Reading { at: 50 * day, hours: 249.99 }) fails :backward
  expect meter.add(Reading { at: 40 * day, hours: 251 }) fails :backward
  expect meter.add(Reading { at: 50 * day, hours: 250 }) succeeds
}

test "a reading that's too fast is refused with its allowance" {
  var meter = sample()
  expect meter.add(Reading { at: 41 * day, hours: 298.01 }) fails :too_fast(48)
  expect meter.add(Reading { at: 41 * day, hours: 298 }) succeeds
}
