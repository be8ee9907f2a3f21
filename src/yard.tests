import ./samples { yard_after }

fn Yard.hours_on_clock(self, name: Name, service: Name) -> Hours {
  found = @parts.get(name) else panic("the sample has that part")
  @hours_since(found, found.clock_start(service))
}

fn problem(rows: Str) -> Text {
  _ = yard_after(rows) catch Refusal(e) { return e.message }
  "accepted"
}

const swap = """
  2026-02-10 08:00,remove,W1,TC1,,,,
  2026-02-10 08:00,fit,W2,TC1,,,,
  2026-03-01 08:00,reading,,TC1,5180,,,

  """

test "both parts of a swap are charged the whole interval" {
  expect yard_after(swap).hours_on_clock("W1", "oil") == 180
  expect yard_after(swap).hours_on_clock("W2", "oil") == 80
}

test "a late reading from the time of the swap settles it" {
  settled = yard_after(swap + "2026-02-10 08:00,reading,,TC1,5130,,,")
  expect settled.hours_on_clock("W1", "oil") == 130 and settled.hours_on_clock("W2", "oil") == 50
}

test "a part carries its hours to the next crane, and adds its outside use" {
  moved = yard_after(
    swap + """
      2026-01-01 08:00,used,W1,,12.5,3,,
      2026-02-11 08:00,fit,W1,TC2,,,,
      2026-03-01 08:00,reading,,TC2,40,,,
      """
  )
  expect moved.hours_on_clock("W1", "oil") == 232.5
}

test "a service between readings leaves the whole interval on the new clock" {
  oiled = yard_after(swap + "2026-02-05 08:00,service,W1,,,,,oil")
  expect oiled.hours_on_clock("W1", "oil") == 80 and oiled.hours_on_clock("W1", "overhaul") == 180
}

test "a larger service restarts the smaller one's clock too" {
  rebuilt = yard_after(swap + "2026-02-10 08:00,service,W1,,,,,overhaul")
  expect rebuilt.hours_on_clock("W1", each("oil", "overhaul")) == 0
}

test "records that can't be true are refused" {
  expect problem("2026-03-01 08:00,fit,W1,TC2,,,,")
    == "2026-03-01 08:00 fit W1 to TC2: the part is on TC1, since 2026-01-05 08:00"
  expect problem(swap + "2026-02-09 08:00,fit,W1,TC2,,,,").contains("the part is on TC1")
  expect problem("2026-03-01 08:00,retire,W1,,,,,").contains("the part is on TC1")
  expect problem("2026-03-01 08:00,remove,W2,TC1,,,,").ends_with("the part isn't on a crane then")
  expect problem("2026-03-01 08:00,fit,W2,TC3,,,,")
    .ends_with("TC3 needs a reading at or before that time")
  expect problem("2025-12-01 08:00,fit,W2,TC1,,,,").ends_with(`W2 has no "new" record by then`)
  expect problem("2026-03-01 08:00,new,W1,,,,winch,")
    .ends_with("W1 was already new at 2026-01-01 08:00")
  expect problem("2026-03-01 08:00,new,R1,,,,rope,").ends_with("the rules have no kind named rope")
  expect problem("2026-03-01 08:00,service,M1,,,,,oil")
    .ends_with("the rules have no such service for mast")
  expect problem("2026-03-01 08:00,retire,W2,,,,,\n2026-03-02 08:00,fit,W2,TC2,,,,")
    .ends_with("W2 was retired at 2026-03-01 08:00")
}

test "a part may be retired in the minute of its last records, even if that row comes first" {
  last = each("remove,W1,TC1,,,,", "service,W2,,,,,oil", "used,W2,,5,0,,", "new,W3,,,,winch,")
  name = last.split(',').get(1) else panic("each row names a part")
  expect problem("2026-03-01 08:00,retire,{name},,,,,\n2026-03-01 08:00,{last}") == "accepted"
}

test "a part can't be fitted, and then removed or retired, in the same minute" {
  fitted = "2026-03-01 08:00,fit,W2,TC2,,,,\n"
  expect problem(fitted + "2026-03-01 08:00,remove,W2,TC2,,,,")
    .ends_with("the part isn't on a crane then")
  expect problem(fitted + "2026-03-01 08:00,retire,W2,,,,,").contains("the part is on TC2")
}

test "a meter can't run backward, or show two values at once" {
  reading = each("2026-03-01 08:00,reading,,TC1,5099,,,", "2026-02-01 08:00,reading,,TC1,5101,,,")
  expect problem(reading).ends_with("the meter read 5100 at 2026-02-01 08:00")
}

test "a record can't be dated after today" {
  expect problem("2026-06-01 23:59,service,W1,,,,,oil") == "accepted"
  expect problem("2026-06-02 00:00,service,W1,,,,,oil").ends_with("that's after today, 2026-06-01")
}

// A reading that comes some days after the one before, and gains a day's hours for each date and a
// little more or less.
data Visit { days: Days, minute: MinuteOfDay, excess: Excess }
type Days = Int where 1 <= it <= 40
type MinuteOfDay = Int where 0 <= it < 24 * 60
type Excess = Int where -2 <= it <= 1
type Visits = List<Visit> where it.size <= 3

test "readings are accepted just if none gains more than 24 hours for each of its dates" (
  visits: Visits,
) {
  var date = samples.day("2025-12-31"), hours: Hours = 10, is_possible = true
  var rows = "{date} 12:00,reading,,TC3,{hours},,,\n"
  for visit in visits {
    hours += 24
    for _ in 0..visit.days {
      date = date.plus_days(1) else panic("that's within the calendar")
      hours += 24
    }

    hours += Hours.units(visit.excess)
    if visit.excess > 0 { is_possible = false }
    clock = "{visit.minute / 60}:{(visit.minute % 60).zero_pad(2)}"
    rows = "{date} {clock},reading,,TC3,{hours},,,\n" + rows
  }

  expect (problem(rows) == "accepted") == is_possible
}

test "two readings of one date may be 24 hours apart on the meter" {
  expect problem("2026-02-01 08:01,reading,,TC1,5124,,,") == "accepted"
  expect problem("2026-02-01 23:59,reading,,TC1,5124.01,,,").ends_with("more than 24 hours since")
}

test "a late reading has to fit the one after it too" {
  expect problem("2026-01-31 08:00,reading,,TC1,5051,,,").starts_with(
    "2026-02-01 08:00 reading of 5100 on TC1: the meter read 5051 at 2026-01-31 08:00, "
  )
}
