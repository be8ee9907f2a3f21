import ./sheet { Refusal }

fn problem(row: Str) -> Text {
  _ = parse("time,event,part,crane,hours\n{row}") catch Refusal(e) { return e.message }
  "accepted"
}

test "records read back as they were saved" (records: List<Record>) {
  expect parse(format(records)) == records
}

test "a file needs only the columns that it uses, in any order" {
  expect parse("\u{feff}Crane,Hours,Event,Time\r\nTC 1, 12.5 ,reading,1970-01-01 00:10\r\n")
    == [Record { at: 10, event: :reading("TC 1", 12.5) }]
}

test "a row with a missing, spare or bad cell is refused" {
  expect problem("2027-01-05,fit,W1,TC1,")
    == "line 2: the time must be a date and a time of day, such as 2027-01-05 08:30"
  expect problem("2027-01-05 08:00,swap,W1,TC1,")
    == "line 2: the event must be new, fit, remove, reading, service, used or retire"
  expect problem("2027-01-05 08:00,fit,W1,,") == "line 2: this event needs a value under crane"
  expect problem("2027-01-05 08:00,fit,W1,TC1,40")
    == "line 2: hours must be empty when the event is fit"
  hours = each("-1", "1.005", "10000000.01", "99999999999999999999", "many")
  expect problem("2027-01-05 08:00,reading,,TC1,{hours}").starts_with("hours: ")
  expect problem("2027-01-05 08:00,fit,W\u{1b}1,TC1,").starts_with("part: ")
}

test "hours and counts go up to ten million" {
  used = "time,event,part,hours,assemblies\n1970-01-01 00:00,used,W1,"
  expect parse(used + "10000000,10000000")[0].event == :used("W1", 10_000_000, 10_000_000)
  expect parse(used + each("0,10000001", "0,-1", "0,1.5", "0,", ",0")) fails Refusal { .. }
}

test "within a minute, a removal comes before a service and a fitting" {
  fit = Record { at: 5, event: :fit("W1", "TC2") }
  service = Record { at: 5, event: :service("W1", "oil") }
  remove = Record { at: 5, event: :remove("W1", "TC1") }
  earlier = Record { at: 4, event: :fit("W1", "TC1") }
  expect in_order_of_effect(Set.of([fit, service, remove, earlier]))
    == [earlier, remove, service, fit]
}

test "any two events of one minute take effect in the same order, whichever row is first" {
  events: List<Event> = [
    :reading("TC1", 0),
    :new("W1", "winch"),
    :remove("W1", "TC1"),
    :service("W1", "oil"),
    :used("W1", 1, 1),
    :fit("W1", "TC1"),
    :retire("W1"),
  ]
  minute = events.map(event => Record { at: 5, event })
  for index, first in minute {
    for next in minute[index + 1..] {
      expect in_order_of_effect(Set.of([first, next])) == [first, next]
      expect in_order_of_effect(Set.of([next, first])) == [first, next]
    }
  }
}

test "spaces around a name are dropped, even inside quotes" {
  expect parse("time,event,part\n1970-01-01 00:00,retire,\" W1 \"")[0].event == :retire("W1")
  expect problem("2027-01-05 08:00,fit,\" \",TC1,") == "line 2: this event needs a value under part"
}

test "a name of only direction marks and gaps is called blank too" {
  name = each("\u{200e}", "\u{2028}", "\u{a0}\u{202a}")
  expect problem("2027-01-05 08:00,fit,{name},TC1,") == "part: can't be blank, on line 2"
  expect problem("2027-01-05 08:00,fit,W{name},TC1,").contains("can't hold control characters")
}
