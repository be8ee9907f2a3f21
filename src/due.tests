import ./samples { day, yard_after }

// Returns the list on 2026-06-01, looking ahead by 50 hours alone.
fn listed(rows: Str, daily: DailyHours = 0) -> List<Text> {
  today = day("2026-06-01")
  found = reminders(yard_after(rows), today, Outlook { last_day: today, hours: 50 }, daily)
  found.map(reminder => "{reminder.part} {reminder.clock.service} {reminder.urgency.label}")
}

test "an oil change doesn't hide an overhaul" {
  expect listed("2026-01-01 08:00,used,W2,,1000,0,,") == ["W2 oil due", "W2 overhaul due"]
  expect listed("2026-01-01 08:00,used,W2,,950,0,,") == ["W2 oil due", "W2 overhaul soon"]
}

test "a clock is listed while it waits for readings from two cranes" {
  expect listed("""
    2026-01-01 08:00,used,W1,,150,0,,
    2026-03-01 08:00,remove,W1,TC1,,,,
    2026-03-02 08:00,fit,W1,TC2,,,,
    """)
    == ["W1 oil due"]
}

// W1 has 100 hours, and its crane's last reading is on the first of these 121 days.
test "a clock may be due from the very hundredth of an hour that reaches its limit" {
  expect listed("2026-01-01 08:00,used,W1,,29,0,,", daily: 1) == ["W1 oil may be due"]
  expect listed("2026-01-01 08:00,used,W1,,28.99,0,,", daily: 1).is_empty()
}

test "a reading from today leaves one day unread, even if it's from the last minute" {
  reading = "2026-06-01 {each("00:00", "23:59")},reading,,TC1,5238,,,"
  expect listed(reading, daily: 12) == ["W1 oil may be due"]
  expect listed(reading, daily: 11.99) == ["W1 oil soon"]
}

test "what may be due comes between what's due and what's coming, and needs an hour limit" {
  rows = "2026-01-01 08:00,used,W2,,950,0,,\n2026-01-01 08:00,new,A1,,,,winch,\n"
    + "2026-01-01 08:00,used,A1,,200,0,,"
  expect listed(rows, daily: 24) == [
    "W2 oil due",
    "W1 oil may be due",
    "W1 overhaul may be due",
    "A1 oil soon",
    "W2 overhaul soon",
  ]
}

test "a part that has left an unread crane may be due until it's read, serviced or retired" {
  removed = "2026-02-10 08:00,remove,W1,TC1,,,,\n"
  expect listed(removed, daily: 2) == ["W1 oil may be due"]
  settled = each("reading,,TC1,5110,,,", "service,W1,,,,,oil", "retire,W1,,,,,")
  expect listed(removed + "2026-02-10 08:00,{settled}", daily: 2).is_empty()
}
