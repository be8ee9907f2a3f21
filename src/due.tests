import ./samples { day, yard_after }

// Returns the jobs on 2026-06-01, looking ahead by 50 hours alone.
fn listed(rows: Str) -> List<Text> {
  today = day("2026-06-01")
  found = jobs(yard_after(rows), today, Outlook { last_day: today, hours: 50 })
  found.map(job => "{job.part} {job.clock.service} {if job.is_due { "due" } else { "soon" }}")
}

test "an oil change doesn't hide an overhaul" {
  expect listed("2026-01-01 08:00,used,W2,,1000,0,,") == ["W2 oil due", "W2 overhaul due"]
  expect listed("2026-01-01 08:00,used,W2,,950,0,,") == ["W2 oil due", "W2 overhaul soon"]
}

test "a clock is listed while it waits for readings from two cranes" {
  expect listed("""
    2026-01-01 08:00,used,W1,,150,0,,
    2026-03-01 08:00,remove,W1,TC1,,,,
    2026-03-02 08:00,fit,W1,TC2,,,,
    """)
    == ["W1 oil due"]
}
