// The slips that `record` points out: records that left the ledger, and hours that went to no part.
import server/scenarios { write_file }
import ../batch_model { Change }
import ../main { printed, run_on, with_yard }
import ../samples { autumn, bare_week, example_rules, header }

// Passes the scene what `record` prints for a generated ledger and batch.
fn with_change(change: Change, scene: fn(Text)) {
  with_yard(samples.rules_csv, change.ledger_csv(), () => {
    write_file("wrong.csv", change.withdrawn_csv())
    write_file("site.csv", change.sent_csv())
    outcome = run_on(batch_model.today, "record --withdraw wrong.csv site.csv")
    expect outcome.exit_code == 0
    scene(outcome.stdout)
  })
}

test "a withdrawal names the retirement that it takes out, but not what it puts back"
    with scenarios {
  oil = "2026-12-03 08:00,service,W2,,,,,oil\n"
  wrong = "2026-12-04 08:00,used,W2,,40,1,,\n" + oil + """
    2026-12-02 09:00,service,R1,,,,,inspect
    2026-12-02 08:00,retire,W1,,,,,
    """
  with_yard(example_rules, header + autumn + wrong, () => {
    write_file("wrong.csv", header + wrong)
    write_file("site.csv", header + oil)
    expect run_on("2027-01-07", "record --withdraw wrong.csv site.csv") == printed("""
      Records: 1 added, 0 already known, 4 withdrawn.

      Taken out of the ledger:
        2026-12-02 08:00 retire W1
        2026-12-02 09:00 service inspect on R1
        2026-12-04 08:00 outside use of W2

      PART  HOURS CREDITED  HOURS SINCE NEW
      W2               -40             85.5
      """)
  })
}

test "record follows its counts with just the records that leave the ledger" (change: Change)
    with scenarios {
  with_change(change, output => {
    start = output.find('\n') else panic("the counts have a line of their own")
    end = output.find_bytes("\nPART ") else output.find_bytes("\nHours worked") else output.size
    expect output[start + 1..end] == change.loss_notice()
  })
}

test "hours that go to no part are named" with scenarios {
  with_yard(example_rules, header + autumn, () => {
    write_file("site.csv", header + "2027-01-06 17:00,reading,,TC1,5500,,,")
    expect run_on("2027-01-07", "record site.csv") == printed("""
      Records: 1 added, 0 already known, 0 withdrawn.

      Hours worked with no part fitted:
        TC1: 284.5 between 2026-11-30 17:00 and 2027-01-06 17:00
      """)
    expect run_on("2027-01-07", "record site.csv")
      == printed("Records: 0 added, 1 already known, 0 withdrawn.")
  })
}

test "each crane's new bare intervals are added up, after the credited hours" with scenarios {
  with_yard(example_rules, header + autumn + bare_week, () => {
    write_file(
      "site.csv",
      header + """
        2026-11-23 07:00,reading,,TC2,910,,,
        2026-11-30 17:00,reading,,TC2,930,,,
        2026-12-01 07:00,fit,W1,TC2,,,,
        2026-12-02 17:00,reading,,TC2,1002,,,
        2026-12-02 17:00,remove,W1,TC2,,,,
        2026-12-09 17:00,reading,,TC2,1010.25,,,
        2027-01-06 17:00,reading,,TC1,5500,,,
        """,
    )
    expect run_on("2027-01-07", "record site.csv") == printed("""
      Records: 7 added, 0 already known, 0 withdrawn.

      PART  HOURS CREDITED  HOURS SINCE NEW
      W1               +72            287.5

      Hours worked with no part fitted:
        TC1: 284.5 between 2026-11-30 17:00 and 2027-01-06 17:00
        TC2: 28.25 between 2026-11-23 07:00 and 2026-12-09 17:00
      """)
  })
}

test "record ends with just the hours that the batch leaves with no part" (change: Change)
    with scenarios {
  with_change(change, output => {
    start = output.find_bytes("\nHours worked") else output.size
    expect output[start..] == change.bare_notice()
  })
}
