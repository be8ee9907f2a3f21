// Wrong records: those that are withdrawn, and the readings that have to be.
import server/scenarios { CommandResult, read_file, write_file }
import ../main { printed, refused_with, run_on, with_sample_yard, with_yard }
import ../samples { autumn, bare_week, example_rules, header }

test "a wrong record is withdrawn and replaced in one step" with scenarios {
  with_sample_yard(() => {
    expect run_on("2026-06-01", "record rival.csv").exit_code == 0
    expect run_on("2026-06-01", "record swap.csv --withdraw rival.csv").stdout
      .starts_with("Records: 3 added, 0 already known, 1 withdrawn.")
    expect run_on("2026-06-01", "record --withdraw rival.csv") == refused_with(
      "2026-02-09 08:00 fit W2 to TC2: that isn't in the ledger, so it can't be withdrawn"
    )

    // The swap needs those.
    expect run_on("2026-06-01", "record --withdraw opening.csv").exit_code == 2
  })
}

test "several files are withdrawn at once, and a record that's also sent again stays"
    with scenarios {
  with_sample_yard(() => {
    expect run_on("2026-06-01", "record late.csv").exit_code == 0
    before = read_file("ledger.csv")
    expect run_on("2026-06-01", "record swap.csv").exit_code == 0
    expect run_on("2026-06-01", "record --withdraw swap.csv --withdraw late.csv late.csv")
      == printed("""
        Records: 1 added, 0 already known, 4 withdrawn.

        Taken out of the ledger:
          2026-02-10 08:00 remove W1 from TC1
          2026-02-10 08:00 fit W2 to TC1
          2026-03-01 08:00 reading of 5180 on TC1

        PART  HOURS CREDITED  HOURS SINCE NEW
        M1               -50              130
        W2               -50                0
        """)
    expect read_file("ledger.csv") == before
  })
}

test "a ledger that no longer replays can be mended by a withdrawal" with scenarios {
  with_sample_yard(() => {
    write_file("ahead.csv", header + "2062-01-01 08:00,service,W1,,,,,oil")
    expect run_on("2062-01-01", "record ahead.csv").exit_code == 0
    expect run_on("2026-06-01", "record late.csv").exit_code == 2
    expect run_on("2026-06-01", "record --withdraw ahead.csv") == printed("""
      Records: 0 added, 0 already known, 1 withdrawn.

      Taken out of the ledger:
        2062-01-01 08:00 service oil on W1
      """)
  })
}

const winch_back_on = "2026-11-30 17:00,fit,W1,TC1,,,,\n"

fn too_fast(hours: Str) -> CommandResult {
  refused_with(
    "2026-12-02 17:00 reading of {hours} on TC1: the meter read 5215.5 at 2026-11-30 17:00, "
      + "and can't have gained more than 72 hours since"
  )
}

test "a meter can't gain more than 72 hours from 30 November to 2 December" with scenarios {
  hours = each("52235", "5287.51")
  with_yard(example_rules, header + autumn + winch_back_on, () => {
    write_file("site.csv", header + "2026-12-02 17:00,reading,,TC1,{hours},,,")
    expect run_on("2027-01-07", "record site.csv") == too_fast(hours)
    expect read_file("ledger.csv") == header + autumn + winch_back_on
    write_file("site.csv", header + "2026-12-02 17:00,reading,,TC1,5287.5,,,")
    expect run_on("2027-01-07", "record site.csv").exit_code == 0
  })
}

test "a ledger whose meter outruns time is refused until that reading is withdrawn" with scenarios {
  wrong = "2026-12-02 17:00,reading,,TC1,52235,,,\n"
  with_yard(example_rules, header + autumn + winch_back_on + wrong + bare_week, () => {
    write_file("wrong.csv", header + wrong)
    write_file("site.csv", header + "2026-12-02 17:00,reading,,TC1,5223.5,,,")
    expect run_on("2027-01-07", "due") == too_fast("52235")
    expect run_on("2027-01-07", "record --withdraw wrong.csv site.csv") == printed("""
      Records: 1 added, 0 already known, 1 withdrawn.

      Taken out of the ledger:
        2026-12-02 17:00 reading of 52235 on TC1

      Hours worked with no part fitted:
        TC2: 10 between 2026-11-02 07:00 and 2026-11-09 07:00
      """)
    expect run_on("2027-01-07", "due").exit_code == 0
  })
}
