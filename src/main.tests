// The helpers that run the real main on a simulated machine, and the tests of what all its commands
// share. The other tests that use these helpers are in scenes/, with a file for each subject.
import server/scenarios { CommandResult, read_file, run_command, write_file }
import ./model { Amount, Step, World }
import ./plan_model { Case }
import ./printouts { Use }
import ./samples {
  example_rules, header, late_reading, placed_header, rival, rope_rules, site_rope_rules,
  spare_rope, swap, unread_rope, yard_parts,
}

pub fn dated(today: Str, arguments: Str) -> Text { "--today {today} {arguments}" }
pub fn run_on(today: Str, arguments: Str) -> CommandResult { run_command(dated(today, arguments)) }
pub fn printed(text: Str) -> CommandResult { CommandResult { stdout: "{text}\n" } }

pub fn refused_with(message: Str) -> CommandResult {
  CommandResult { exit_code: 2, stderr: "craneclock: {message}\n" }
}

// Returns the exit code and the lines, in the models' form: single spaces, and no blank lines.
pub fn summarized(outcome: CommandResult) -> (Int, List<Text>) {
  expect outcome.stderr == ""
  lines = outcome.stdout.lines().filter(line => not line.is_blank())
  (outcome.exit_code, lines.map(line => line.words().list().join(" ")))
}

// Runs a scene in a folder that has this rules.csv, and this ledger.csv if there's one.
pub fn with_yard(rules: Str, ledger: Str?, scene: fn()) {
  scenarios.run(main, autostart: false, () => {
    write_file("rules.csv", rules)
    if ledger is some(text) { write_file("ledger.csv", text) }
    scene()
  })
}

// Runs a scene in the sample yard. Of its four files of records, only opening.csv has been sent.
pub fn with_sample_yard(scene: fn()) {
  with_yard(samples.rules_csv, none, () => {
    write_file("opening.csv", samples.opening)
    write_file("swap.csv", swap)
    write_file("rival.csv", rival)
    write_file("late.csv", late_reading)
    expect run_on("2026-06-01", "record opening.csv").exit_code == 0
    scene()
  })
}

test "show prints each clock, and marks hours that await a reading" with scenarios {
  with_sample_yard(() => {
    write_file(
      "more.csv",
      header + """
        2026-01-01 08:00,used,W2,,250,1,,
        2026-01-01 08:00,new,M2,,,,mast,
        2026-01-02 08:00,retire,M2,,,,,
        """,
    )
    expect run_on("2026-06-01", "record more.csv").exit_code == 0
    expect run_on("2026-06-01", "show") == printed("""
      PART  KIND   WHERE  SERVICE   HOURS      ASSEMBLIES  SINCE       DUE ON      STATUS
      M1    mast   TC1    bolts     100+       1/2         2026-01-01  2027-01-01  -
      W1    winch  TC1    oil       100+/250   1           2026-01-01  2026-07-01  -
      W1    winch  TC1    overhaul  100+/1000  1           2026-01-01  2028-01-01  -
      W2    winch  yard   oil       250/250    1           2026-01-01  2026-07-01  due
      W2    winch  yard   overhaul  250/1000   1           2026-01-01  2028-01-01  -

      + Hours aren't counted beyond a crane's last reading:
        TC1 was last read at 2026-02-01 08:00
      """)
    expect run_on("2026-06-01", "show M2").stdout.contains("M2    mast  retired")
    expect run_on("2026-06-01", "show W1 W9") == refused_with("there's no part named W9")
  })
}

test "due lists what's due, then what's coming, with the limits that cause it" with scenarios {
  with_sample_yard(() => {
    write_file("more.csv", header + "2026-01-01 08:00,used,W2,,250,1,,")
    expect run_on("2026-06-01", "record more.csv").exit_code == 0
    expect run_on("2026-06-01", "due") == printed("""
      1 due, 2 may be due, and 1 coming due by 2026-07-01 or within 50 hours or 1 assembly.

      PART  KIND   WHERE  SERVICE   HOURS      ASSEMBLIES  SINCE       DUE ON      STATUS
      W2    winch  yard   oil       250/250    1           2026-01-01  2026-07-01  due: hours
      W1    winch  TC1    oil       100+/250   1           2026-01-01  2026-07-01  may be due: hours
      W1    winch  TC1    overhaul  100+/1000  1           2026-01-01  2028-01-01  may be due: hours
      M1    mast   TC1    bolts     100+       1/2         2026-01-01  2027-01-01  soon: assemblies

      + Hours aren't counted beyond a crane's last reading:
        TC1 was last read at 2026-02-01 08:00
      """)
    expect run_on("2026-06-01", "due --daily 1") == printed("""
      1 due, and 2 coming due by 2026-07-01 or within 50 hours or 1 assembly.

      PART  KIND   WHERE  SERVICE  HOURS     ASSEMBLIES  SINCE       DUE ON      STATUS
      W2    winch  yard   oil      250/250   1           2026-01-01  2026-07-01  due: hours
      M1    mast   TC1    bolts    100+      1/2         2026-01-01  2027-01-01  soon: assemblies
      W1    winch  TC1    oil      100+/250  1           2026-01-01  2026-07-01  soon: months

      + Hours aren't counted beyond a crane's last reading:
        TC1 was last read at 2026-02-01 08:00
      """)
    expect run_on("2026-06-01", "due --days 0 --hours 150 --assemblies 0 --daily 1").stdout
      .contains("soon: hours\n")
    expect run_on("2026-06-01", "due --days 9999999")
      == refused_with("--days goes beyond the year 9999")
  })
}

test "an empty list still warns of old readings, and leaves out retired parts" with scenarios {
  with_sample_yard(() => {
    write_file(
      "more.csv",
      header + "2026-01-01 08:00,used,W2,,250,1,,\n2026-01-02 08:00,retire,W2,,,,,",
    )
    expect run_on("2026-06-01", "record more.csv").exit_code == 0
    expect run_on("2026-06-01", "due --days 29 --hours 149.99 --assemblies 0 --daily 1")
      == printed("""
        0 due, and 0 coming due by 2026-06-30 or within 149.99 hours or 0 assemblies.

        + Hours aren't counted beyond a crane's last reading:
          TC1 was last read at 2026-02-01 08:00
        """)
  })
}

test "a part on an unread crane is listed once 12 hours a day would reach its limit"
    with scenarios {
  with_yard(rope_rules, header + unread_rope, () => {
    expect run_on("2026-12-01", "due").stdout.contains(" may be due: hours\n")
    expect run_on("2026-10-20", "due") == printed("""
      0 due, 1 may be due, and 0 coming due by 2026-11-19 or within 50 hours or 1 assembly.

      PART  KIND  WHERE  SERVICE  HOURS    ASSEMBLIES  SINCE       DUE ON      STATUS
      R1    rope  TC1    inspect  56+/200  1           2026-09-01  2027-03-01  may be due: hours

      + Hours aren't counted beyond a crane's last reading:
        TC1 was last read at 2026-10-09 17:00
      """)
    expect run_on("2026-10-19", "due") == printed("""
      0 due, and 0 coming due by 2026-11-18 or within 50 hours or 1 assembly.

      + Hours aren't counted beyond a crane's last reading:
        TC1 was last read at 2026-10-09 17:00
      """)
  })
}

test "the unread days of every crane that a part waits for are added up" with scenarios {
  moves = """
    2026-10-10 12:00,remove,R1,TC1,,,,
    2026-10-14 07:00,reading,,TC2,900,,,
    2026-10-14 07:00,fit,R1,TC2,,,,
    """
  with_yard(rope_rules, header + unread_rope + moves, () => {
    expect run_on("2026-10-17", "due --daily 11.5 --hours 150") == printed("""
      0 due, 1 may be due, and 0 coming due by 2026-11-16 or within 150 hours or 1 assembly.

      PART  KIND  WHERE  SERVICE  HOURS    ASSEMBLIES  SINCE       DUE ON      STATUS
      R1    rope  TC2    inspect  56+/200  2           2026-09-01  2027-03-01  may be due: hours

      + Hours aren't counted beyond a crane's last reading:
        TC1 was last read at 2026-10-09 17:00
        TC2 was last read at 2026-10-14 07:00
      """)
    expect run_on("2026-10-17", "due --daily 11 --hours 150").stdout.contains(" soon: hours\n")
  })
}

test "a folder with no ledger doesn't pass for a yard with nothing due" with scenarios {
  with_yard(samples.rules_csv, none, () => {
    expect run_on("2026-06-01", "due") == refused_with("./ledger.csv: no such file or folder")
  })
}

test "check exits with 0 for a kit that lasts, and 1 for one that may not" with scenarios {
  with_sample_yard(() => {
    expect run_on("2026-06-01", "check W2 --until 2026-06-30 --hours 250") == printed("""
      The kit passes. The rental is for 250 hours and 1 assembly, until 2026-06-30.

      PART  KIND   WHERE  SERVICE   HOURS   ASSEMBLIES  SINCE       DUE ON      STATUS
      W2    winch  yard   oil       0/250   0           2026-01-01  2026-07-01  lasts
      W2    winch  yard   overhaul  0/1000  0           2026-01-01  2028-01-01  lasts
      """)

    write_file("more.csv", header + "2026-02-10 08:00,remove,W1,TC1,,,,")
    expect run_on("2026-06-01", "record more.csv").exit_code == 0
    failed = run_on("2026-06-01", "check W1 M1 --until 2026-07-01 --hours 151 --assemblies 2")
    expect failed.exit_code == 1
    expect failed.stdout == """
      The kit fails on W1, M1. The rental is for 151 hours and 2 assemblies, until 2026-07-01.

      PART  KIND   WHERE  SERVICE   HOURS      ASSEMBLIES  SINCE       DUE ON      STATUS
      W1    winch  yard   oil       100+/250   1           2026-01-01  2026-07-01  runs out: hours, months
      W1    winch  yard   overhaul  100+/1000  1           2026-01-01  2028-01-01  needs a reading
      M1    mast   TC1    bolts     100+       1/2         2026-01-01  2027-01-01  still on TC1; runs out: assemblies

      + Hours aren't counted beyond a crane's last reading:
        TC1 was last read at 2026-02-01 08:00

      """
  })
}

test "a kit or a rental that makes no sense gets no verdict" with scenarios {
  with_sample_yard(() => {
    expect run_on("2026-06-01", "check W2 W9 --until 2026-06-30 --hours 1")
      == refused_with("there's no part named W9")
    expect run_on("2026-06-01", "check W2 --until 2026-05-31 --hours 1")
      == refused_with("--until is before today, 2026-06-01")
    for arguments in ["--hours 1", "W2 W2 --hours 1", "W2 --hours=-1", "W2"] {
      outcome = run_on("2026-06-01", "check --until 2026-06-30 {arguments}")
      expect outcome.exit_code == 2 and outcome.stdout == ""
    }
  })
}

test "due and check look ahead by just the number of assemblies that's given" with scenarios {
  with_sample_yard(() => {
    write_file("rules.csv", "kind,service,assemblies\nwinch,pins,\nmast,bolts,4\n")
    write_file("more.csv", header + "2026-02-10 08:00,remove,M1,TC1,,,,")
    expect run_on("2026-06-01", "record more.csv").exit_code == 0

    // M1 has had one assembly of its four, and the winches have no limits.
    for count in 0..=5 {
      expect run_on("2026-06-01", "due --assemblies {count}").stdout
        .starts_with("0 due, and {if count >= 3 { 1 } else { 0 }} coming due")
      expect run_on(
        "2026-06-01",
        "check M1 W2 --until 2099-01-01 --hours 9999 --assemblies {count}",
      ).exit_code == if count <= 3 { 0 } else { 1 }
    }
  })
}

test "a rental may end today" with scenarios {
  with_sample_yard(() => {
    expect run_on("2026-06-01", "check W2 --until 2026-06-01 --hours 8").stdout
      .starts_with("The kit passes. The rental is for 8 hours and 1 assembly, until 2026-06-01.")
    expect run_on("2026-07-01", "check W2 --until 2026-07-01 --hours 0").exit_code == 1
  })
}

test "a retired part fails a kit, is never due, and keeps its name" with scenarios {
  with_sample_yard(() => {
    write_file(
      "more.csv",
      header + "2026-01-01 08:00,used,W2,,250,1,,\n2026-01-02 08:00,retire,W2,,,,,",
    )
    expect run_on("2026-06-01", "record more.csv").exit_code == 0
    expect run_on("2026-06-01", "check W2 --until 2026-06-01 --hours 0") == CommandResult {
      exit_code: 1,
      stdout: """
        The kit fails on W2. The rental is for 0 hours and 1 assembly, until 2026-06-01.

        PART  KIND   WHERE    SERVICE   HOURS     ASSEMBLIES  SINCE       DUE ON      STATUS
        W2    winch  retired  oil       250/250   1           2026-01-01  2026-07-01  retired
        W2    winch  retired  overhaul  250/1000  1           2026-01-01  2028-01-01  retired

        """,
    }

    expect not run_on("2026-06-01", "show W2").stdout.contains("due")

    write_file("again.csv", header + "2026-03-01 08:00,new,W2,,,,winch,")
    expect run_on("2026-06-01", "record again.csv")
      == refused_with("2026-03-01 08:00 new winch W2: W2 was already new at 2026-01-01 08:00")
  })
}

// W1 is still on TC1, and R1 came off it after its last reading.
const crane_parts = """
  2026-10-30 08:00,new,R1,,,,rope,
  2026-09-01 08:00,new,W1,,,,winch,
  2026-11-02 07:00,reading,,TC1,5000,,,
  2026-11-02 07:00,fit,R1,TC1,,,,
  2026-11-02 07:00,fit,W1,TC1,,,,
  2026-11-09 17:00,reading,,TC1,5056,,,
  2026-11-20 12:00,remove,R1,TC1,,,,

  """

test "a kit that fails a check passes with site visits" with scenarios {
  with_yard(example_rules, header + yard_parts, () => {
    expect run_on("2026-12-01", "check M1 W2 R2 --until 2027-12-10 --hours 1400") == CommandResult {
      exit_code: 1,
      stdout: """
        The kit fails on M1, W2, R2. The rental is for 1400 hours and 1 assembly, until 2027-12-10.

        PART  KIND   WHERE  SERVICE   HOURS      ASSEMBLIES  SINCE       DUE ON      STATUS
        M1    mast   yard   bolts     615.5      3/4         2026-03-02  2027-03-02  runs out: months
        M1    mast   yard   welds     615.5      3/12        2026-03-02  2030-03-02  lasts
        W2    winch  yard   oil       85.5/250   1           2026-09-01  2027-03-01  runs out: hours, months
        W2    winch  yard   overhaul  85.5/2000  1           2026-09-01  2029-09-01  lasts
        R2    rope   yard   inspect   0/200      0           2026-11-30  2027-02-28  runs out: hours, months

        """,
    }

    expect run_on("2026-12-01", "plan M1 W2 R2 --from 2027-01-11 --until 2027-12-10 --hours 1400")
      == printed("""
        The kit passes with 7 site visits. The rental is for 1400 hours and 1 assembly, from 2027-01-11 until 2027-12-10.

        PART  KIND   WHERE  SERVICE   HOURS      ASSEMBLIES  SINCE       DUE ON      STATUS
        M1    mast   yard   bolts     615.5      3/4         2026-03-02  2027-03-02  planned
        M1    mast   yard   welds     615.5      3/12        2026-03-02  2030-03-02  lasts
        W2    winch  yard   oil       85.5/250   1           2026-09-01  2027-03-01  planned
        W2    winch  yard   overhaul  85.5/2000  1           2026-09-01  2029-09-01  lasts
        R2    rope   yard   inspect   0/200      0           2026-11-30  2027-02-28  planned

        DATE        WHERE  RENTAL HOURS  PART  SERVICE
        2027-01-11  yard   0             W2    oil
        2027-02-27  site   197           M1    bolts
        2027-02-27  site   197           W2    oil
        2027-02-27  site   197           R2    inspect
        2027-04-15  site   394.01        W2    oil
        2027-04-15  site   394.01        R2    inspect
        2027-06-01  site   591.01        W2    oil
        2027-06-01  site   591.01        R2    inspect
        2027-07-18  site   788.02        W2    oil
        2027-07-18  site   788.02        R2    inspect
        2027-09-03  site   985.02        W2    oil
        2027-09-03  site   985.02        R2    inspect
        2027-10-20  site   1182.03       W2    oil
        2027-10-20  site   1182.03       R2    inspect
        2027-12-06  site   1379.04       R2    inspect
        """)
    expect read_file("ledger.csv") == header + yard_parts
  })
}

test "a plan starts today, and may use up a limit exactly" with scenarios {
  with_yard(site_rope_rules, header + spare_rope, () => {
    expect run_on("2026-12-01", "plan R2 --until 2027-01-19 --hours 400") == printed("""
      The kit passes with 1 site visit. The rental is for 400 hours and 1 assembly, from 2026-12-01 until 2027-01-19.

      PART  KIND  WHERE  SERVICE  HOURS  ASSEMBLIES  SINCE       DUE ON      STATUS
      R2    rope  yard   inspect  0/200  0           2026-11-30  2027-02-28  planned

      DATE        WHERE  RENTAL HOURS  PART  SERVICE
      2026-12-26  site   200           R2    inspect
      """)
    expect read_file("ledger.csv") == header + spare_rope
  })
}

test "a planned job restarts the services that it includes, and stands in for them" with scenarios {
  rules = """
    winch,grease,,1,,,site
    winch,oil,,2,,grease,site
    winch,brakes,,4,,oil,site
    jib,pins,,12,,,
    """
  winch = "2026-11-30 08:00,new,W3,,,,winch,"
  with_yard(placed_header + rules, header + winch, () => {
    expect run_on("2026-12-01", "plan W3 --from 2026-12-31 --until 2027-04-28 --hours 0")
      == printed("""
        The kit passes with 4 site visits. The rental is for 0 hours and 1 assembly, from 2026-12-31 until 2027-04-28.

        PART  KIND   WHERE  SERVICE  HOURS  ASSEMBLIES  SINCE       DUE ON      STATUS
        W3    winch  yard   grease   0      0           2026-11-30  2026-12-30  planned
        W3    winch  yard   oil      0      0           2026-11-30  2027-01-30  planned
        W3    winch  yard   brakes   0      0           2026-11-30  2027-03-30  planned

        DATE        WHERE  RENTAL HOURS  PART  SERVICE
        2026-12-31  yard   0             W3    oil
        2027-01-31  site   0             W3    grease
        2027-02-28  site   0             W3    oil
        2027-03-28  site   0             W3    brakes
        2027-04-28  site   0             W3    grease

        No part is of these kinds in rules.csv: jib
        """)
    expect read_file("ledger.csv") == header + winch
  })
}

test "a job in the yard settles a missing reading, and isn't a visit" with scenarios {
  with_yard(example_rules, header + yard_parts + crane_parts, () => {
    expect run_on("2026-12-01", "plan R1 M1 --until 2026-12-20 --hours 100 --assemblies 2")
      == printed("""
        The kit passes with 0 site visits. The rental is for 100 hours and 2 assemblies, from 2026-12-01 until 2026-12-20.

        PART  KIND  WHERE  SERVICE  HOURS    ASSEMBLIES  SINCE       DUE ON      STATUS
        R1    rope  yard   inspect  56+/200  1           2026-10-30  2027-01-30  planned
        M1    mast  yard   bolts    615.5    3/4         2026-03-02  2027-03-02  planned
        M1    mast  yard   welds    615.5    3/12        2026-03-02  2030-03-02  lasts

        + Hours aren't counted beyond a crane's last reading:
          TC1 was last read at 2026-11-09 17:00

        DATE        WHERE  RENTAL HOURS  PART  SERVICE
        2026-12-01  yard   0             R1    inspect
        2026-12-01  yard   0             M1    bolts
        """)
    expect read_file("ledger.csv") == header + yard_parts + crane_parts
  })
}

test "a plan fails on a workshop service, a whole limit or a part on a crane" with scenarios {
  with_yard(example_rules, header + yard_parts + crane_parts, () => {
    expect run_on(
      "2026-12-01",
      "plan R2 W2 M1 W1 --from 2027-01-11 --until 2027-12-10 --hours 1914.51 --assemblies 5",
    )
      == CommandResult {
        exit_code: 1,
        stdout: """
          The kit fails on W2, M1, W1. The rental is for 1914.51 hours and 5 assemblies, from 2027-01-11 until 2027-12-10.

          PART  KIND   WHERE  SERVICE   HOURS      ASSEMBLIES  SINCE       DUE ON      STATUS
          R2    rope   yard   inspect   0/200      0           2026-11-30  2027-02-28  planned
          W2    winch  yard   oil       85.5/250   1           2026-09-01  2027-03-01  planned
          W2    winch  yard   overhaul  85.5/2000  1           2026-09-01  2029-09-01  runs out: hours
          M1    mast   yard   bolts     615.5      3/4         2026-03-02  2027-03-02  runs out: months, assemblies
          M1    mast   yard   welds     615.5      3/12        2026-03-02  2030-03-02  lasts
          W1    winch  TC1    oil       56+/250    1           2026-09-01  2027-03-01  still on TC1; runs out: hours, months
          W1    winch  TC1    overhaul  56+/2000   1           2026-09-01  2029-09-01  still on TC1

          + Hours aren't counted beyond a crane's last reading:
            TC1 was last read at 2026-11-09 17:00

          """,
      }

    expect read_file("ledger.csv") == header + yard_parts + crane_parts
  })
}

test "a kit or a rental that makes no sense gets no plan" with scenarios {
  with_yard(site_rope_rules, header + spare_rope, () => {
    expect run_on("2026-12-01", "plan R2 --from 2026-12-11 --until 2026-12-20 --hours 240.01")
      == refused_with("--hours averages more than 24 hours a day over 10 days")
    expect run_on("2026-12-01", "plan R2 R9 --until 2026-12-20 --hours 1")
      == refused_with("there's no part named R9")
    expect run_on("2026-12-01", "plan R2 --from 2026-11-30 --until 2026-12-20 --hours 1")
      == refused_with("--from is before today, 2026-12-01")
    for arguments in ["--hours 1", "R2 R2 --hours 1", "R2 --hours=-1", "R2"] {
      outcome = run_on("2026-12-01", "plan --until 2026-12-20 {arguments}")
      expect outcome.exit_code == 2 and outcome.stdout == ""
    }

    expect read_file("ledger.csv") == header + spare_rope
  })
}

test "--weekdays moves a Saturday's visit to Friday, with Friday's hours" with scenarios {
  with_yard(example_rules, header + yard_parts, () => {
    expect run_on(
      "2026-12-01",
      "plan M1 W2 R2 --from 2027-01-11 --until 2027-04-02 --hours 348.5 --weekdays",
    )
      == printed("""
        The kit passes with 1 site visit. The rental is for 348.5 hours and 1 assembly, from 2027-01-11 until 2027-04-02.

        PART  KIND   WHERE  SERVICE   HOURS      ASSEMBLIES  SINCE       DUE ON      STATUS
        M1    mast   yard   bolts     615.5      3/4         2026-03-02  2027-03-02  planned
        M1    mast   yard   welds     615.5      3/12        2026-03-02  2030-03-02  lasts
        W2    winch  yard   oil       85.5/250   1           2026-09-01  2027-03-01  planned
        W2    winch  yard   overhaul  85.5/2000  1           2026-09-01  2029-09-01  lasts
        R2    rope   yard   inspect   0/200      0           2026-11-30  2027-02-28  planned

        DATE        WHERE  RENTAL HOURS  PART  SERVICE
        2027-01-11  yard   0             W2    oil
        2027-02-26  site   195.5         M1    bolts
        2027-02-26  site   195.5         W2    oil
        2027-02-26  site   195.5         R2    inspect
        """)
    expect read_file("ledger.csv") == header + yard_parts
  })
}

test "--weekdays moves a Sunday's visit, and leaves those on weekdays" with scenarios {
  with_yard(site_rope_rules, header + spare_rope, () => {
    expect run_on(
      "2026-12-01",
      "plan R2 --from 2026-12-07 --until 2027-05-14 --hours 715.5 --weekdays",
    )
      == printed("""
        The kit passes with 3 site visits. The rental is for 715.5 hours and 1 assembly, from 2026-12-07 until 2027-05-14.

        PART  KIND  WHERE  SERVICE  HOURS  ASSEMBLIES  SINCE       DUE ON      STATUS
        R2    rope  yard   inspect  0/200  0           2026-11-30  2027-02-28  planned

        DATE        WHERE  RENTAL HOURS  PART  SERVICE
        2027-01-20  site   198           R2    inspect
        2027-03-05  site   396           R2    inspect
        2027-04-16  site   585           R2    inspect
        """)
    expect read_file("ledger.csv") == header + spare_rope
  })
}

test "the first day's jobs are done in the yard, even on a Saturday" with scenarios {
  with_yard(example_rules, header + yard_parts, () => {
    expect run_on(
      "2026-12-01",
      "plan W2 R2 --from 2026-12-05 --until 2027-02-05 --hours 504 --weekdays",
    )
      == printed("""
        The kit passes with 2 site visits. The rental is for 504 hours and 1 assembly, from 2026-12-05 until 2027-02-05.

        PART  KIND   WHERE  SERVICE   HOURS      ASSEMBLIES  SINCE       DUE ON      STATUS
        W2    winch  yard   oil       85.5/250   1           2026-09-01  2027-03-01  planned
        W2    winch  yard   overhaul  85.5/2000  1           2026-09-01  2029-09-01  lasts
        R2    rope   yard   inspect   0/200      0           2026-11-30  2027-02-28  planned

        DATE        WHERE  RENTAL HOURS  PART  SERVICE
        2026-12-05  yard   0             W2    oil
        2026-12-30  site   200           W2    oil
        2026-12-30  site   200           R2    inspect
        2027-01-22  site   384           W2    oil
        2027-01-22  site   384           R2    inspect
        """)
    expect read_file("ledger.csv") == header + yard_parts
  })
}

test "the jobs are chosen for the new dates" with scenarios {
  winch = "2026-09-01 08:00,new,W3,,,,winch,\n2026-11-02 08:00,used,W3,,55,1,,\n"
  with_yard(example_rules, header + yard_parts + winch, () => {
    expect run_on(
      "2026-12-01",
      "plan W3 R2 --from 2026-12-07 --until 2027-01-29 --hours 324 --weekdays",
    )
      == printed("""
        The kit passes with 1 site visit. The rental is for 324 hours and 1 assembly, from 2026-12-07 until 2027-01-29.

        PART  KIND   WHERE  SERVICE   HOURS    ASSEMBLIES  SINCE       DUE ON      STATUS
        W3    winch  yard   oil       55/250   1           2026-09-01  2027-03-01  planned
        W3    winch  yard   overhaul  55/2000  1           2026-09-01  2029-09-01  lasts
        R2    rope   yard   inspect   0/200    0           2026-11-30  2027-02-28  planned

        DATE        WHERE  RENTAL HOURS  PART  SERVICE
        2027-01-08  site   192           W3    oil
        2027-01-08  site   192           R2    inspect
        """)
    expect run_on("2026-12-01", "plan W3 R2 --from 2026-12-07 --until 2027-01-29 --hours 324")
      == printed("""
        The kit passes with 1 site visit. The rental is for 324 hours and 1 assembly, from 2026-12-07 until 2027-01-29.

        PART  KIND   WHERE  SERVICE   HOURS    ASSEMBLIES  SINCE       DUE ON      STATUS
        W3    winch  yard   oil       55/250   1           2026-09-01  2027-03-01  planned
        W3    winch  yard   overhaul  55/2000  1           2026-09-01  2029-09-01  lasts
        R2    rope   yard   inspect   0/200    0           2026-11-30  2027-02-28  planned

        DATE        WHERE  RENTAL HOURS  PART  SERVICE
        2026-12-07  yard   0             W3    oil
        2027-01-09  site   198           W3    oil
        2027-01-09  site   198           R2    inspect
        """)
    expect read_file("ledger.csv") == header + yard_parts + winch
  })
}

test "a visit that can't move says weekend, and still counts" with scenarios {
  with_yard(placed_header + "rope,look,24,,,,site\n", header + spare_rope, () => {
    expect run_on(
      "2026-12-01",
      "plan R2 --from 2026-12-03 --until 2026-12-07 --hours 100 --weekdays",
    )
      == printed("""
        The kit passes with 4 site visits. The rental is for 100 hours and 1 assembly, from 2026-12-03 until 2026-12-07.

        PART  KIND  WHERE  SERVICE  HOURS  ASSEMBLIES  SINCE       DUE ON  STATUS
        R2    rope  yard   look     0/24   0           2026-11-30  -       planned

        DATE        WHERE    RENTAL HOURS  PART  SERVICE
        2026-12-04  site     20            R2    look
        2026-12-05  weekend  40            R2    look
        2026-12-06  weekend  60            R2    look
        2026-12-07  site     80            R2    look
        """)
    expect run_on(
      "2026-12-01",
      "plan R2 --from 2026-12-04 --until 2026-12-07 --hours 48 --weekdays",
    )
      == printed("""
        The kit passes with 1 site visit. The rental is for 48 hours and 1 assembly, from 2026-12-04 until 2026-12-07.

        PART  KIND  WHERE  SERVICE  HOURS  ASSEMBLIES  SINCE       DUE ON  STATUS
        R2    rope  yard   look     0/24   0           2026-11-30  -       planned

        DATE        WHERE    RENTAL HOURS  PART  SERVICE
        2026-12-06  weekend  24            R2    look
        """)
    expect read_file("ledger.csv") == header + spare_rope
  })
}

test "a kit that fails gets no jobs with --weekdays either" with scenarios {
  with_yard(example_rules, header + yard_parts, () => {
    expect run_on(
      "2026-12-01",
      "plan W2 R2 --from 2027-01-11 --until 2027-12-10 --hours 1914.51 --weekdays",
    )
      == CommandResult {
        exit_code: 1,
        stdout: """
          The kit fails on W2. The rental is for 1914.51 hours and 1 assembly, from 2027-01-11 until 2027-12-10.

          PART  KIND   WHERE  SERVICE   HOURS      ASSEMBLIES  SINCE       DUE ON      STATUS
          W2    winch  yard   oil       85.5/250   1           2026-09-01  2027-03-01  planned
          W2    winch  yard   overhaul  85.5/2000  1           2026-09-01  2029-09-01  runs out: hours
          R2    rope   yard   inspect   0/200      0           2026-11-30  2027-02-28  planned

          """,
      }

    expect read_file("ledger.csv") == header + yard_parts
  })
}

// If only the weekend visits moved, the rope would work 201.2 hours from 26 February to 15 April.
test "a visit that moves brings the next one forward, if a part wouldn't last" with scenarios {
  with_yard(example_rules, header + yard_parts, () => {
    outcome = run_on(
      "2026-12-01",
      "plan M1 W2 R2 --from 2027-01-11 --until 2027-12-10 --hours 1400 --weekdays",
    )
    expect outcome.exit_code == 0
    expect outcome.stdout.starts_with("The kit passes with 7 site visits. ")
    expect outcome.stdout.lines().filter(line => line.ends_with(" R2    inspect")) == [
      "2027-02-26  site   192.81        R2    inspect",
      "2027-04-14  site   389.82        R2    inspect",
      "2027-05-31  site   586.82        R2    inspect",
      "2027-07-16  site   779.64        R2    inspect",
      "2027-09-01  site   976.64        R2    inspect",
      "2027-10-18  site   1173.65       R2    inspect",
      "2027-12-03  site   1366.46       R2    inspect",
    ]
    expect read_file("ledger.csv") == header + yard_parts
  })
}

test "--weekdays takes no value, and only plan takes it" with scenarios {
  with_yard(site_rope_rules, header + spare_rope, () => {
    expect run_on("2026-12-01", "plan --weekdays R2 --until 2026-12-20 --hours 1").exit_code == 0
    write_file("none.csv", header)
    for command in ["record none.csv", "due", "show", "check R2 --until 2026-12-20 --hours 1"] {
      expect run_on("2026-12-01", command).exit_code == 0
      outcome = run_on("2026-12-01", "{command} --weekdays")
      expect outcome.exit_code == 2 and outcome.stdout == ""
    }

    outcome =
      run_on("2026-12-01", "plan R2 --until 2026-12-20 --hours 1 --weekdays={each("true", "5")}")
    expect outcome.exit_code == 2 and outcome.stdout == ""
    expect read_file("ledger.csv") == header + spare_rope
  })
}

test "--weekdays changes no refusal" with scenarios {
  arguments =
    each("R2 --hours 480.01", "R9 --hours 1", "R2 --from 2026-11-30 --hours 1", "R2 R2 --hours 1")
  with_yard(site_rope_rules, header + spare_rope, () => {
    without = run_on("2026-12-01", "plan {arguments} --until 2026-12-20")
    expect without.exit_code == 2
    expect run_on("2026-12-01", "plan {arguments} --until 2026-12-20 --weekdays") == without
    expect read_file("ledger.csv") == header + spare_rope
  })
}

test "no command answers for a day before the ledger's last record, or with no ledger"
    with scenarios {
  command = each(
    "due",
    "show",
    "check W2 --until 2026-06-30 --hours 1",
    "plan W2 --until 2026-06-30 --hours 1",
  )
  with_sample_yard(() => {
    expect run_on("2026-02-01", command).exit_code == 0
    expect run_on("2026-01-31", command)
      == refused_with("2026-02-01 08:00 reading of 5100 on TC1: that's after today, 2026-01-31")
    write_file("other/rules.csv", samples.rules_csv)
    expect run_on("2026-06-01", "--yard other {command}")
      == refused_with("other/ledger.csv: no such file or folder")
  })
}

// The simulated clock starts on 2027-03-01, just after 09:00 UTC.
test "today is the date in the computer's own time zone" with scenarios {
  (rule, today) = each(("UTC", "2027-03-01"), ("HST10", "2027-02-28"), ("XYZ-15", "2027-03-02"))
  with_yard(samples.rules_csv, header, () => {
    expect run_command("TZ={rule} due --days 0").stdout
      .starts_with("0 due, and 0 coming due by {today} ")
  })
}

type Steps = List<Step> where it.size <= 30
type Days = Int where 0 <= it <= 70
type Count = Int where 0 <= it <= 5

test "each command prints what the model does, after records that came late and twice" (
  steps: Steps,
  days: Days,
  hours: Amount,
  assemblies: Count,
  daily: units.DailyHours,
) with scenarios {
  var world = World()
  opening_size = world.rows.size
  for step in steps { world.step(step) }

  // The services and the later readings are left for the second batch, which is sent backward.
  early = world.rows[..opening_size] + world.rows[opening_size..].filter(
    row => not row.contains("reading") and not row.contains("service")
  )
  with_yard(printouts.rules_csv, none, () => {
    write_file("early.csv", header + early.join("\n"))
    write_file("all.csv", header + world.rows.reversed().join("\n"))
    today = time.date(world.now)
    expect run_on("{today}", "record early.csv").exit_code == 0
    expect run_on("{today}", "record all.csv").exit_code == 0

    last_day = today.plus_days(days) else panic("that's within the calendar")
    use = Use { last_day, hours, assemblies }
    amounts = "--hours {hours} --assemblies {assemblies}"
    expect summarized(run_on("{today}", "show")) == (0, printouts.show(world, today))
    expect summarized(run_on("{today}", "due --days {days} {amounts} --daily {daily}"))
      == (0, printouts.due(world, today, use, daily))
    kits: List<List<Int>> = [[0], [1], [1, 0]]
    for winches in kits {
      names = winches.map(winch => "W{winch}").join(" ")
      expect summarized(run_on("{today}", "check {names} --until {last_day} {amounts}"))
        == printouts.check(world, winches, use)
    }
  })
}

// Passes the scene what `check` and `plan` say of a generated kit.
fn with_case(drawn: Case, weekdays: Bool, scene: fn((Int, List<Text>), (Int, List<Text>))) {
  with_yard(drawn.rules_csv(), drawn.ledger_csv(), () => {
    option = if weekdays { " --weekdays" } else { "" }
    scene(
      summarized(run_on(plan_model.today, "check {drawn.arguments()}")),
      summarized(
        run_on(plan_model.today, "plan {drawn.arguments()} --from {drawn.date(1)}{option}")
      ),
    )
  })
}

const job_heading = "DATE WHERE RENTAL HOURS PART SERVICE"

test "plan prints check's table with the model's verdict and jobs" (drawn: Case) with scenarios {
  weekdays = each(false, true)
  with_case(drawn, weekdays, ((_, checked), planned) => {
    var lines = copy checked
    for index, counter in drawn.counters() {
      if drawn.is_planned(counter) {
        lines[index + 2] = checked[index + 2].words().list()[..8].join(" ") + " planned"
      }
    }

    failing = drawn.failing()
    verdict: Text = if failing.is_empty() {
      "passes with {drawn.visits(weekdays).size.with_noun("site visit")}"
    } else {
      "fails on {failing.join(", ")}"
    }

    (_, some(rental)) = checked[0].cut('.') else panic("it has two sentences")
    lines[0] = "The kit {verdict}." + rental.replace("until", "from {drawn.date(1)} until")
    if failing.is_empty() and not drawn.job_rows(weekdays).is_empty() {
      lines += [job_heading] + drawn.job_rows(weekdays)
    }

    expect planned == (if failing.is_empty() { 0 } else { 1 }, lines)
  })
}

test "a plan that's followed breaks no limit, has the fewest visits, and is empty just if check passes" (
  drawn: Case,
) with scenarios {
  weekdays = each(false, true)
  with_case(drawn, weekdays, ((check_code, _), (plan_code, lines)) => {
    expect (check_code == 0) == (plan_code == 0 and not lines.has(job_heading))
    if plan_code != 0 { return }

    rows = if lines.find(job_heading) is some(at) { lines[at + 1..] } else { [] }
    var counters = drawn.counters(), visits = Set<Int>()
    for number in 1..=drawn.days() {
      for row in rows.filter(row => row.starts_with("{drawn.date(number)} ")) {
        job = drawn.counters()
            .first_where(counter => row.ends_with(" {counter.part} {counter.service}"))
          else panic("a job is for a part in the kit")
        expect job.is_site
        if number > 1 { visits.add(number) }
        if weekdays and drawn.is_weekend(number) { expect not row.contains(" site ") }
        counters = drawn.after_job(counters, job, number)
      }

      expect counters.all(counter => drawn.lasts(counter, number))
    }

    if not weekdays { expect visits.size == drawn.fewest_visits() }
    expect lines[0].starts_with("The kit passes with {visits.size} site visit")
  })
}
