// The helpers that run the real main on a simulated machine, and the tests of what all its commands
// share. The other tests that use these helpers are in scenes/, with a file for each subject.
import server/scenarios { CommandResult, read_file, run_command, write_file }

import ./samples {
  example_rules, header, late_reading, placed_header, rival, site_rope_rules, spare_rope, swap,
  yard_parts,
}

pub fn dated(today: Str, arguments: Str) -> Text { "--today {today} {arguments}" }
pub fn run_on(today: Str, arguments: Str) -> CommandResult { run_command(dated(today, arguments)) }
pub fn printed(text: Str) -> CommandResult { CommandResult { stdout: "{text}\n" } }

pub fn refused_with(message: Str) -> CommandResult {
  CommandResult { exit_code: 2, stderr: "craneclock: {message}\n" }
}

// Runs a scene in a folder that has this rules.csv, and this ledger.csv if there's one.
pub fn with_yard(rules: Str, ledger: Str?, scene: fn()) {
  scenarios.run(main, autostart: false, () => {
    write_file("rules.csv", rules)
    if ledger is some(text) { write_file("ledger.csv", text) }
    scene()
  })
}

// Runs a scene in the sample yard. Of its four files of records, only opening.csv has been sent.
pub fn with_sample_yard(scene: fn()) {
  with_yard(samples.rules_csv, none, () => {
    write_file("opening.csv", samples.opening)
    write_file("swap.csv", swap)
    write_file("rival.csv", rival)
    write_file("late.csv", late_reading)
    expect run_on("2026-06-01", "record opening.csv").exit_code == 0
    scene()
  })
}

test "a folder with no ledger doesn't pass for a yard with nothing due" with scenarios {
  with_yard(samples.rules_csv, none, () => {
    expect run_on("2026-06-01", "due") == refused_with("./ledger.csv: no such file or folder")
  })
}

// W1 is still on TC1, and R1 came off it after its last reading.
const crane_parts = """
  2026-10-30 08:00,new,R1,,,,rope,
  2026-09-01 08:00,new,W1,,,,winch,
  2026-11-02 07:00,reading,,TC1,5000,,,
  2026-11-02 07:00,fit,R1,TC1,,,,
  2026-11-02 07:00,fit,W1,TC1,,,,
  2026-11-09 17:00,reading,,TC1,5056,,,
  2026-11-20 12:00,remove,R1,TC1,,,,

  """

test "a kit that fails a check passes with site visits" with scenarios {
  with_yard(example_rules, header + yard_parts, () => {
    expect run_on("2026-12-01", "check M1 W2 R2 --until 2027-12-10 --hours 1400") == CommandResult {
      exit_code: 1,
      stdout: """
        The kit fails on M1, W2, R2. The rental is for 1400 hours and 1 assembly, until 2027-12-10.

        PART  KIND   WHERE  SERVICE   HOURS      ASSEMBLIES  SINCE       DUE ON      STATUS
        M1    mast   yard   bolts     615.5      3/4         2026-03-02  2027-03-02  runs out: months
        M1    mast   yard   welds     615.5      3/12        2026-03-02  2030-03-02  lasts
        W2    winch  yard   oil       85.5/250   1           2026-09-01  2027-03-01  runs out: hours, months
        W2    winch  yard   overhaul  85.5/2000  1           2026-09-01  2029-09-01  lasts
        R2    rope   yard   inspect   0/200      0           2026-11-30  2027-02-28  runs out: hours, months

        """,
    }

    expect run_on("2026-12-01", "plan M1 W2 R2 --from 2027-01-11 --until 2027-12-10 --hours 1400")
      == printed("""
        The kit passes with 7 site visits. The rental is for 1400 hours and 1 assembly, from 2027-01-11 until 2027-12-10.

        PART  KIND   WHERE  SERVICE   HOURS      ASSEMBLIES  SINCE       DUE ON      STATUS
        M1    mast   yard   bolts     615.5      3/4         2026-03-02  2027-03-02  planned
        M1    mast   yard   welds     615.5      3/12        2026-03-02  2030-03-02  lasts
        W2    winch  yard   oil       85.5/250   1           2026-09-01  2027-03-01  planned
        W2    winch  yard   overhaul  85.5/2000  1           2026-09-01  2029-09-01  lasts
        R2    rope   yard   inspect   0/200      0           2026-11-30  2027-02-28  planned

        DATE        WHERE  RENTAL HOURS  PART  SERVICE
        2027-01-11  yard   0             W2    oil
        2027-02-27  site   197           M1    bolts
        2027-02-27  site   197           W2    oil
        2027-02-27  site   197           R2    inspect
        2027-04-15  site   394.01        W2    oil
        2027-04-15  site   394.01        R2    inspect
        2027-06-01  site   591.01        W2    oil
        2027-06-01  site   591.01        R2    inspect
        2027-07-18  site   788.02        W2    oil
        2027-07-18  site   788.02        R2    inspect
        2027-09-03  site   985.02        W2    oil
        2027-09-03  site   985.02        R2    inspect
        2027-10-20  site   1182.03       W2    oil
        2027-10-20  site   1182.03       R2    inspect
        2027-12-06  site   1379.04       R2    inspect
        """)
    expect read_file("ledger.csv") == header + yard_parts
  })
}

test "a plan starts today, and may use up a limit exactly" with scenarios {
  with_yard(site_rope_rules, header + spare_rope, () => {
    expect run_on("2026-12-01", "plan R2 --until 2027-01-19 --hours 400") == printed("""
      The kit passes with 1 site visit. The rental is for 400 hours and 1 assembly, from 2026-12-01 until 2027-01-19.

      PART  KIND  WHERE  SERVICE  HOURS  ASSEMBLIES  SINCE       DUE ON      STATUS
      R2    rope  yard   inspect  0/200  0           2026-11-30  2027-02-28  planned

      DATE        WHERE  RENTAL HOURS  PART  SERVICE
      2026-12-26  site   200           R2    inspect
      """)
    expect read_file("ledger.csv") == header + spare_rope
  })
}

test "a planned job restarts the services that it includes, and stands in for them" with scenarios {
  rules = """
    winch,grease,,1,,,site
    winch,oil,,2,,grease,site
    winch,brakes,,4,,oil,site
    jib,pins,,12,,,
    """
  winch = "2026-11-30 08:00,new,W3,,,,winch,"
  with_yard(placed_header + rules, header + winch, () => {
    expect run_on("2026-12-01", "plan W3 --from 2026-12-31 --until 2027-04-28 --hours 0")
      == printed("""
        The kit passes with 4 site visits. The rental is for 0 hours and 1 assembly, from 2026-12-31 until 2027-04-28.

        PART  KIND   WHERE  SERVICE  HOURS  ASSEMBLIES  SINCE       DUE ON      STATUS
        W3    winch  yard   grease   0      0           2026-11-30  2026-12-30  planned
        W3    winch  yard   oil      0      0           2026-11-30  2027-01-30  planned
        W3    winch  yard   brakes   0      0           2026-11-30  2027-03-30  planned

        DATE        WHERE  RENTAL HOURS  PART  SERVICE
        2026-12-31  yard   0             W3    oil
        2027-01-31  site   0             W3    grease
        2027-02-28  site   0             W3    oil
        2027-03-28  site   0             W3    brakes
        2027-04-28  site   0             W3    grease

        No part is of these kinds in rules.csv: jib
        """)
    expect read_file("ledger.csv") == header + winch
  })
}

test "a job in the yard settles a missing reading, and isn't a visit" with scenarios {
  with_yard(example_rules, header + yard_parts + crane_parts, () => {
    expect run_on("2026-12-01", "plan R1 M1 --until 2026-12-20 --hours 100 --assemblies 2")
      == printed("""
        The kit passes with 0 site visits. The rental is for 100 hours and 2 assemblies, from 2026-12-01 until 2026-12-20.

        PART  KIND  WHERE  SERVICE  HOURS    ASSEMBLIES  SINCE       DUE ON      STATUS
        R1    rope  yard   inspect  56+/200  1           2026-10-30  2027-01-30  planned
        M1    mast  yard   bolts    615.5    3/4         2026-03-02  2027-03-02  planned
        M1    mast  yard   welds    615.5    3/12        2026-03-02  2030-03-02  lasts

        + Hours aren't counted beyond a crane's last reading:
          TC1 was last read at 2026-11-09 17:00

        DATE        WHERE  RENTAL HOURS  PART  SERVICE
        2026-12-01  yard   0             R1    inspect
        2026-12-01  yard   0             M1    bolts
        """)
    expect read_file("ledger.csv") == header + yard_parts + crane_parts
  })
}

test "a plan fails on a workshop service, a whole limit or a part on a crane" with scenarios {
  with_yard(example_rules, header + yard_parts + crane_parts, () => {
    expect run_on(
      "2026-12-01",
      "plan R2 W2 M1 W1 --from 2027-01-11 --until 2027-12-10 --hours 1914.51 --assemblies 5",
    )
      == CommandResult {
        exit_code: 1,
        stdout: """
          The kit fails on W2, M1, W1. The rental is for 1914.51 hours and 5 assemblies, from 2027-01-11 until 2027-12-10.

          PART  KIND   WHERE  SERVICE   HOURS      ASSEMBLIES  SINCE       DUE ON      STATUS
          R2    rope   yard   inspect   0/200      0           2026-11-30  2027-02-28  planned
          W2    winch  yard   oil       85.5/250   1           2026-09-01  2027-03-01  planned
          W2    winch  yard   overhaul  85.5/2000  1           2026-09-01  2029-09-01  runs out: hours
          M1    mast   yard   bolts     615.5      3/4         2026-03-02  2027-03-02  runs out: months, assemblies
          M1    mast   yard   welds     615.5      3/12        2026-03-02  2030-03-02  lasts
          W1    winch  TC1    oil       56+/250    1           2026-09-01  2027-03-01  still on TC1; runs out: hours, months
          W1    winch  TC1    overhaul  56+/2000   1           2026-09-01  2029-09-01  still on TC1

          + Hours aren't counted beyond a crane's last reading:
            TC1 was last read at 2026-11-09 17:00

          """,
      }

    expect read_file("ledger.csv") == header + yard_parts + crane_parts
  })
}

test "a kit or a rental that makes no sense gets no plan" with scenarios {
  with_yard(site_rope_rules, header + spare_rope, () => {
    expect run_on("2026-12-01", "plan R2 --from 2026-12-11 --until 2026-12-20 --hours 240.01")
      == refused_with("--hours averages more than 24 hours a day over 10 days")
    expect run_on("2026-12-01", "plan R2 R9 --until 2026-12-20 --hours 1")
      == refused_with("there's no part named R9")
    expect run_on("2026-12-01", "plan R2 --from 2026-11-30 --until 2026-12-20 --hours 1")
      == refused_with("--from is before today, 2026-12-01")
    for arguments in ["--hours 1", "R2 R2 --hours 1", "R2 --hours=-1", "R2"] {
      outcome = run_on("2026-12-01", "plan --until 2026-12-20 {arguments}")
      expect outcome.exit_code == 2 and outcome.stdout == ""
    }

    expect read_file("ledger.csv") == header + spare_rope
  })
}

test "--weekdays moves a Saturday's visit to Friday, with Friday's hours" with scenarios {
  with_yard(example_rules, header + yard_parts, () => {
    expect run_on(
      "2026-12-01",
      "plan M1 W2 R2 --from 2027-01-11 --until 2027-04-02 --hours 348.5 --weekdays",
    )
      == printed("""
        The kit passes with 1 site visit. The rental is for 348.5 hours and 1 assembly, from 2027-01-11 until 2027-04-02.

        PART  KIND   WHERE  SERVICE   HOURS      ASSEMBLIES  SINCE       DUE ON      STATUS
        M1    mast   yard   bolts     615.5      3/4         2026-03-02  2027-03-02  planned
        M1    mast   yard   welds     615.5      3/12        2026-03-02  2030-03-02  lasts
        W2    winch  yard   oil       85.5/250   1           2026-09-01  2027-03-01  planned
        W2    winch  yard   overhaul  85.5/2000  1           2026-09-01  2029-09-01  lasts
        R2    rope   yard   inspect   0/200      0           2026-11-30  2027-02-28  planned

        DATE        WHERE  RENTAL HOURS  PART  SERVICE
        2027-01-11  yard   0             W2    oil
        2027-02-26  site   195.5         M1    bolts
        2027-02-26  site   195.5         W2    oil
        2027-02-26  site   195.5         R2    inspect
        """)
    expect read_file("ledger.csv") == header + yard_parts
  })
}

test "--weekdays moves a Sunday's visit, and leaves those on weekdays" with scenarios {
  with_yard(site_rope_rules, header + spare_rope, () => {
    expect run_on(
      "2026-12-01",
      "plan R2 --from 2026-12-07 --until 2027-05-14 --hours 715.5 --weekdays",
    )
      == printed("""
        The kit passes with 3 site visits. The rental is for 715.5 hours and 1 assembly, from 2026-12-07 until 2027-05-14.

        PART  KIND  WHERE  SERVICE  HOURS  ASSEMBLIES  SINCE       DUE ON      STATUS
        R2    rope  yard   inspect  0/200  0           2026-11-30  2027-02-28  planned

        DATE        WHERE  RENTAL HOURS  PART  SERVICE
        2027-01-20  site   198           R2    inspect
        2027-03-05  site   396           R2    inspect
        2027-04-16  site   585           R2    inspect
        """)
    expect read_file("ledger.csv") == header + spare_rope
  })
}

test "the first day's jobs are done in the yard, even on a Saturday" with scenarios {
  with_yard(example_rules, header + yard_parts, () => {
    expect run_on(
      "2026-12-01",
      "plan W2 R2 --from 2026-12-05 --until 2027-02-05 --hours 504 --weekdays",
    )
      == printed("""
        The kit passes with 2 site visits. The rental is for 504 hours and 1 assembly, from 2026-12-05 until 2027-02-05.

        PART  KIND   WHERE  SERVICE   HOURS      ASSEMBLIES  SINCE       DUE ON      STATUS
        W2    winch  yard   oil       85.5/250   1           2026-09-01  2027-03-01  planned
        W2    winch  yard   overhaul  85.5/2000  1           2026-09-01  2029-09-01  lasts
        R2    rope   yard   inspect   0/200      0           2026-11-30  2027-02-28  planned

        DATE        WHERE  RENTAL HOURS  PART  SERVICE
        2026-12-05  yard   0             W2    oil
        2026-12-30  site   200           W2    oil
        2026-12-30  site   200           R2    inspect
        2027-01-22  site   384           W2    oil
        2027-01-22  site   384           R2    inspect
        """)
    expect read_file("ledger.csv") == header + yard_parts
  })
}

test "the jobs are chosen for the new dates" with scenarios {
  winch = "2026-09-01 08:00,new,W3,,,,winch,\n2026-11-02 08:00,used,W3,,55,1,,\n"
  with_yard(example_rules, header + yard_parts + winch, () => {
    expect run_on(
      "2026-12-01",
      "plan W3 R2 --from 2026-12-07 --until 2027-01-29 --hours 324 --weekdays",
    )
      == printed("""
        The kit passes with 1 site visit. The rental is for 324 hours and 1 assembly, from 2026-12-07 until 2027-01-29.

        PART  KIND   WHERE  SERVICE   HOURS    ASSEMBLIES  SINCE       DUE ON      STATUS
        W3    winch  yard   oil       55/250   1           2026-09-01  2027-03-01  planned
        W3    winch  yard   overhaul  55/2000  1           2026-09-01  2029-09-01  lasts
        R2    rope   yard   inspect   0/200    0           2026-11-30  2027-02-28  planned

        DATE        WHERE  RENTAL HOURS  PART  SERVICE
        2027-01-08  site   192           W3    oil
        2027-01-08  site   192           R2    inspect
        """)
    expect run_on("2026-12-01", "plan W3 R2 --from 2026-12-07 --until 2027-01-29 --hours 324")
      == printed("""
        The kit passes with 1 site visit. The rental is for 324 hours and 1 assembly, from 2026-12-07 until 2027-01-29.

        PART  KIND   WHERE  SERVICE   HOURS    ASSEMBLIES  SINCE       DUE ON      STATUS
        W3    winch  yard   oil       55/250   1           2026-09-01  2027-03-01  planned
        W3    winch  yard   overhaul  55/2000  1           2026-09-01  2029-09-01  lasts
        R2    rope   yard   inspect   0/200    0           2026-11-30  2027-02-28  planned

        DATE        WHERE  RENTAL HOURS  PART  SERVICE
        2026-12-07  yard   0             W3    oil
        2027-01-09  site   198           W3    oil
        2027-01-09  site   198           R2    inspect
        """)
    expect read_file("ledger.csv") == header + yard_parts + winch
  })
}

test "a visit that can't move says weekend, and still counts" with scenarios {
  with_yard(placed_header + "rope,look,24,,,,site\n", header + spare_rope, () => {
    expect run_on(
      "2026-12-01",
      "plan R2 --from 2026-12-03 --until 2026-12-07 --hours 100 --weekdays",
    )
      == printed("""
        The kit passes with 4 site visits. The rental is for 100 hours and 1 assembly, from 2026-12-03 until 2026-12-07.

        PART  KIND  WHERE  SERVICE  HOURS  ASSEMBLIES  SINCE       DUE ON  STATUS
        R2    rope  yard   look     0/24   0           2026-11-30  -       planned

        DATE        WHERE    RENTAL HOURS  PART  SERVICE
        2026-12-04  site     20            R2    look
        2026-12-05  weekend  40            R2    look
        2026-12-06  weekend  60            R2    look
        2026-12-07  site     80            R2    look
        """)
    expect run_on(
      "2026-12-01",
      "plan R2 --from 2026-12-04 --until 2026-12-07 --hours 48 --weekdays",
    )
      == printed("""
        The kit passes with 1 site visit. The rental is for 48 hours and 1 assembly, from 2026-12-04 until 2026-12-07.

        PART  KIND  WHERE  SERVICE  HOURS  ASSEMBLIES  SINCE       DUE ON  STATUS
        R2    rope  yard   look     0/24   0           2026-11-30  -       planned

        DATE        WHERE    RENTAL HOURS  PART  SERVICE
        2026-12-06  weekend  24            R2    look
        """)
    expect read_file("ledger.csv") == header + spare_rope
  })
}

test "a kit that fails gets no jobs with --weekdays either" with scenarios {
  with_yard(example_rules, header + yard_parts, () => {
    expect run_on(
      "2026-12-01",
      "plan W2 R2 --from 2027-01-11 --until 2027-12-10 --hours 1914.51 --weekdays",
    )
      == CommandResult {
        exit_code: 1,
        stdout: """
          The kit fails on W2. The rental is for 1914.51 hours and 1 assembly, from 2027-01-11 until 2027-12-10.

          PART  KIND   WHERE  SERVICE   HOURS      ASSEMBLIES  SINCE       DUE ON      STATUS
          W2    winch  yard   oil       85.5/250   1           2026-09-01  2027-03-01  planned
          W2    winch  yard   overhaul  85.5/2000  1           2026-09-01  2029-09-01  runs out: hours
          R2    rope   yard   inspect   0/200      0           2026-11-30  2027-02-28  planned

          """,
      }

    expect read_file("ledger.csv") == header + yard_parts
  })
}

// If only the weekend visits moved, the rope would work 201.2 hours from 26 February to 15 April.
test "a visit that moves brings the next one forward, if a part wouldn't last" with scenarios {
  with_yard(example_rules, header + yard_parts, () => {
    outcome = run_on(
      "2026-12-01",
      "plan M1 W2 R2 --from 2027-01-11 --until 2027-12-10 --hours 1400 --weekdays",
    )
    expect outcome.exit_code == 0
    expect outcome.stdout.starts_with("The kit passes with 7 site visits. ")
    expect outcome.stdout.lines().filter(line => line.ends_with(" R2    inspect")) == [
      "2027-02-26  site   192.81        R2    inspect",
      "2027-04-14  site   389.82        R2    inspect",
      "2027-05-31  site   586.82        R2    inspect",
      "2027-07-16  site   779.64        R2    inspect",
      "2027-09-01  site   976.64        R2    inspect",
      "2027-10-18  site   1173.65       R2    inspect",
      "2027-12-03  site   1366.46       R2    inspect",
    ]
    expect read_file("ledger.csv") == header + yard_parts
  })
}

test "--weekdays takes no value, and only plan takes it" with scenarios {
  with_yard(site_rope_rules, header + spare_rope, () => {
    expect run_on("2026-12-01", "plan --weekdays R2 --until 2026-12-20 --hours 1").exit_code == 0
    write_file("none.csv", header)
    for command in ["record none.csv", "due", "show", "check R2 --until 2026-12-20 --hours 1"] {
      expect run_on("2026-12-01", command).exit_code == 0
      outcome = run_on("2026-12-01", "{command} --weekdays")
      expect outcome.exit_code == 2 and outcome.stdout == ""
    }

    outcome =
      run_on("2026-12-01", "plan R2 --until 2026-12-20 --hours 1 --weekdays={each("true", "5")}")
    expect outcome.exit_code == 2 and outcome.stdout == ""
    expect read_file("ledger.csv") == header + spare_rope
  })
}

test "--weekdays changes no refusal" with scenarios {
  arguments =
    each("R2 --hours 480.01", "R9 --hours 1", "R2 --from 2026-11-30 --hours 1", "R2 R2 --hours 1")
  with_yard(site_rope_rules, header + spare_rope, () => {
    without = run_on("2026-12-01", "plan {arguments} --until 2026-12-20")
    expect without.exit_code == 2
    expect run_on("2026-12-01", "plan {arguments} --until 2026-12-20 --weekdays") == without
    expect read_file("ledger.csv") == header + spare_rope
  })
}

test "no command answers for a day before the ledger's last record, or with no ledger"
    with scenarios {
  command = each(
    "due",
    "show",
    "check W2 --until 2026-06-30 --hours 1",
    "plan W2 --until 2026-06-30 --hours 1",
  )
  with_sample_yard(() => {
    expect run_on("2026-02-01", command).exit_code == 0
    expect run_on("2026-01-31", command)
      == refused_with("2026-02-01 08:00 reading of 5100 on TC1: that's after today, 2026-01-31")
    write_file("other/rules.csv", samples.rules_csv)
    expect run_on("2026-06-01", "--yard other {command}")
      == refused_with("other/ledger.csv: no such file or folder")
  })
}

// The simulated clock starts on 2027-03-01, just after 09:00 UTC.
test "today is the date in the computer's own time zone" with scenarios {
  (rule, today) = each(("UTC", "2027-03-01"), ("HST10", "2027-02-28"), ("XYZ-15", "2027-03-02"))
  with_yard(samples.rules_csv, header, () => {
    expect run_command("TZ={rule} due --days 0").stdout
      .starts_with("0 due, and 0 coming due by {today} ")
  })
}
