// How `plan --weekdays` keeps visits off weekends.
import server/scenarios { CommandResult, read_file, write_file }
import ../main { printed, run_on, with_yard }
import ../samples { example_rules, header, placed_header, site_rope_rules, spare_rope, yard_parts }

test "--weekdays moves a Saturday's visit to Friday, with Friday's hours" with scenarios {
  with_yard(example_rules, header + yard_parts, () => {
    expect run_on(
      "2026-12-01",
      "plan M1 W2 R2 --from 2027-01-11 --until 2027-04-02 --hours 348.5 --weekdays",
    )
      == printed("""
        The kit passes with 1 site visit. The rental is for 348.5 hours and 1 assembly, from 2027-01-11 until 2027-04-02.

        PART  KIND   WHERE  SERVICE   HOURS      ASSEMBLIES  SINCE       DUE ON      STATUS
        M1    mast   yard   bolts     615.5      3/4         2026-03-02  2027-03-02  planned
        M1    mast   yard   welds     615.5      3/12        2026-03-02  2030-03-02  lasts
        W2    winch  yard   oil       85.5/250   1           2026-09-01  2027-03-01  planned
        W2    winch  yard   overhaul  85.5/2000  1           2026-09-01  2029-09-01  lasts
        R2    rope   yard   inspect   0/200      0           2026-11-30  2027-02-28  planned

        DATE        WHERE  RENTAL HOURS  PART  SERVICE
        2027-01-11  yard   0             W2    oil
        2027-02-26  site   195.5         M1    bolts
        2027-02-26  site   195.5         W2    oil
        2027-02-26  site   195.5         R2    inspect
        """)
    expect read_file("ledger.csv") == header + yard_parts
  })
}

test "--weekdays moves a Sunday's visit, and leaves those on weekdays" with scenarios {
  with_yard(site_rope_rules, header + spare_rope, () => {
    expect run_on(
      "2026-12-01",
      "plan R2 --from 2026-12-07 --until 2027-05-14 --hours 715.5 --weekdays",
    )
      == printed("""
        The kit passes with 3 site visits. The rental is for 715.5 hours and 1 assembly, from 2026-12-07 until 2027-05-14.

        PART  KIND  WHERE  SERVICE  HOURS  ASSEMBLIES  SINCE       DUE ON      STATUS
        R2    rope  yard   inspect  0/200  0           2026-11-30  2027-02-28  planned

        DATE        WHERE  RENTAL HOURS  PART  SERVICE
        2027-01-20  site   198           R2    inspect
        2027-03-05  site   396           R2    inspect
        2027-04-16  site   585           R2    inspect
        """)
    expect read_file("ledger.csv") == header + spare_rope
  })
}

test "the first day's jobs are done in the yard, even on a Saturday" with scenarios {
  with_yard(example_rules, header + yard_parts, () => {
    expect run_on(
      "2026-12-01",
      "plan W2 R2 --from 2026-12-05 --until 2027-02-05 --hours 504 --weekdays",
    )
      == printed("""
        The kit passes with 2 site visits. The rental is for 504 hours and 1 assembly, from 2026-12-05 until 2027-02-05.

        PART  KIND   WHERE  SERVICE   HOURS      ASSEMBLIES  SINCE       DUE ON      STATUS
        W2    winch  yard   oil       85.5/250   1           2026-09-01  2027-03-01  planned
        W2    winch  yard   overhaul  85.5/2000  1           2026-09-01  2029-09-01  lasts
        R2    rope   yard   inspect   0/200      0           2026-11-30  2027-02-28  planned

        DATE        WHERE  RENTAL HOURS  PART  SERVICE
        2026-12-05  yard   0             W2    oil
        2026-12-30  site   200           W2    oil
        2026-12-30  site   200           R2    inspect
        2027-01-22  site   384           W2    oil
        2027-01-22  site   384           R2    inspect
        """)
    expect read_file("ledger.csv") == header + yard_parts
  })
}

test "the jobs are chosen for the new dates" with scenarios {
  winch = "2026-09-01 08:00,new,W3,,,,winch,\n2026-11-02 08:00,used,W3,,55,1,,\n"
  with_yard(example_rules, header + yard_parts + winch, () => {
    expect run_on(
      "2026-12-01",
      "plan W3 R2 --from 2026-12-07 --until 2027-01-29 --hours 324 --weekdays",
    )
      == printed("""
        The kit passes with 1 site visit. The rental is for 324 hours and 1 assembly, from 2026-12-07 until 2027-01-29.

        PART  KIND   WHERE  SERVICE   HOURS    ASSEMBLIES  SINCE       DUE ON      STATUS
        W3    winch  yard   oil       55/250   1           2026-09-01  2027-03-01  planned
        W3    winch  yard   overhaul  55/2000  1           2026-09-01  2029-09-01  lasts
        R2    rope   yard   inspect   0/200    0           2026-11-30  2027-02-28  planned

        DATE        WHERE  RENTAL HOURS  PART  SERVICE
        2027-01-08  site   192           W3    oil
        2027-01-08  site   192           R2    inspect
        """)
    expect run_on("2026-12-01", "plan W3 R2 --from 2026-12-07 --until 2027-01-29 --hours 324")
      == printed("""
        The kit passes with 1 site visit. The rental is for 324 hours and 1 assembly, from 2026-12-07 until 2027-01-29.

        PART  KIND   WHERE  SERVICE   HOURS    ASSEMBLIES  SINCE       DUE ON      STATUS
        W3    winch  yard   oil       55/250   1           2026-09-01  2027-03-01  planned
        W3    winch  yard   overhaul  55/2000  1           2026-09-01  2029-09-01  lasts
        R2    rope   yard   inspect   0/200    0           2026-11-30  2027-02-28  planned

        DATE        WHERE  RENTAL HOURS  PART  SERVICE
        2026-12-07  yard   0             W3    oil
        2027-01-09  site   198           W3    oil
        2027-01-09  site   198           R2    inspect
        """)
    expect read_file("ledger.csv") == header + yard_parts + winch
  })
}

test "a visit that can't move says weekend, and still counts" with scenarios {
  with_yard(placed_header + "rope,look,24,,,,site\n", header + spare_rope, () => {
    expect run_on(
      "2026-12-01",
      "plan R2 --from 2026-12-03 --until 2026-12-07 --hours 100 --weekdays",
    )
      == printed("""
        The kit passes with 4 site visits. The rental is for 100 hours and 1 assembly, from 2026-12-03 until 2026-12-07.

        PART  KIND  WHERE  SERVICE  HOURS  ASSEMBLIES  SINCE       DUE ON  STATUS
        R2    rope  yard   look     0/24   0           2026-11-30  -       planned

        DATE        WHERE    RENTAL HOURS  PART  SERVICE
        2026-12-04  site     20            R2    look
        2026-12-05  weekend  40            R2    look
        2026-12-06  weekend  60            R2    look
        2026-12-07  site     80            R2    look
        """)
    expect run_on(
      "2026-12-01",
      "plan R2 --from 2026-12-04 --until 2026-12-07 --hours 48 --weekdays",
    )
      == printed("""
        The kit passes with 1 site visit. The rental is for 48 hours and 1 assembly, from 2026-12-04 until 2026-12-07.

        PART  KIND  WHERE  SERVICE  HOURS  ASSEMBLIES  SINCE       DUE ON  STATUS
        R2    rope  yard   look     0/24   0           2026-11-30  -       planned

        DATE        WHERE    RENTAL HOURS  PART  SERVICE
        2026-12-06  weekend  24            R2    look
        """)
    expect read_file("ledger.csv") == header + spare_rope
  })
}

test "a kit that fails gets no jobs with --weekdays either" with scenarios {
  with_yard(example_rules, header + yard_parts, () => {
    expect run_on(
      "2026-12-01",
      "plan W2 R2 --from 2027-01-11 --until 2027-12-10 --hours 1914.51 --weekdays",
    )
      == CommandResult {
        exit_code: 1,
        stdout: """
          The kit fails on W2. The rental is for 1914.51 hours and 1 assembly, from 2027-01-11 until 2027-12-10.

          PART  KIND   WHERE  SERVICE   HOURS      ASSEMBLIES  SINCE       DUE ON      STATUS
          W2    winch  yard   oil       85.5/250   1           2026-09-01  2027-03-01  planned
          W2    winch  yard   overhaul  85.5/2000  1           2026-09-01  2029-09-01  runs out: hours
          R2    rope   yard   inspect   0/200      0           2026-11-30  2027-02-28  planned

          """,
      }

    expect read_file("ledger.csv") == header + yard_parts
  })
}

// If only the weekend visits moved, the rope would work 201.2 hours from 26 February to 15 April.
test "a visit that moves brings the next one forward, if a part wouldn't last" with scenarios {
  with_yard(example_rules, header + yard_parts, () => {
    outcome = run_on(
      "2026-12-01",
      "plan M1 W2 R2 --from 2027-01-11 --until 2027-12-10 --hours 1400 --weekdays",
    )
    expect outcome.exit_code == 0
    expect outcome.stdout.starts_with("The kit passes with 7 site visits. ")
    expect outcome.stdout.lines().filter(line => line.ends_with(" R2    inspect")) == [
      "2027-02-26  site   192.81        R2    inspect",
      "2027-04-14  site   389.82        R2    inspect",
      "2027-05-31  site   586.82        R2    inspect",
      "2027-07-16  site   779.64        R2    inspect",
      "2027-09-01  site   976.64        R2    inspect",
      "2027-10-18  site   1173.65       R2    inspect",
      "2027-12-03  site   1366.46       R2    inspect",
    ]
    expect read_file("ledger.csv") == header + yard_parts
  })
}

test "--weekdays takes no value, and only plan takes it" with scenarios {
  with_yard(site_rope_rules, header + spare_rope, () => {
    expect run_on("2026-12-01", "plan --weekdays R2 --until 2026-12-20 --hours 1").exit_code == 0
    write_file("none.csv", header)
    for command in ["record none.csv", "due", "show", "check R2 --until 2026-12-20 --hours 1"] {
      expect run_on("2026-12-01", command).exit_code == 0
      outcome = run_on("2026-12-01", "{command} --weekdays")
      expect outcome.exit_code == 2 and outcome.stdout == ""
    }

    outcome =
      run_on("2026-12-01", "plan R2 --until 2026-12-20 --hours 1 --weekdays={each("true", "5")}")
    expect outcome.exit_code == 2 and outcome.stdout == ""
    expect read_file("ledger.csv") == header + spare_rope
  })
}

test "--weekdays changes no refusal" with scenarios {
  arguments =
    each("R2 --hours 480.01", "R9 --hours 1", "R2 --from 2026-11-30 --hours 1", "R2 R2 --hours 1")
  with_yard(site_rope_rules, header + spare_rope, () => {
    without = run_on("2026-12-01", "plan {arguments} --until 2026-12-20")
    expect without.exit_code == 2
    expect run_on("2026-12-01", "plan {arguments} --until 2026-12-20 --weekdays") == without
    expect read_file("ledger.csv") == header + spare_rope
  })
}
