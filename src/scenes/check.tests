// The verdicts of `check`.
import server/scenarios { CommandResult, write_file }
import ../main { printed, refused_with, run_on, with_sample_yard, with_yard }
import ../samples { autumn, example_rules, header, winter }

test "check exits with 0 for a kit that lasts, and 1 for one that may not" with scenarios {
  with_sample_yard(() => {
    expect run_on("2026-06-01", "check W2 --until 2026-06-30 --hours 250") == printed("""
      The kit passes. The rental is for 250 hours and 1 assembly, until 2026-06-30.

      PART  KIND   WHERE  SERVICE   HOURS   ASSEMBLIES  SINCE       DUE ON      STATUS
      W2    winch  yard   oil       0/250   0           2026-01-01  2026-07-01  lasts
      W2    winch  yard   overhaul  0/1000  0           2026-01-01  2028-01-01  lasts
      """)

    write_file("more.csv", header + "2026-02-10 08:00,remove,W1,TC1,,,,")
    expect run_on("2026-06-01", "record more.csv").exit_code == 0
    failed = run_on("2026-06-01", "check W1 M1 --until 2026-07-01 --hours 151 --assemblies 2")
    expect failed.exit_code == 1
    expect failed.stdout == """
      The kit fails on W1, M1. The rental is for 151 hours and 2 assemblies, until 2026-07-01.

      PART  KIND   WHERE  SERVICE   HOURS      ASSEMBLIES  SINCE       DUE ON      STATUS
      W1    winch  yard   oil       100+/250   1           2026-01-01  2026-07-01  runs out: hours, months
      W1    winch  yard   overhaul  100+/1000  1           2026-01-01  2028-01-01  needs a reading
      M1    mast   TC1    bolts     100+       1/2         2026-01-01  2027-01-01  still on TC1; runs out: assemblies

      + Hours aren't counted beyond a crane's last reading:
        TC1 was last read at 2026-02-01 08:00

      """
  })
}

test "a kit fails on just its unread and retired parts, in the order given" with scenarios {
  with_yard(example_rules, header + autumn + winter, () => {
    failed = run_on("2027-01-07", "check W3 W2 W1 --until 2027-02-27 --hours 100")
    expect failed == CommandResult {
      exit_code: 1,
      stdout: """
        The kit fails on W2, W1. The rental is for 100 hours and 1 assembly, until 2027-02-27.

        PART  KIND   WHERE    SERVICE   HOURS       ASSEMBLIES  SINCE       DUE ON      STATUS
        W3    winch  yard     oil       150/250     1           2026-08-31  2027-02-28  lasts
        W3    winch  yard     overhaul  380/2000    2           2026-03-02  2029-03-02  lasts
        W2    winch  yard     oil       130+/250    2           2026-09-01  2027-03-01  needs a reading
        W2    winch  yard     overhaul  130+/2000   2           2026-09-01  2029-09-01  needs a reading
        W1    winch  retired  oil       0/250       0           2026-11-13  2027-05-13  retired
        W1    winch  retired  overhaul  215.5/2000  1           2026-09-01  2029-09-01  retired

        + Hours aren't counted beyond a crane's last reading:
          TC1 was last read at 2026-12-18 17:00

        """,
    }
  })
}

test "a kit or a rental that makes no sense gets no verdict" with scenarios {
  with_sample_yard(() => {
    expect run_on("2026-06-01", "check W2 W9 --until 2026-06-30 --hours 1")
      == refused_with("there's no part named W9")
    expect run_on("2026-06-01", "check W2 --until 2026-05-31 --hours 1")
      == refused_with("--until is before today, 2026-06-01")
    for arguments in ["--hours 1", "W2 W2 --hours 1", "W2 --hours=-1", "W2"] {
      outcome = run_on("2026-06-01", "check --until 2026-06-30 {arguments}")
      expect outcome.exit_code == 2 and outcome.stdout == ""
    }
  })
}

test "due and check look ahead by just the number of assemblies that's given" with scenarios {
  with_sample_yard(() => {
    write_file("rules.csv", "kind,service,assemblies\nwinch,pins,\nmast,bolts,4\n")
    write_file("more.csv", header + "2026-02-10 08:00,remove,M1,TC1,,,,")
    expect run_on("2026-06-01", "record more.csv").exit_code == 0

    // M1 has had one assembly of its four, and the winches have no limits.
    for count in 0..=5 {
      expect run_on("2026-06-01", "due --assemblies {count}").stdout
        .starts_with("0 due, and {if count >= 3 { 1 } else { 0 }} coming due")
      expect run_on(
        "2026-06-01",
        "check M1 W2 --until 2099-01-01 --hours 9999 --assemblies {count}",
      ).exit_code == if count <= 3 { 0 } else { 1 }
    }
  })
}

test "a rental may end today" with scenarios {
  with_sample_yard(() => {
    expect run_on("2026-06-01", "check W2 --until 2026-06-01 --hours 8").stdout
      .starts_with("The kit passes. The rental is for 8 hours and 1 assembly, until 2026-06-01.")
    expect run_on("2026-07-01", "check W2 --until 2026-07-01 --hours 0").exit_code == 1
  })
}

test "a retired part fails a kit, is never due, and keeps its name" with scenarios {
  with_sample_yard(() => {
    write_file(
      "more.csv",
      header + "2026-01-01 08:00,used,W2,,250,1,,\n2026-01-02 08:00,retire,W2,,,,,",
    )
    expect run_on("2026-06-01", "record more.csv").exit_code == 0
    expect run_on("2026-06-01", "check W2 --until 2026-06-01 --hours 0") == CommandResult {
      exit_code: 1,
      stdout: """
        The kit fails on W2. The rental is for 0 hours and 1 assembly, until 2026-06-01.

        PART  KIND   WHERE    SERVICE   HOURS     ASSEMBLIES  SINCE       DUE ON      STATUS
        W2    winch  retired  oil       250/250   1           2026-01-01  2026-07-01  retired
        W2    winch  retired  overhaul  250/1000  1           2026-01-01  2028-01-01  retired

        """,
    }

    expect not run_on("2026-06-01", "show W2").stdout.contains("due")

    write_file("again.csv", header + "2026-03-01 08:00,new,W2,,,,winch,")
    expect run_on("2026-06-01", "record again.csv")
      == refused_with("2026-03-01 08:00 new winch W2: W2 was already new at 2026-01-01 08:00")
  })
}
