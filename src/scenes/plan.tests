// The verdicts and jobs of `plan`.
import server/scenarios { CommandResult, read_file }
import ../main { printed, refused_with, run_on, with_yard }
import ../samples { example_rules, header, placed_header, site_rope_rules, spare_rope, yard_parts }

// W1 is still on TC1, and R1 came off it after its last reading.
const crane_parts = """
  2026-10-30 08:00,new,R1,,,,rope,
  2026-09-01 08:00,new,W1,,,,winch,
  2026-11-02 07:00,reading,,TC1,5000,,,
  2026-11-02 07:00,fit,R1,TC1,,,,
  2026-11-02 07:00,fit,W1,TC1,,,,
  2026-11-09 17:00,reading,,TC1,5056,,,
  2026-11-20 12:00,remove,R1,TC1,,,,

  """

test "a kit that fails a check passes with site visits" with scenarios {
  with_yard(example_rules, header + yard_parts, () => {
    expect run_on("2026-12-01", "check M1 W2 R2 --until 2027-12-10 --hours 1400") == CommandResult {
      exit_code: 1,
      stdout: """
        The kit fails on M1, W2, R2. The rental is for 1400 hours and 1 assembly, until 2027-12-10.

        PART  KIND   WHERE  SERVICE   HOURS      ASSEMBLIES  SINCE       DUE ON      STATUS
        M1    mast   yard   bolts     615.5      3/4         2026-03-02  2027-03-02  runs out: months
        M1    mast   yard   welds     615.5      3/12        2026-03-02  2030-03-02  lasts
        W2    winch  yard   oil       85.5/250   1           2026-09-01  2027-03-01  runs out: hours, months
        W2    winch  yard   overhaul  85.5/2000  1           2026-09-01  2029-09-01  lasts
        R2    rope   yard   inspect   0/200      0           2026-11-30  2027-02-28  runs out: hours, months

        """,
    }

    expect run_on("2026-12-01", "plan M1 W2 R2 --from 2027-01-11 --until 2027-12-10 --hours 1400")
      == printed("""
        The kit passes with 7 site visits. The rental is for 1400 hours and 1 assembly, from 2027-01-11 until 2027-12-10.

        PART  KIND   WHERE  SERVICE   HOURS      ASSEMBLIES  SINCE       DUE ON      STATUS
        M1    mast   yard   bolts     615.5      3/4         2026-03-02  2027-03-02  planned
        M1    mast   yard   welds     615.5      3/12        2026-03-02  2030-03-02  lasts
        W2    winch  yard   oil       85.5/250   1           2026-09-01  2027-03-01  planned
        W2    winch  yard   overhaul  85.5/2000  1           2026-09-01  2029-09-01  lasts
        R2    rope   yard   inspect   0/200      0           2026-11-30  2027-02-28  planned

        DATE        WHERE  RENTAL HOURS  PART  SERVICE
        2027-01-11  yard   0             W2    oil
        2027-02-27  site   197           M1    bolts
        2027-02-27  site   197           W2    oil
        2027-02-27  site   197           R2    inspect
        2027-04-15  site   394.01        W2    oil
        2027-04-15  site   394.01        R2    inspect
        2027-06-01  site   591.01        W2    oil
        2027-06-01  site   591.01        R2    inspect
        2027-07-18  site   788.02        W2    oil
        2027-07-18  site   788.02        R2    inspect
        2027-09-03  site   985.02        W2    oil
        2027-09-03  site   985.02        R2    inspect
        2027-10-20  site   1182.03       W2    oil
        2027-10-20  site   1182.03       R2    inspect
        2027-12-06  site   1379.04       R2    inspect
        """)
    expect read_file("ledger.csv") == header + yard_parts
  })
}

test "a plan starts today, and may use up a limit exactly" with scenarios {
  with_yard(site_rope_rules, header + spare_rope, () => {
    expect run_on("2026-12-01", "plan R2 --until 2027-01-19 --hours 400") == printed("""
      The kit passes with 1 site visit. The rental is for 400 hours and 1 assembly, from 2026-12-01 until 2027-01-19.

      PART  KIND  WHERE  SERVICE  HOURS  ASSEMBLIES  SINCE       DUE ON      STATUS
      R2    rope  yard   inspect  0/200  0           2026-11-30  2027-02-28  planned

      DATE        WHERE  RENTAL HOURS  PART  SERVICE
      2026-12-26  site   200           R2    inspect
      """)
    expect read_file("ledger.csv") == header + spare_rope
  })
}

test "a planned job restarts the services that it includes, and stands in for them" with scenarios {
  rules = """
    winch,grease,,1,,,site
    winch,oil,,2,,grease,site
    winch,brakes,,4,,oil,site
    jib,pins,,12,,,
    """
  winch = "2026-11-30 08:00,new,W3,,,,winch,"
  with_yard(placed_header + rules, header + winch, () => {
    expect run_on("2026-12-01", "plan W3 --from 2026-12-31 --until 2027-04-28 --hours 0")
      == printed("""
        The kit passes with 4 site visits. The rental is for 0 hours and 1 assembly, from 2026-12-31 until 2027-04-28.

        PART  KIND   WHERE  SERVICE  HOURS  ASSEMBLIES  SINCE       DUE ON      STATUS
        W3    winch  yard   grease   0      0           2026-11-30  2026-12-30  planned
        W3    winch  yard   oil      0      0           2026-11-30  2027-01-30  planned
        W3    winch  yard   brakes   0      0           2026-11-30  2027-03-30  planned

        DATE        WHERE  RENTAL HOURS  PART  SERVICE
        2026-12-31  yard   0             W3    oil
        2027-01-31  site   0             W3    grease
        2027-02-28  site   0             W3    oil
        2027-03-28  site   0             W3    brakes
        2027-04-28  site   0             W3    grease

        No part is of these kinds in rules.csv: jib
        """)
    expect read_file("ledger.csv") == header + winch
  })
}

test "a job in the yard settles a missing reading, and isn't a visit" with scenarios {
  with_yard(example_rules, header + yard_parts + crane_parts, () => {
    expect run_on("2026-12-01", "plan R1 M1 --until 2026-12-20 --hours 100 --assemblies 2")
      == printed("""
        The kit passes with 0 site visits. The rental is for 100 hours and 2 assemblies, from 2026-12-01 until 2026-12-20.

        PART  KIND  WHERE  SERVICE  HOURS    ASSEMBLIES  SINCE       DUE ON      STATUS
        R1    rope  yard   inspect  56+/200  1           2026-10-30  2027-01-30  planned
        M1    mast  yard   bolts    615.5    3/4         2026-03-02  2027-03-02  planned
        M1    mast  yard   welds    615.5    3/12        2026-03-02  2030-03-02  lasts

        + Hours aren't counted beyond a crane's last reading:
          TC1 was last read at 2026-11-09 17:00

        DATE        WHERE  RENTAL HOURS  PART  SERVICE
        2026-12-01  yard   0             R1    inspect
        2026-12-01  yard   0             M1    bolts
        """)
    expect read_file("ledger.csv") == header + yard_parts + crane_parts
  })
}

test "a plan fails on a workshop service, a whole limit or a part on a crane" with scenarios {
  with_yard(example_rules, header + yard_parts + crane_parts, () => {
    expect run_on(
      "2026-12-01",
      "plan R2 W2 M1 W1 --from 2027-01-11 --until 2027-12-10 --hours 1914.51 --assemblies 5",
    )
      == CommandResult {
        exit_code: 1,
        stdout: """
          The kit fails on W2, M1, W1. The rental is for 1914.51 hours and 5 assemblies, from 2027-01-11 until 2027-12-10.

          PART  KIND   WHERE  SERVICE   HOURS      ASSEMBLIES  SINCE       DUE ON      STATUS
          R2    rope   yard   inspect   0/200      0           2026-11-30  2027-02-28  planned
          W2    winch  yard   oil       85.5/250   1           2026-09-01  2027-03-01  planned
          W2    winch  yard   overhaul  85.5/2000  1           2026-09-01  2029-09-01  runs out: hours
          M1    mast   yard   bolts     615.5      3/4         2026-03-02  2027-03-02  runs out: months, assemblies
          M1    mast   yard   welds     615.5      3/12        2026-03-02  2030-03-02  lasts
          W1    winch  TC1    oil       56+/250    1           2026-09-01  2027-03-01  still on TC1; runs out: hours, months
          W1    winch  TC1    overhaul  56+/2000   1           2026-09-01  2029-09-01  still on TC1

          + Hours aren't counted beyond a crane's last reading:
            TC1 was last read at 2026-11-09 17:00

          """,
      }

    expect read_file("ledger.csv") == header + yard_parts + crane_parts
  })
}

test "a kit or a rental that makes no sense gets no plan" with scenarios {
  with_yard(site_rope_rules, header + spare_rope, () => {
    expect run_on("2026-12-01", "plan R2 --from 2026-12-11 --until 2026-12-20 --hours 240.01")
      == refused_with("--hours averages more than 24 hours a day over 10 days")
    expect run_on("2026-12-01", "plan R2 R9 --until 2026-12-20 --hours 1")
      == refused_with("there's no part named R9")
    expect run_on("2026-12-01", "plan R2 --from 2026-11-30 --until 2026-12-20 --hours 1")
      == refused_with("--from is before today, 2026-12-01")
    for arguments in ["--hours 1", "R2 R2 --hours 1", "R2 --hours=-1", "R2"] {
      outcome = run_on("2026-12-01", "plan --until 2026-12-20 {arguments}")
      expect outcome.exit_code == 2 and outcome.stdout == ""
    }

    expect read_file("ledger.csv") == header + spare_rope
  })
}
