// What `show` and `due` list.
import server/scenarios { write_file }
import ../main { printed, refused_with, run_on, with_sample_yard, with_yard }
import ../samples { autumn, example_rules, header, rope_rules, unread_rope, winter }

test "show prints each clock, and marks hours that await a reading" with scenarios {
  with_sample_yard(() => {
    write_file(
      "more.csv",
      header + """
        2026-01-01 08:00,used,W2,,250,1,,
        2026-01-01 08:00,new,M2,,,,mast,
        2026-01-02 08:00,retire,M2,,,,,
        """,
    )
    expect run_on("2026-06-01", "record more.csv").exit_code == 0
    expect run_on("2026-06-01", "show") == printed("""
      PART  KIND   WHERE  SERVICE   HOURS      ASSEMBLIES  SINCE       DUE ON      STATUS
      M1    mast   TC1    bolts     100+       1/2         2026-01-01  2027-01-01  -
      W1    winch  TC1    oil       100+/250   1           2026-01-01  2026-07-01  -
      W1    winch  TC1    overhaul  100+/1000  1           2026-01-01  2028-01-01  -
      W2    winch  yard   oil       250/250    1           2026-01-01  2026-07-01  due
      W2    winch  yard   overhaul  250/1000   1           2026-01-01  2028-01-01  -

      + Hours aren't counted beyond a crane's last reading:
        TC1 was last read at 2026-02-01 08:00
      """)
    expect run_on("2026-06-01", "show M2").stdout.contains("M2    mast  retired")
    expect run_on("2026-06-01", "show W1 W9") == refused_with("there's no part named W9")
  })
}

test "show counts a part's past from each service, in the yard that's named" with scenarios {
  with_sample_yard(() => {
    write_file("north/rules.csv", example_rules)
    write_file("north/ledger.csv", header + autumn + winter)
    expect run_on("2027-01-07", "--yard north show") == printed("""
      PART  KIND   WHERE  SERVICE   HOURS      ASSEMBLIES  SINCE       DUE ON      STATUS
      M1    mast   TC1    bolts     660+       4/4         2026-03-02  2027-03-02  due
      M1    mast   TC1    welds     660+       4/12        2026-03-02  2030-03-02  -
      R1    rope   yard   inspect   215.5/200  1           2026-09-01  2026-12-01  due
      W2    winch  yard   oil       130+/250   2           2026-09-01  2027-03-01  -
      W2    winch  yard   overhaul  130+/2000  2           2026-09-01  2029-09-01  -
      W3    winch  yard   oil       150/250    1           2026-08-31  2027-02-28  -
      W3    winch  yard   overhaul  380/2000   2           2026-03-02  2029-03-02  -

      + Hours aren't counted beyond a crane's last reading:
        TC1 was last read at 2026-12-18 17:00
      """)
  })
}

test "due lists what's due, then what's coming, with the limits that cause it" with scenarios {
  with_sample_yard(() => {
    write_file("more.csv", header + "2026-01-01 08:00,used,W2,,250,1,,")
    expect run_on("2026-06-01", "record more.csv").exit_code == 0
    expect run_on("2026-06-01", "due") == printed("""
      1 due, 2 may be due, and 1 coming due by 2026-07-01 or within 50 hours or 1 assembly.

      PART  KIND   WHERE  SERVICE   HOURS      ASSEMBLIES  SINCE       DUE ON      STATUS
      W2    winch  yard   oil       250/250    1           2026-01-01  2026-07-01  due: hours
      W1    winch  TC1    oil       100+/250   1           2026-01-01  2026-07-01  may be due: hours
      W1    winch  TC1    overhaul  100+/1000  1           2026-01-01  2028-01-01  may be due: hours
      M1    mast   TC1    bolts     100+       1/2         2026-01-01  2027-01-01  soon: assemblies

      + Hours aren't counted beyond a crane's last reading:
        TC1 was last read at 2026-02-01 08:00
      """)
    expect run_on("2026-06-01", "due --daily 1") == printed("""
      1 due, and 2 coming due by 2026-07-01 or within 50 hours or 1 assembly.

      PART  KIND   WHERE  SERVICE  HOURS     ASSEMBLIES  SINCE       DUE ON      STATUS
      W2    winch  yard   oil      250/250   1           2026-01-01  2026-07-01  due: hours
      M1    mast   TC1    bolts    100+      1/2         2026-01-01  2027-01-01  soon: assemblies
      W1    winch  TC1    oil      100+/250  1           2026-01-01  2026-07-01  soon: months

      + Hours aren't counted beyond a crane's last reading:
        TC1 was last read at 2026-02-01 08:00
      """)
    expect run_on("2026-06-01", "due --days 0 --hours 150 --assemblies 0 --daily 1").stdout
      .contains("soon: hours\n")
    expect run_on("2026-06-01", "due --days 9999999")
      == refused_with("--days goes beyond the year 9999")
  })
}

test "due looks ahead to the very day and assembly that it's given" with scenarios {
  with_yard(example_rules, header + autumn + winter, () => {
    expect run_on("2027-01-07", "due --days 52 --hours 0 --assemblies 8 --daily 0") == printed("""
      2 due, and 2 coming due by 2027-02-28 or within 0 hours or 8 assemblies.

      PART  KIND   WHERE  SERVICE  HOURS      ASSEMBLIES  SINCE       DUE ON      STATUS
      M1    mast   TC1    bolts    660+       4/4         2026-03-02  2027-03-02  due: assemblies
      R1    rope   yard   inspect  215.5/200  1           2026-09-01  2026-12-01  due: hours, months
      M1    mast   TC1    welds    660+       4/12        2026-03-02  2030-03-02  soon: assemblies
      W3    winch  yard   oil      150/250    1           2026-08-31  2027-02-28  soon: months

      + Hours aren't counted beyond a crane's last reading:
        TC1 was last read at 2026-12-18 17:00
      """)
  })
}

test "an empty list still warns of old readings, and leaves out retired parts" with scenarios {
  with_sample_yard(() => {
    write_file(
      "more.csv",
      header + "2026-01-01 08:00,used,W2,,250,1,,\n2026-01-02 08:00,retire,W2,,,,,",
    )
    expect run_on("2026-06-01", "record more.csv").exit_code == 0
    expect run_on("2026-06-01", "due --days 29 --hours 149.99 --assemblies 0 --daily 1")
      == printed("""
        0 due, and 0 coming due by 2026-06-30 or within 149.99 hours or 0 assemblies.

        + Hours aren't counted beyond a crane's last reading:
          TC1 was last read at 2026-02-01 08:00
        """)
  })
}

test "a part on an unread crane is listed once 12 hours a day would reach its limit"
    with scenarios {
  with_yard(rope_rules, header + unread_rope, () => {
    expect run_on("2026-12-01", "due").stdout.contains(" may be due: hours\n")
    expect run_on("2026-10-20", "due") == printed("""
      0 due, 1 may be due, and 0 coming due by 2026-11-19 or within 50 hours or 1 assembly.

      PART  KIND  WHERE  SERVICE  HOURS    ASSEMBLIES  SINCE       DUE ON      STATUS
      R1    rope  TC1    inspect  56+/200  1           2026-09-01  2027-03-01  may be due: hours

      + Hours aren't counted beyond a crane's last reading:
        TC1 was last read at 2026-10-09 17:00
      """)
    expect run_on("2026-10-19", "due") == printed("""
      0 due, and 0 coming due by 2026-11-18 or within 50 hours or 1 assembly.

      + Hours aren't counted beyond a crane's last reading:
        TC1 was last read at 2026-10-09 17:00
      """)
  })
}

test "the unread days of every crane that a part waits for are added up" with scenarios {
  moves = """
    2026-10-10 12:00,remove,R1,TC1,,,,
    2026-10-14 07:00,reading,,TC2,900,,,
    2026-10-14 07:00,fit,R1,TC2,,,,
    """
  with_yard(rope_rules, header + unread_rope + moves, () => {
    expect run_on("2026-10-17", "due --daily 11.5 --hours 150") == printed("""
      0 due, 1 may be due, and 0 coming due by 2026-11-16 or within 150 hours or 1 assembly.

      PART  KIND  WHERE  SERVICE  HOURS    ASSEMBLIES  SINCE       DUE ON      STATUS
      R1    rope  TC2    inspect  56+/200  2           2026-09-01  2027-03-01  may be due: hours

      + Hours aren't counted beyond a crane's last reading:
        TC1 was last read at 2026-10-09 17:00
        TC2 was last read at 2026-10-14 07:00
      """)
    expect run_on("2026-10-17", "due --daily 11 --hours 150").stdout.contains(" soon: hours\n")
  })
}
