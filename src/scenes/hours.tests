// How hours may be written, in files and in options.
import server/scenarios { read_file, write_file }
import ../main { refused_with, run_on, with_yard }
import ../samples { autumn, example_rules, header, rope_rules, unread_rope }

test "readings of 5.000 and 5.300 aren't taken for 0.3 hours of work" with scenarios {
  with_yard(example_rules, header + autumn, () => {
    write_file(
      "site.csv",
      """
        time,event,part,crane,hours
        2026-12-01 07:00,reading,,TC2,5.000
        2026-12-01 07:00,fit,W2,TC2,
        2026-12-31 17:00,reading,,TC2,5.300
        2026-12-31 17:00,remove,W2,TC2,
        """,
    )
    expect run_on("2027-01-07", "record site.csv")
      == refused_with("site.csv: hours: must be a number with at most 2 decimal places, on line 2")
    expect read_file("ledger.csv") == header + autumn
  })
}

test "a rental of 1.400 hours isn't taken for one of 1.4" with scenarios {
  with_yard(example_rules, header + autumn, () => {
    expect run_on("2027-01-07", "check W1 --until 2027-02-15 --hours 1.400")
      == refused_with("--hours has to be a number with at most 2 decimal places (see --help)")
  })
}

// Every place where hours can be written. Each has `#` for them, in a row of a file or an option.
table Slot    | command: Str                 | file: Str = "" | row: Str = "" {
  reading     | "record site.csv"            | "site.csv"     | "reading,,TC2,#,,,"
  use         | "record site.csv"            | "site.csv"     | "used,W1,,#,0,,"
  withdrawal  | "record --withdraw site.csv" | "site.csv"     | "used,W2,,#,0,,"
  ledger      | "show"                       | "ledger.csv"   | "used,W1,,#,0,,"
  limit       | "show"                       | "rules.csv"    | "winch,brakes,#,,,,"
  hours_ahead | "due --hours #"
  daily       | "due --daily #"
  check       | "check W1 --until 2027-02-15 --hours #"
  plan        | "plan W1 --until 2027-02-15 --hours #"
}

type Whole = Int where 1 <= it <= 23
type Digit = Int where 0 <= it <= 9
type Digits = List<Digit> where it.size <= 2

test "hours are accepted anywhere with up to two digits after the point, and nowhere with more" (
  whole: Whole,
  digits: Digits,
  third: Digit,
) with scenarios {
  slot = each(Slot.all)
  short = digits.map(digit => "{digit}").join("")
  full = short.pad_end(2, '0')
  places = each(short, full, "{full}0", "{full}{third}", "{full}000")
  written = "{whole}.{places}"
  recorded = "2026-12-01 08:00,used,W2,,{whole}.{full},0,,\n"
  with_yard(example_rules, header + autumn + recorded, () => {
    write_file("site.csv", header)
    if not slot.file.is_empty() {
      start = if slot is :limit { "" } else { "2026-12-01 08:00," }
      text = read_file(slot.file) else panic("each file has been written")
      write_file(slot.file, text + start + slot.row.replace("#", written))
    }

    before = read_file("ledger.csv")
    outcome = run_on("2027-01-07", slot.command.replace("#", written))
    if places.size <= 2 {
      expect outcome.exit_code == 0
    } else {
      expect outcome.exit_code == 2 and outcome.stdout == "" and read_file("ledger.csv") == before
      expect outcome.stderr.contains(slot.file) and outcome.stderr.contains("2 decimal places")
    }
  })
}

test "hours that are out of range are refused with their range" with scenarios {
  command = each("due", "check W1 --until 2027-02-15", "plan W1 --until 2027-02-15")
  with_yard(example_rules, header + autumn, () => {
    expect run_on("2027-01-07", "{command} --hours={each("-0.01", "10000000.01")}")
      == refused_with("--hours: must be 0 to 10000000 (see --help)")
    expect run_on("2027-01-07", "due --daily 24.01")
      == refused_with("--daily: must be 0 to 24 (see --help)")
    expect run_on("2027-01-07", "due --days=-1")
      == refused_with("--days must be 0 to 10000000 (see --help)")
    expect run_on("2027-01-07", "due --hours 10000000").exit_code == 0
  })
}

test "a third digit is refused in the same words whether or not it's 0" with scenarios {
  hours = each("5.000", "5.001", "many")
  with_yard(example_rules, header + autumn, () => {
    expect run_on("2027-01-07", "due --hours {hours}")
      == refused_with("--hours has to be a number with at most 2 decimal places (see --help)")
    write_file("rules.csv", example_rules + "winch,brakes,{hours},,,,")
    expect run_on("2027-01-07", "due")
      == refused_with("rules.csv: hours: must be a number with at most 2 decimal places, on line 7")
  })
}

test "--daily is from 0 to 24 with two decimals, and only due takes it" with scenarios {
  with_yard(rope_rules, header + unread_rope, () => {
    for hours in ["0", "0.01", "23.99", "24"] {
      expect run_on("2026-10-20", "due --daily {hours}").exit_code == 0
    }

    for arguments in [
      "due --daily 24.01",
      "due --daily=-0.01",
      "due --daily 11.125",
      "due --daily many",
      "show --daily 8",
      "check R1 --until 2026-10-21 --hours 1 --daily 8",
    ] {
      outcome = run_on("2026-10-20", arguments)
      expect outcome.exit_code == 2 and outcome.stdout == "" and outcome.stderr.contains("--daily")
    }
  })
}
