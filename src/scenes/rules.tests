// What the commands make of rules.csv: changed rules, wrong places, and kinds that no part has.
import server/scenarios { CommandResult, read_file, write_file }
import ../main { printed, refused_with, run_on, with_sample_yard, with_yard }
import ../samples {
  autumn, example_rules, header, placed_header, rope_rules, rules_header, unread_rope,
}

test "the current rules apply to the whole history" with scenarios {
  with_sample_yard(() => {
    write_file("more.csv", header + "2026-03-01 08:00,service,W2,,,,,overhaul")
    expect run_on("2026-06-01", "record more.csv").exit_code == 0
    columns = "kind,service,months,includes\n"
    others = "winch,oil,,\nmast,bolts,,\n"

    write_file("rules.csv", columns + others + "winch,overhaul,1,")
    expect run_on("2026-06-01", "show W2").stdout
      .contains("oil       0      0           2026-01-01  -  ")
    write_file("rules.csv", columns + others + "winch,overhaul,1,oil")
    expect run_on("2026-06-01", "show W2").stdout
      .contains("oil       0      0           2026-03-01  -  ")

    write_file("rules.csv", columns + others)
    expect run_on("2026-06-01", "due") == refused_with(
      "2026-03-01 08:00 service overhaul on W2: the rules have no such service for winch"
    )
    write_file("rules.csv", columns + "winch,overhaul,1,")
    expect run_on("2026-06-01", "due")
      == refused_with("2026-01-01 08:00 new mast M1: the rules have no kind named mast")
  })
}

test "every command refuses a place that's wrong" with scenarios {
  command = each(
    "record swap.csv",
    "due",
    "show",
    "check W2 --until 2026-06-30 --hours 1",
    "plan W2 --until 2026-06-30 --hours 1",
  )
  with_sample_yard(() => {
    write_file("rules.csv", "kind,service,place\nmast,bolts,yard")
    expect run_on("2026-06-01", command)
      == refused_with(`rules.csv: line 2: place must be site or workshop, not "yard"`)
    write_file("rules.csv", "kind,service,includes,place\nmast,bolts,,\nmast,welds,bolts,site")
    expect run_on("2026-06-01", command)
      == refused_with("rules.csv: welds for mast is done on site, but includes bolts, which isn't")
  })
}

test "a site service that includes a workshop one gets no plan" with scenarios {
  rules = "winch,oil,250,6,,,\nwinch,brakes,500,12,,oil,site"
  winch = "2026-09-01 08:00,new,W2,,,,winch,"
  with_yard(placed_header + rules, header + winch, () => {
    expect run_on("2026-12-01", "plan W2 --until 2026-12-20 --hours 100")
      == refused_with("rules.csv: brakes for winch is done on site, but includes oil, which isn't")
    expect read_file("ledger.csv") == header + winch
  })
}

test "a site service may not include a workshop one, whichever of several kinds it's for"
    with scenarios {
  (kind, smaller) = each(("winch", "overhaul"), ("mast", "welds"), ("rope", "replace"))
  rules = example_rules + "rope,replace,,24,,,workshop\n{kind},brakes,500,12,,{smaller},site"
  with_yard(rules, header + autumn, () => {
    expect run_on("2027-01-07", "show") == refused_with(
      "rules.csv: brakes for {kind} is done on site, but includes {smaller}, which isn't"
    )
  })
}

test "a kit check names the kinds whose rules apply to no part" with scenarios {
  rules = "winch,oil,250,6,,\nwinches,overhaul,2000,36,,\nrope,inspect,200,6,,\njib,pins,,12,,\n"
  rows = """
    2025-01-06 08:00,new,R0,,,,rope,
    2025-01-06 08:00,new,W1,,,,winch,
    2026-01-05 08:00,retire,R0,,,,,
    2026-10-01 08:00,used,W1,,2100,5,,
    2026-10-02 08:00,service,W1,,,,,oil
    """
  with_yard(rules_header + rules, header + rows, () => {
    expect run_on("2026-12-01", "check W1 --until 2027-02-15 --hours 180") == printed("""
      The kit passes. The rental is for 180 hours and 1 assembly, until 2027-02-15.

      PART  KIND   WHERE  SERVICE  HOURS  ASSEMBLIES  SINCE       DUE ON      STATUS
      W1    winch  yard   oil      0/250  0           2026-10-02  2027-04-02  lasts

      No part is of these kinds in rules.csv: jib, winches
      """)
  })
}

test "due names such kinds too, after its last readings" with scenarios {
  rules = """
    mast,bolts,,12,4,
    rope,inspect,200,6,,
    winch,oil,250,3,,
    winch,overhaul,2000,36,,oil
    jib,pins,,12,,
    """
  others = """
    2026-09-01 08:00,new,M1,,,,mast,
    2026-09-01 08:00,new,W1,,,,winch,
    2026-09-01 08:00,used,M1,,0,2,,
    2026-10-01 07:00,fit,M1,TC1,,,,
    2026-10-01 07:00,fit,W1,TC1,,,,
    """
  with_yard(rules_header + rules, header + unread_rope + others, () => {
    expect run_on("2026-12-01", "due") == printed("""
      1 due, 1 may be due, and 1 coming due by 2026-12-31 or within 50 hours or 1 assembly.

      PART  KIND   WHERE  SERVICE  HOURS    ASSEMBLIES  SINCE       DUE ON      STATUS
      W1    winch  TC1    oil      56+/250  1           2026-09-01  2026-12-01  due: months
      R1    rope   TC1    inspect  56+/200  1           2026-09-01  2027-03-01  may be due: hours
      M1    mast   TC1    bolts    56+      3/4         2026-09-01  2027-09-01  soon: assemblies

      + Hours aren't counted beyond a crane's last reading:
        TC1 was last read at 2026-10-09 17:00

      No part is of these kinds in rules.csv: jib
      """)
  })
}

// These are in the order in which names are sorted.
table Kind | written: Str {
  capital  | "Mast"
  jib      | "jib"
  tenth    | "rope 10"
  second   | "rope 2"
  winch    | "winch"
  plural   | "winches"
}

// A kind in rules.csv, and whether each of its parts is retired.
data Stock { kind: Kind, retired: List<Bool> } where retired.size <= 2

type Stocks = List<Stock> where it.size <= 6

fn rules_for(kinds: [Kind]) -> Text {
  rope_rules + kinds.map(kind => "{kind.written},oil,250,,,\n{kind.written},pins,,12,,\n").join("")
}

test "due and check end by naming each kind whose rules reach no part, and change nothing else" (
  stocks: Stocks,
) with scenarios {
  var rows: Text = unread_rope + "2026-09-01 08:00,new,R2,,,,rope,\n", owned = List<Kind>()
  for stock in stocks {
    for is_retired in stock.retired {
      name = "P{owned.size}"
      owned.push(stock.kind)
      rows += "2026-09-01 08:00,new,{name},,,,{stock.kind.written},\n"
      if is_retired { rows += "2026-09-02 08:00,retire,{name},,,,,\n" }
    }
  }

  ruled = Set.of(stocks.map(stock => stock.kind)).keys()
  idle = Kind.all.filter(kind => ruled.has(kind) and not owned.has(kind))
  names = idle.map(kind => kind.written).join(", ")
  notice: Text = if idle.is_empty() {
    ""
  } else {
    "\nNo part is of these kinds in rules.csv: {names}\n"
  }

  // The list is empty or not, and the kit passes or fails.
  commands = [
    ("2026-10-10", "due"),
    ("2026-12-01", "due"),
    ("2026-12-01", "check R2 --until 2026-12-02 --hours 8"),
    ("2026-12-01", "check R1 --until 2026-12-02 --hours 8"),
  ]
  with_yard(rules_for(ruled.filter(kind => owned.has(kind))), header + rows, () => {
    without = commands.map(((today, command)) => run_on(today, command))
    expect without.map(outcome => outcome.exit_code) == [0, 0, 0, 1]
    expect not without.any(outcome => outcome.stdout.contains("rules.csv"))

    write_file("rules.csv", rules_for(ruled))
    for index, (today, command) in commands {
      expect run_on(today, command)
        == CommandResult { ..without[index], stdout: without[index].stdout + notice }
    }
  })
}
