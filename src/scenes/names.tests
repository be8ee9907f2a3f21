// Names that look the same or are blank, in files and on the command line.
import server/scenarios { read_file, write_file }
import ../main { refused_with, run_on, with_sample_yard, with_yard }
import ../samples { autumn, example_rules, header, new_rope, rope_rules }

test "names that differ in case are different parts" with scenarios {
  with_sample_yard(() => {
    expect run_on("2026-06-01", "show w1") == refused_with("there's no part named w1")
    write_file("more.csv", header + "2026-03-01 08:00,new,w1,,,,mast,")
    expect run_on("2026-06-01", "record more.csv").exit_code == 0
    expect run_on("2026-06-01", "show w1").stdout.contains("w1    mast  yard")
  })
}

test "a rule under a second spelling of a kind isn't left out of a kit check" with scenarios {
  (kind, shown) = each(("winch\u{a0}", "winch<U+00A0>"), ("Winch", "Winch"))
  with_sample_yard(() => {
    write_file("rules.csv", samples.rules_csv + "\n{kind},brakes,80,,,")
    expect run_on("2026-06-01", "check W2 --until 2026-06-30 --hours 100")
      == refused_with("rules.csv: the kinds \"winch\" and \"{shown}\" are too alike to tell apart")
  })
}

test "a hidden character doesn't give a part new clocks and a second crane" with scenarios {
  with_sample_yard(() => {
    write_file(
      "more.csv",
      header + "2026-03-01 08:00,new,W1\u{a0},,,,winch,\n2026-03-01 08:00,fit,W1\u{a0},TC2,,,,",
    )
    expect run_on("2026-06-01", "record more.csv")
      == refused_with(`the parts "W1" and "W1<U+00A0>" are too alike to tell apart`)
  })
}

test "a hidden character doesn't bring a scrapped part back with new clocks" with scenarios {
  with_yard(rope_rules, header + new_rope + "2026-11-01 08:00,retire,R1,,,,,", () => {
    write_file("new.csv", header + "2026-11-02 08:00,new,R1\u{a0},,,,rope,")
    expect run_on("2026-12-01", "record new.csv")
      == refused_with(`the parts "R1" and "R1<U+00A0>" are too alike to tell apart`)
  })
}

test "a hidden character doesn't keep a reading from its crane's parts" with scenarios {
  with_sample_yard(() => {
    write_file("more.csv", header + "2026-03-01 08:00,reading,,\u{feff}TC1,5400,,,")
    expect run_on("2026-06-01", "record more.csv")
      == refused_with(`the cranes "TC1" and "<U+FEFF>TC1" are too alike to tell apart`)
  })
}

test "another dash doesn't bring a scrapped part back with new clocks" with scenarios {
  (dash, shown) = each(("\u{2011}", "<U+2011>"), ("\u{2013}", "<U+2013>"))
  scrapped = "2026-09-01 08:00,new,W-1,,,,winch,\n2026-12-01 08:00,retire,W-1,,,,,\n"
  with_yard(example_rules, header + autumn + scrapped, () => {
    write_file("site.csv", header + "2026-12-02 08:00,new,W{dash}1,,,,winch,")
    expect run_on("2027-01-07", "record site.csv")
      == refused_with("the parts \"W-1\" and \"W{shown}1\" are too alike to tell apart")
    expect read_file("ledger.csv") == header + autumn + scrapped
  })
}

const blank_refusal = `the name "<U+00A0>" can't be blank`

test "a part can't be named with only a no-break space" with scenarios {
  with_yard(example_rules, header + autumn, () => {
    write_file("site.csv", header + "2026-12-02 08:00,new,\u{a0},,,,winch,")
    expect run_on("2027-01-07", "record site.csv")
      == refused_with("2026-12-02 08:00 new winch \u{a0}: {blank_refusal}")
    expect read_file("ledger.csv") == header + autumn
  })
}

test "a kind can't be named with only a no-break space" with scenarios {
  with_yard(example_rules + "\u{a0},pins,,12,,,site", header + autumn, () => {
    expect run_on("2027-01-07", "due") == refused_with("rules.csv: line 7: {blank_refusal}")
  })
}

test "a blank name on the command line is refused as blank" with scenarios {
  terms = "--until 2027-02-15 --hours 1"
  command = each("show", "check {terms}", "plan {terms}")
  with_yard(example_rules, header + autumn, () => {
    expect run_on("2027-01-07", "{command} W1 \u{a0}") == refused_with(blank_refusal)
  })
}

test "a ledger that has two names that look the same is mended by a withdrawal" with scenarios {
  with_sample_yard(() => {
    twin = "2026-03-01 08:00,reading,,TC1\u{a0},5400,,,"
    write_file("ledger.csv", samples.opening + twin)
    expect run_on("2026-06-01", "due")
      == refused_with(`the cranes "TC1" and "TC1<U+00A0>" are too alike to tell apart`)
    write_file("wrong.csv", header + twin)
    write_file("right.csv", header + "2026-03-01 08:00,reading,,TC1,5400,,,")
    expect run_on("2026-06-01", "record --withdraw wrong.csv right.csv").exit_code == 0
    expect run_on("2026-06-01", "show W1").stdout.contains("400+/250")
  })
}

test "a ledger that's refused for a name is mended by withdrawing its records" with scenarios {
  name = each("\u{a0}", "\u{200b} \u{3000}", "X\u{2011}1")
  wrong = each(
    "2026-12-02 08:00,new,{name},,,,winch,\n2026-12-03 08:00,fit,{name},TC1,,,,\n",
    "2026-12-02 08:00,reading,,{name},0,,,\n2026-12-03 08:00,fit,W1,{name},,,,\n",
  )
  twins = "2026-12-01 08:00,new,X-1,,,,winch,\n2026-12-01 08:00,reading,,X-1,0,,,\n"
  with_yard(example_rules, header + autumn + twins + wrong, () => {
    write_file("wrong.csv", header + wrong)
    expect run_on("2027-01-07", "due").exit_code == 2
      and run_on("2027-01-07", "record wrong.csv").exit_code == 2
    expect run_on("2027-01-07", "record --withdraw wrong.csv").exit_code == 0
    expect run_on("2027-01-07", "due").exit_code == 0
  })
}

test "a ledger with a control character or a direction mark in a name is mended only by hand"
    with scenarios {
  wrong = "2026-12-02 08:00,new,W{each("\u{1}", "\u{200e}")}9,,,,winch,"
  problem = "part: can't hold control characters"
  with_yard(example_rules, header + autumn + wrong, () => {
    write_file("wrong.csv", header + wrong)
    expect run_on("2027-01-07", "due") == refused_with("ledger.csv: {problem}, on line 19")
    expect run_on("2027-01-07", "record --withdraw wrong.csv")
      == refused_with("wrong.csv: {problem}, on line 2")
    write_file("ledger.csv", header + autumn)
    expect run_on("2027-01-07", "due").exit_code == 0
  })
}
