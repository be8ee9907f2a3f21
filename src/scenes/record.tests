// What `record` adds to the ledger, and what it refuses.
import server/scenarios { CommandResult, read_file, write_file }
import ../main { printed, refused_with, run_on, with_sample_yard, with_yard }
import ../samples { autumn, example_rules, header, new_rope, rope_rules }

test "each run credits the new hours, and a late reading corrects them" with scenarios {
  with_sample_yard(() => {
    expect run_on("2026-06-01", "record swap.csv") == printed("""
      Records: 3 added, 0 already known, 0 withdrawn.

      PART  HOURS CREDITED  HOURS SINCE NEW
      M1               +80              180
      W1               +80              180
      W2               +80               80
      """)
    expect run_on("2026-06-01", "record late.csv") == printed("""
      Records: 1 added, 0 already known, 0 withdrawn.

      PART  HOURS CREDITED  HOURS SINCE NEW
      W1               -50              130
      W2               -30               50
      """)
  })
}

test "the example's autumn starts a ledger, and a late reading settles its swap" with scenarios {
  with_yard(example_rules, none, () => {
    write_file("autumn.csv", header + autumn)
    expect run_on("2027-01-07", "record autumn.csv") == printed("""
      Records: 17 added, 0 already known, 0 withdrawn.

      PART  HOURS CREDITED  HOURS SINCE NEW
      M1            +615.5            615.5
      R1            +215.5            215.5
      W1            +215.5            215.5
      W2             +85.5             85.5
      """)
    write_file(
      "late.csv",
      header + "2026-11-30 17:00,reading,,TC1,5215.5,,,\n2026-11-12 10:00,reading,,TC1,5170,,,",
    )
    expect run_on("2027-01-07", "record late.csv") == printed("""
      Records: 1 added, 1 already known, 0 withdrawn.

      PART  HOURS CREDITED  HOURS SINCE NEW
      W1             -45.5              170
      W2               -40             45.5
      """)
  })
}

test "records that are sent twice count once" with scenarios {
  with_sample_yard(() => {
    before = read_file("ledger.csv")
    expect run_on("2026-06-01", "record opening.csv opening.csv")
      == printed("Records: 0 added, 8 already known, 0 withdrawn.")
    expect read_file("ledger.csv") == before
  })
}

type FileCount = Int where 1 <= it <= 12

test "every file of a batch is added, or withdrawn" (count: FileCount) with scenarios {
  with_sample_yard(() => {
    before = read_file("ledger.csv")
    names = List.filled_by(count, index => "use{index}.csv")
    for index, name in names {
      write_file(name, header + "2026-03-01 08:{index.zero_pad(2)},used,W2,,10,0,,")
    }

    expect run_on("2026-06-01", "record {names.join(" ")}").exit_code == 0
    expect run_on("2026-06-01", "show W2").stdout.contains(" {count * 10}/250 ")
    expect run_on("2026-06-01", "record --withdraw {names.join(" --withdraw ")}").exit_code == 0
    expect read_file("ledger.csv") == before
  })
}

test "one impossible record keeps the whole batch out" with scenarios {
  with_sample_yard(() => {
    before = read_file("ledger.csv")
    expect run_on("2026-06-01", "record swap.csv rival.csv")
      == refused_with("2026-02-10 08:00 fit W2 to TC1: the part is on TC2, since 2026-02-09 08:00")
    expect read_file("ledger.csv") == before
  })
}

test "a late fitting can't put a part on a second crane" with scenarios {
  with_yard(example_rules, header + autumn, () => {
    write_file(
      "site.csv",
      header + "2026-11-02 07:00,reading,,TC2,900,,,\n2026-11-02 07:00,fit,M1,TC2,,,,",
    )
    expect run_on("2027-01-07", "record site.csv")
      == refused_with("2026-11-02 07:00 fit M1 to TC2: the part is on TC1, since 2026-10-01 07:00")
  })
}

test "a file that can't be read is named, and a damaged ledger is left alone" with scenarios {
  with_sample_yard(() => {
    expect run_on("2026-06-01", "record") == refused_with("name a file of records")
    expect run_on("2026-06-01", "record x.csv") == refused_with("x.csv: no such file or folder")
    write_file("bad.csv", header + "2026-03-01 08:00,fit,W2,,,,,")
    expect run_on("2026-06-01", "record bad.csv")
      == refused_with("bad.csv: line 2: this event needs a value under crane")
    write_file("ledger.csv", "")
    expect run_on("2026-06-01", "record opening.csv")
      == refused_with("ledger.csv: there's no header row")
    expect read_file("ledger.csv") == ""
  })
}

const outside_use = "2026-11-01 08:00,used,R1,,100,1,,\n"

fn repeated_use(file: Str, line: Int) -> CommandResult {
  refused_with(
    "{file}: line {line}: this \"used\" record is in the file twice, so give each use its own minute"
  )
}

test "two hires with the same row aren't credited as one" with scenarios {
  with_yard(rope_rules, header + new_rope, () => {
    write_file("hire.csv", header + outside_use + outside_use)
    expect run_on("2026-12-01", "record hire.csv") == repeated_use("hire.csv", 3)
    expect read_file("ledger.csv") == header + new_rope
  })
}

test "a use that's twice in the ledger or in a file to withdraw counts once" with scenarios {
  with_yard(rope_rules, header + new_rope + outside_use + outside_use, () => {
    expect run_on("2026-12-01", "show").stdout.contains(" 100/200 ")
    write_file("wrong.csv", header + outside_use + outside_use)
    write_file("right.csv", header + outside_use + "2026-11-01 08:01,used,R1,,100,1,,")
    expect run_on("2026-12-01", "record --withdraw wrong.csv right.csv right.csv").stdout
      .starts_with("Records: 2 added, 0 already known, 1 withdrawn.")
    expect run_on("2026-12-01", "due").stdout.contains(" 200/200 ")
  })
}

test "uses of one minute that differ in their part or amounts all count" with scenarios {
  with_yard(rope_rules, header + new_rope + "2026-09-01 08:00,new,R2,,,,rope,", () => {
    others =
      ["R2,,100,1", "R1,,100,2", "R1,,100.01,1"].map(use => "2026-11-01 08:00,used,{use},,\n")
    write_file("hires.csv", header + outside_use + others.join(""))
    expect run_on("2026-12-01", "record hires.csv").stdout.starts_with("Records: 4 added")
  })
}

// Two rows can spell the same use differently, and other lines can come between them.
data Use { is_later: Bool, is_longer: Bool }

type Line = used(Use, is_respelled: Bool) | reading | blank
type Lines = List<Line> where it.size <= 5
type Files = List<Lines> where 1 <= it.size <= 3

fn Use.hours(self) -> Int {
  if @is_longer { 100 } else { 7 }
}

fn Line.row(self) -> Text {
  match self {
    :used(use, is_respelled) => {
      minute = if use.is_later { "01" } else { "00" }
      if is_respelled {
        return "2026-11-01 8:{minute},used,\"R1\",, {use.hours()}.00,1,,\n"
      }

      "2026-11-01 08:{minute},used,R1,,{use.hours()},1,,\n"
    }
    :reading => "2026-11-01 08:00,reading,,TC1,40,,,\n"
    :blank => "\n"
  }
}

test "a batch credits every use in each of its files, or else is refused at the one it would lose" (
  files: Files,
) with scenarios {
  // One use is in the ledger already, from an earlier run.
  var uses = Set.of([Use { is_later: false, is_longer: true }]), lost = List<CommandResult>()
  for number, lines in files {
    var in_file = Set<Use>()
    for index, line in lines {
      :used(use, _) = line else continue
      if in_file.has(use) { lost.push(repeated_use("{number}.csv", index + 2)) }
      in_file.add(use)
    }

    uses.add_all(in_file)
  }

  with_yard(rope_rules, header + new_rope + outside_use, () => {
    for number, lines in files {
      write_file("{number}.csv", header + lines.map(line => line.row()).join(""))
    }

    names = List.filled_by(files.size, number => "{number}.csv").join(" ")
    outcome = run_on("2026-12-01", "record {names}")
    if lost.first() is some(complaint) {
      expect outcome == complaint and read_file("ledger.csv") == header + new_rope + outside_use
    } else {
      expect outcome.exit_code == 0
      shown = run_on("2026-12-01", "show").stdout.words().list().join(" ")
      expect shown.contains(" {uses.keys().sum(use => use.hours())}/200 {uses.size} ")
    }
  })
}
