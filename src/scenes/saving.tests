// The ledger outlasts other commands, a failing machine and damaged files.
import server/scenarios { check_all_or_nothing, check_concurrent, read_file, write_file }
import ../main { dated, run_on, with_sample_yard }
import ../samples { rival, swap }

table Concurrent | arguments: Str {
  swap           | "record swap.csv"
  rival          | "record rival.csv"
  late           | "record late.csv"
  show           | "show"
}

test "two commands at once act as if one ran after the other" (
  first: Concurrent,
  second: Concurrent,
) with scenarios {
  with_sample_yard(
    () => check_concurrent(
      dated("2026-06-01", first.arguments),
      dated("2026-06-01", second.arguments),
    )
  )
}

test "whatever fails, the ledger has all of a batch or none of it" with scenarios {
  with_sample_yard(() => check_all_or_nothing(dated("2026-06-01", "record swap.csv late.csv")))
}

test "a full disk exits with 3, and leaves the ledger alone" with scenarios {
  with_sample_yard(() => {
    before = read_file("ledger.csv")
    scenarios.main_host().edit_disk((edit disk) => disk.free_bytes = 0)
    outcome = run_on("2026-06-01", "record swap.csv")
    expect outcome.exit_code == 3 and outcome.stdout == ""
    expect outcome.stderr.starts_with("craneclock: the records may not have been saved: ")
    expect read_file("ledger.csv") == before
  })
}

test "a ledger that isn't UTF-8 is refused, even by a batch that could start a new one"
    with scenarios {
  command = each("record opening.csv", "due")
  with_sample_yard(() => {
    // This is how a spreadsheet on Windows may save an accented letter.
    resaved =
      concat([samples.opening.bytes, "2026-03-01 08:00,new,W".bytes, [0xe9], ",,,,winch,".bytes])
    write_file("ledger.csv", resaved)
    outcome = run_on("2026-06-01", command)
    expect outcome.exit_code == 2 and outcome.stderr.starts_with("craneclock: ./ledger.csv: ")
    expect scenarios.read_file_bytes("ledger.csv") == resaved
  })
}

table Input | name: Str    | text: Str {
  rules     | "rules.csv"  | samples.rules_csv
  ledger    | "ledger.csv" | samples.opening
  batch     | "swap.csv"   | swap
}

// Changes one byte of a file, or cuts the file off there.
test "damaged input is either read, or refused with the ledger left alone" (
  input: Input,
  position: u16,
  new_byte: u8?,
) with scenarios {
  var damaged = copy input.text.bytes
  index = Int(position) % damaged.size
  if new_byte is some(byte) { damaged[index] = byte } else { damaged.truncate(index) }

  with_sample_yard(() => {
    write_file(input.name, damaged)
    before = scenarios.read_file_bytes("ledger.csv")
    outcome = run_on("2026-06-01", "record swap.csv")
    if outcome.exit_code == 0 {
      expect run_on("2026-06-01", "due").exit_code == 0
    } else {
      expect outcome.exit_code == 2 and outcome.stderr.starts_with("craneclock: ")
      expect scenarios.read_file_bytes("ledger.csv") == before
    }
  })
}
