// The helpers that run the real main on a simulated machine, and the tests of what all its commands
// share. The other tests that use these helpers are in scenes/, with a file for each subject.
import server/scenarios { CommandResult, run_command, write_file }
import ./samples { header, late_reading, rival, swap }

pub fn dated(today: Str, arguments: Str) -> Text { "--today {today} {arguments}" }
pub fn run_on(today: Str, arguments: Str) -> CommandResult { run_command(dated(today, arguments)) }
pub fn printed(text: Str) -> CommandResult { CommandResult { stdout: "{text}\n" } }

pub fn refused_with(message: Str) -> CommandResult {
  CommandResult { exit_code: 2, stderr: "craneclock: {message}\n" }
}

// Runs a scene in a folder that has this rules.csv, and this ledger.csv if there's one.
pub fn with_yard(rules: Str, ledger: Str?, scene: fn()) {
  scenarios.run(main, autostart: false, () => {
    write_file("rules.csv", rules)
    if ledger is some(text) { write_file("ledger.csv", text) }
    scene()
  })
}

// Runs a scene in the sample yard. Of its four files of records, only opening.csv has been sent.
pub fn with_sample_yard(scene: fn()) {
  with_yard(samples.rules_csv, none, () => {
    write_file("opening.csv", samples.opening)
    write_file("swap.csv", swap)
    write_file("rival.csv", rival)
    write_file("late.csv", late_reading)
    expect run_on("2026-06-01", "record opening.csv").exit_code == 0
    scene()
  })
}

test "a folder with no ledger doesn't pass for a yard with nothing due" with scenarios {
  with_yard(samples.rules_csv, none, () => {
    expect run_on("2026-06-01", "due") == refused_with("./ledger.csv: no such file or folder")
  })
}

test "no command answers for a day before the ledger's last record, or with no ledger"
    with scenarios {
  command = each(
    "due",
    "show",
    "check W2 --until 2026-06-30 --hours 1",
    "plan W2 --until 2026-06-30 --hours 1",
  )
  with_sample_yard(() => {
    expect run_on("2026-02-01", command).exit_code == 0
    expect run_on("2026-01-31", command)
      == refused_with("2026-02-01 08:00 reading of 5100 on TC1: that's after today, 2026-01-31")
    write_file("other/rules.csv", samples.rules_csv)
    expect run_on("2026-06-01", "--yard other {command}")
      == refused_with("other/ledger.csv: no such file or folder")
  })
}

// The simulated clock starts on 2027-03-01, just after 09:00 UTC.
test "today is the date in the computer's own time zone" with scenarios {
  (rule, today) = each(("UTC", "2027-03-01"), ("HST10", "2027-02-28"), ("XYZ-15", "2027-03-02"))
  with_yard(samples.rules_csv, header, () => {
    expect run_command("TZ={rule} due --days 0").stdout
      .starts_with("0 due, and 0 coming due by {today} ")
  })
}

test "the help gives each option's range and default" with scenarios {
  with_yard(samples.rules_csv, none, () => {
    expect run_command("due --help") == printed("""
      usage: craneclock due [options]
      list the work that's due or coming due
        --yard DIR      the folder with rules.csv and ledger.csv, if not the current one
        --today DATE    today's date, if not the computer's
        --days N        look this many days ahead (0 to 10000000) (30 by default)
        --hours N       look this many working hours ahead (0 to 10000000) (50.00 by default)
        --assemblies N  look this many assemblies ahead (0 to 10000000) (1 by default)
        --daily N       the most hours that a crane works in a day (0 to 24) (12.00 by default)
        -h, --help
      """)
    expect run_command("check --help") == printed("""
      usage: craneclock check [options] [PARTS...]
      check that a kit of parts will last a rental
        --yard DIR      the folder with rules.csv and ledger.csv, if not the current one
        --today DATE    today's date, if not the computer's
        --until DATE    the rental's last day (required)
        --hours N       the hours that the crane is expected to work (0 to 10000000) (required)
        --assemblies N  how many times it will be put up (0 to 10000000) (1 by default)
        -h, --help
      """)
    expect run_command("plan --help") == printed("""
      usage: craneclock plan [options] [PARTS...]
      plan a kit's site visits for a long rental
        --yard DIR      the folder with rules.csv and ledger.csv, if not the current one
        --today DATE    today's date, if not the computer's
        --from DATE     the rental's first day, if not today
        --until DATE    the rental's last day (required)
        --hours N       the hours that the crane is expected to work (0 to 10000000) (required)
        --assemblies N  how many times it will be put up (0 to 10000000) (1 by default)
        --weekdays      move weekend visits to the Friday before
        -h, --help
      """)
  })
}
