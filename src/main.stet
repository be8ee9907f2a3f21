// craneclock keeps the service clocks of tower crane parts. This module reads the command line,
// gets the answer from the module that decides it, and prints it in report.stet's words.
import cli
import io
import system
import time
import zone
import ./bare
import ./clock { Outlook }
import ./credits
import ./due
import ./kit
import ./ledger { Batch, NotSaved, Receipt }
import ./name { Name }
import ./plan
import ./records { Record }
import ./rental { Rental }
import ./replayed
import ./report
import ./sheet { Refusal, refusal }
import ./typed_hours { DailyOption, HoursOption }
import ./units { DailyHours, GivenCount }
import ./yard { Yard }

// Only `ledger.record` changes a file.
claim never uses files except [files.read, ledger.record]

// Keeps the service clocks of crane parts as they move between machines.
data Options {
  yard: cli.File?,    // the folder with rules.csv and ledger.csv, if not the current one
  today: time.Date?,  // today's date, if not the computer's
  command: Command,
}

type Command =
  | record(files: List<cli.File>, RecordOptions)  // add the records in CSV files
  | due(DueOptions)                               // list the work that's due or coming due
  | check(parts: Kit, CheckOptions)               // check that a kit of parts will last a rental
  | plan(parts: Kit, PlanOptions)                 // plan a kit's site visits for a long rental
  | show(parts: List<Name>)                       // print the clocks of these parts, or of all

data RecordOptions {
  withdraw: List<cli.File>,  // first take this file's records out of the ledger
}

Options is cli.Cli {
  yard as "--yard DIR", today as "--today DATE", command as "COMMAND"
}

RecordOptions is cli.Cli { withdraw as "--withdraw FILE" }

data DueOptions {
  days: GivenCount = 30,       // look this many days ahead
  hours: HoursOption = 50,     // look this many working hours ahead
  assemblies: GivenCount = 1,  // look this many assemblies ahead
  daily: DailyOption = 12,     // the most hours that a crane works in a day
}

type Kit = List<Name>
  where not it.is_empty(), "needs at least one part",
    Set.of(it).size == it.size, "names a part twice"

data CheckOptions {
  until: time.Date,            // the rental's last day
  hours: HoursOption,          // the hours that the crane is expected to work
  assemblies: GivenCount = 1,  // how many times it will be put up
}

data PlanOptions {
  from: time.Date?,            // the rental's first day, if not today
  until: time.Date,            // the rental's last day
  hours: HoursOption,          // the hours that the crane is expected to work
  assemblies: GivenCount = 1,  // how many times it will be put up
  weekdays: Bool,              // move weekend visits to the Friday before
}

DueOptions is cli.Cli { hours as "--hours N", daily as "--daily N" }
CheckOptions is cli.Cli { hours as "--hours N" }
PlanOptions is cli.Cli { hours as "--hours N" }

data Answer { text: Text, exit_code: u8 = 0 }

const kit_fails: u8 = 1
const refused: u8 = 2
const write_failed: u8 = 3

fn run(options: Options) -> Answer {
  claim ledger.record.calls.size <= 1
  claim if options.command is not :record(_, _) { ledger.record never called }

  // `record` doesn't succeed without passing on all that it read from its files.
  claim if succeeds and options.command is :record(_, _) { ledger.record returned _ }
  claim before ledger.record(_, batch, _) {
    options.command is :record(files, asked)
      and (any read_records(named, is_to_add) returned found {
        is_to_add and identical(named, files) and found == batch.added
      })
      and any read_records(named, _) returned found {
        identical(named, asked.withdraw) and found == batch.withdrawn
      }
  }

  // The list and the kit check get the very amounts that were asked for.
  claim before list_work(_, today, outlook, daily) {
    options.command is :due(asked)
      and (options.today is none or options.today == today)
      and outlook.last_day.day_number() == today.day_number() + asked.days
      and outlook.hours == asked.hours
      and outlook.assemblies == asked.assemblies
      and daily == asked.daily
  }

  claim before check_kit(_, names, outlook) {
    options.command is :check(parts, asked)
      and names == parts
      and outlook
        == Outlook { last_day: asked.until, hours: asked.hours, assemblies: asked.assemblies }
  }

  claim if succeeds and options.command is :check(_, _) {
    any check_kit(_, _, _) returned answer { answer == result }
  }

  claim before plan_kit(_, names, rental, avoids_weekends) {
    options.command is :plan(parts, asked)
      and names == parts
      and avoids_weekends == asked.weekdays
      and rental.outlook
        == Outlook { last_day: asked.until, hours: asked.hours, assemblies: asked.assemblies }
      and (asked.from is none or asked.from == rental.first_day)
      and (asked.from is not none or options.today is none or options.today == rental.first_day)
  }

  claim if succeeds and options.command is :plan(_, _) {
    any plan_kit(_, _, _, _) returned answer { answer == result }
  }

  folder: Path = options.yard?.path() else "."
  today = options.today else zone.local(system.time_zone()).to_local(Clock.now()).date
  match options.command {
    :record(files, RecordOptions { withdraw }) => {
      if files.is_empty() and withdraw.is_empty() { fail refusal("name a file of records") }
      batch = Batch {
        withdrawn: read_records(withdraw, is_to_add: false),
        added: read_records(files, is_to_add: true),
      }

      sum_up_batch(ledger.record(folder, batch, today))
    }
    :due(DueOptions { days, hours, assemblies, daily }) => {
      last_day = today.plus_days(days) else fail refusal("--days goes beyond the year 9999")
      outlook = Outlook { last_day, hours, assemblies }
      list_work(ledger.load(folder, today), today, outlook, daily)
    }
    :check(parts, CheckOptions { until, hours, assemblies })
        | :plan(parts, PlanOptions { until, hours, assemblies, .. }) => {
      if until < today { fail refusal("--until is before today, {today}") }
      outlook = Outlook { last_day: until, hours, assemblies }
      if options.command is :plan(_, PlanOptions { from, weekdays, .. }) {
        rental = Rental(today, from else today, outlook)
        plan_kit(ledger.load(folder, today), parts, rental, avoids_weekends: weekdays)
      } else {
        check_kit(ledger.load(folder, today), parts, outlook)
      }
    }
    :show(parts) => {
      state = ledger.load(folder, today)
      names = if parts.is_empty() { state.names_in_use() } else { parts }
      Answer { text: report.parts(state, names, today) }
    }
  }
}

fn sum_up_batch(done: Receipt) -> Answer {
  credited = credits.between(done.before, done.after)
  newly_bare = bare.totals(bare.new_intervals(done.before, done.after))
  Answer { text: report.receipt(done, credited, newly_bare) }
}

fn list_work(state: Yard, today: time.Date, outlook: Outlook, daily: DailyHours) -> Answer {
  claim if succeeds { due.reminders(state, today, outlook, daily) returned _ }
  claim due.reminders.calls.size <= 1

  reminders = due.reminders(state, today, outlook, daily)
  Answer { text: report.work(state, reminders, due.cranes_to_read(state), outlook) }
}

fn check_kit(state: Yard, parts: [Name], outlook: Outlook) -> Answer {
  claim if succeeds {
    result.exit_code == if kit.failing_parts(state, parts, outlook).is_empty() { 0 } else { 1 }
  }

  failing = kit.failing_parts(state, parts, outlook)
  text = report.kit_check(state, parts, failing, outlook)
  Answer { text, exit_code: if failing.is_empty() { 0 } else { kit_fails } }
}

fn plan_kit(state: Yard, parts: [Name], rental: Rental, avoids_weekends: Bool) -> Answer {
  proved require replayed.starts_no_clock_after(state, rental.first_day)
  claim if succeeds {
    result.exit_code
      == if plan.judge(state, parts, rental, avoids_weekends) is :passes(_) { 0 } else { 1 }
  }

  outcome = plan.judge(state, parts, rental, avoids_weekends)
  text = report.kit_plan(state, parts, outcome, rental, avoids_weekends)
  Answer { text, exit_code: if outcome is :passes(_) { 0 } else { kit_fails } }
}

fn read_records(files: [cli.File], is_to_add: Bool) -> Set<Record> {
  claim before records.parse(_, refuses_repeats) { refuses_repeats == is_to_add }
  claim if succeeds { records.parse.calls.size == files.size }
  claim if succeeds {
    every records.parse(_, _) returned rows {
      every row in rows { result.has(row) }
    }
  }

  var found = Set<Record>()
  for file in files {
    text = io.read_text(file.path())
    rows = records.parse(text, is_to_add) catch e { fail refusal("{file.text()}: {e.message}") }
    found.extend(rows)
  }

  found
}

fn complain(exit_code: u8, message: Str) -> u8 {
  io.report(exit_code, "craneclock: {system.unquoted_line(message)}")
}

// The library would write "--daily must be 0 to 24". Users get a colon after these two names.
fn with_colon(problem: cli.Error) -> cli.Error {
  text = "{problem}"
  (option, some(rule)) = text.cut(' ') else return problem
  if option is not "--hours" | "--daily" or not rule.starts_with("must be ") { return problem }
  cli.invalid("craneclock", system.unquoted_line("{option}: {rule}"))
}

fn main() -> u8 {
  options = cli.read<Options>("craneclock") catch e { return cli.report(with_colon(e)) }
  answer = run(options) catch e {
    return match e {
      Refusal(reason) => complain(refused, reason.message)
      io.Error(cause) => complain(refused, cause.unquoted())
      zone.UnknownZone(cause) => complain(refused, "{cause}")
      NotSaved(failure) =>
        complain(write_failed, "the records may not have been saved: {failure.cause.unquoted()}")
    }
  }

  io.with_stdout(add => add(answer.text)) catch e {
    return complain(write_failed, "the output is incomplete: {e}")
  }

  answer.exit_code
}
