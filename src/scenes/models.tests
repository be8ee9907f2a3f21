// What `show`, `due`, `check` and `plan` print for generated yards, against the slow models.
import time
import server/scenarios { CommandResult, write_file }
import ../main { run_on, with_yard }
import ../model { Amount, Step, World }
import ../plan_model { Case }
import ../printouts { Use }
import ../samples { header }
import ../units

// Returns the exit code and the lines, in the models' form: single spaces, and no blank lines.
fn summarized(outcome: CommandResult) -> (Int, List<Text>) {
  expect outcome.stderr == ""
  lines = outcome.stdout.lines().filter(line => not line.is_blank())
  (outcome.exit_code, lines.map(line => line.words().list().join(" ")))
}

type Steps = List<Step> where it.size <= 30
type Days = Int where 0 <= it <= 70
type Count = Int where 0 <= it <= 5

test "each command prints what the model does, after records that came late and twice" (
  steps: Steps,
  days: Days,
  hours: Amount,
  assemblies: Count,
  daily: units.DailyHours,
) with scenarios {
  var world = World()
  opening_size = world.rows.size
  for step in steps { world.step(step) }

  // The services and the later readings are left for the second batch, which is sent backward.
  early = world.rows[..opening_size] + world.rows[opening_size..].filter(
    row => not row.contains("reading") and not row.contains("service")
  )
  with_yard(printouts.rules_csv, none, () => {
    write_file("early.csv", header + early.join("\n"))
    write_file("all.csv", header + world.rows.reversed().join("\n"))
    today = time.date(world.now)
    expect run_on("{today}", "record early.csv").exit_code == 0
    expect run_on("{today}", "record all.csv").exit_code == 0

    last_day = today.plus_days(days) else panic("that's within the calendar")
    use = Use { last_day, hours, assemblies }
    amounts = "--hours {hours} --assemblies {assemblies}"
    expect summarized(run_on("{today}", "show")) == (0, printouts.show(world, today))
    expect summarized(run_on("{today}", "due --days {days} {amounts} --daily {daily}"))
      == (0, printouts.due(world, today, use, daily))
    kits: List<List<Int>> = [[0], [1], [1, 0]]
    for winches in kits {
      names = winches.map(winch => "W{winch}").join(" ")
      expect summarized(run_on("{today}", "check {names} --until {last_day} {amounts}"))
        == printouts.check(world, winches, use)
    }
  })
}

// Passes the scene what `check` and `plan` say of a generated kit.
fn with_case(drawn: Case, weekdays: Bool, scene: fn((Int, List<Text>), (Int, List<Text>))) {
  with_yard(drawn.rules_csv(), drawn.ledger_csv(), () => {
    option = if weekdays { " --weekdays" } else { "" }
    scene(
      summarized(run_on(plan_model.today, "check {drawn.arguments()}")),
      summarized(
        run_on(plan_model.today, "plan {drawn.arguments()} --from {drawn.date(1)}{option}")
      ),
    )
  })
}

const job_heading = "DATE WHERE RENTAL HOURS PART SERVICE"

test "plan prints check's table with the model's verdict and jobs" (drawn: Case) with scenarios {
  weekdays = each(false, true)
  with_case(drawn, weekdays, ((_, checked), planned) => {
    var lines = copy checked
    for index, counter in drawn.counters() {
      if drawn.is_planned(counter) {
        lines[index + 2] = checked[index + 2].words().list()[..8].join(" ") + " planned"
      }
    }

    failing = drawn.failing()
    verdict: Text = if failing.is_empty() {
      "passes with {drawn.visits(weekdays).size.with_noun("site visit")}"
    } else {
      "fails on {failing.join(", ")}"
    }

    (_, some(terms)) = checked[0].cut('.') else panic("it has two sentences")
    lines[0] = "The kit {verdict}." + terms.replace("until", "from {drawn.date(1)} until")
    if failing.is_empty() and not drawn.job_rows(weekdays).is_empty() {
      lines += [job_heading] + drawn.job_rows(weekdays)
    }

    expect planned == (if failing.is_empty() { 0 } else { 1 }, lines)
  })
}

test "a plan that's followed breaks no limit, has the fewest visits, and is empty just if check passes" (
  drawn: Case,
) with scenarios {
  weekdays = each(false, true)
  with_case(drawn, weekdays, ((check_code, _), (plan_code, lines)) => {
    expect (check_code == 0) == (plan_code == 0 and not lines.has(job_heading))
    if plan_code != 0 { return }

    rows = if lines.find(job_heading) is some(at) { lines[at + 1..] } else { [] }
    var counters = drawn.counters(), visits = Set<Int>()
    for number in 1..=drawn.days() {
      for row in rows.filter(row => row.starts_with("{drawn.date(number)} ")) {
        job = drawn.counters()
            .first_where(counter => row.ends_with(" {counter.part} {counter.service}"))
          else panic("a job is for a part in the kit")
        expect job.is_site
        if number > 1 { visits.add(number) }
        if weekdays and drawn.is_weekend(number) { expect not row.contains(" site ") }
        counters = drawn.after_job(counters, job, number)
      }

      expect counters.all(counter => drawn.lasts(counter, number))
    }

    if not weekdays { expect visits.size == drawn.fewest_visits() }
    expect lines[0].starts_with("The kit passes with {visits.size} site visit")
  })
}
