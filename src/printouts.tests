// What each command should print for a yard that the model has lived through. Each line has single
// spaces between its words, and blank lines are left out.
import time
import ./model { Service, World }
import ./samples
import ./units { Hours }

pub const rules_csv = """
  kind,service,hours,months,assemblies,includes
  winch,oil,150,2,3,
  winch,overhaul,300,4,5,oil
  """

pub data Use { last_day: time.Date, hours: Int = 0, assemblies: Int = 0 }

// A clock, as the first eight cells of its row and what it has left.
data Row {
  winch: Int,
  cells: Text,
  hours_left: Int,
  assemblies_left: Int,
  due_on: time.Date,
  unread: Set<Text>,
}

const heading = "PART KIND WHERE SERVICE HOURS ASSEMBLIES SINCE DUE ON STATUS"

fn rows_of(world: World, winches: [Int]) -> List<Row> {
  winches.flat_map(winch => Service.all.map(service => row_of(world, winch, service)))
}

fn row_of(world: World, winch: Int, service: Service) -> Row {
  (hour_limit, months, assembly_limit) = if service is :oil { (150, 2, 3) } else { (300, 4, 5) }
  counter = world.counters.get((winch, service)) else panic("each has a counter")
  (hours, unread) = world.charged(winch, counter)
  since = time.date(counter.started)
  due_on = since.plus_months(months) else panic("that's within the calendar")
  place: Text = if world.places[winch] is some(crane) { "TC{crane}" } else { "yard" }
  mark = if unread.is_empty() { "" } else { "+" }
  use = "{hours}{mark}/{hour_limit} {counter.assemblies}/{assembly_limit}"
  Row {
    winch,
    cells: "W{winch} winch {place} {service.name} {use} {since} {due_on}",
    hours_left: hour_limit - hours,
    assemblies_left: assembly_limit - counter.assemblies,
    due_on,
    unread,
  }
}

// Names the limits that this use would reach.
fn Row.reached(self, use: Use) -> Text {
  var names = List<Text>()
  if use.hours >= @hours_left { names.push("hours") }
  if use.last_day >= @due_on { names.push("months") }
  if use.assemblies >= @assemblies_left { names.push("assemblies") }
  names.join(", ")
}

fn assemblies_text(count: Int) -> Text {
  if count == 1 { "1 assembly" } else { "{count} assemblies" }
}

// Returns the date and the time of day.
fn last_read(world: World, crane: Str) -> (Text, Text) {
  reading = world.rows.last_where(row => row.contains("reading,,{crane},"))
    else panic("each crane starts with a reading")
  (date, some(clock)) = reading.cut(',').0.cut(' ') else panic("a time has two parts")
  (date, clock.pad_start(5, '0'))
}

// Lives through each day that a crane has gone unread, working all of that day's hours.
fn Row.may_be_due(self, world: World, today: time.Date, daily: Hours) -> Bool {
  var worked: Hours = 0
  for crane in @unread {
    var day = samples.day(last_read(world, crane).0)
    while day <= today {
      worked += daily
      day = day.plus_days(1) else panic("that's within the calendar")
    }
  }

  not @unread.is_empty() and worked.units >= @hours_left * 100
}

fn warning(world: World, cranes: [Text]) -> List<Text> {
  if cranes.is_empty() { return [] }

  var lines: List<Text> = ["+ Hours aren't counted beyond a crane's last reading:"]
  for crane in Set.of(cranes).keys().sorted() {
    (date, clock) = last_read(world, crane)
    lines.push("{crane} was last read at {date} {clock}")
  }

  lines
}

pub fn show(world: World, today: time.Date) -> List<Text> {
  rows = rows_of(world, [0, 1])
  var lines: List<Text> = [heading]
  for row in rows {
    status = if row.reached(Use { last_day: today }).is_empty() { "-" } else { "due" }
    lines.push("{row.cells} {status}")
  }

  lines + warning(world, rows.flat_map(row => row.unread.keys()))
}

pub fn due(world: World, today: time.Date, ahead: Use, daily: Hours) -> List<Text> {
  var now = List<Text>(), maybe = List<Text>(), soon = List<Text>()
  for row in rows_of(world, [0, 1]) {
    reached = row.reached(Use { last_day: today })
    if not reached.is_empty() {
      now.push("{row.cells} due: {reached}")
    } else if row.may_be_due(world, today, daily) {
      maybe.push("{row.cells} may be due: hours")
    } else if not row.reached(ahead).is_empty() {
      soon.push("{row.cells} soon: {row.reached(ahead)}")
    }
  }

  within = "{ahead.last_day} or within {ahead.hours} hours or {assemblies_text(ahead.assemblies)}"
  unsure: Text = if maybe.is_empty() { "" } else { " {maybe.size} may be due," }
  var lines: List<Text> = ["{now.size} due,{unsure} and {soon.size} coming due by {within}."]
  if now.size + maybe.size + soon.size > 0 { lines.push(heading) }
  unread =
    world.unread_since_new.keys() + world.places.filter_map(place => place.map(crane => Int(crane)))
  lines + now + maybe + soon + warning(world, unread.map(crane => "TC{crane}"))
}

// Returns the exit code too.
pub fn check(world: World, winches: [Int], ahead: Use) -> (Int, List<Text>) {
  // A rental may use up what's left, so it runs out just if one unit less would reach a limit.
  less = Use { ..ahead, hours: max(ahead.hours - 1, 0), assemblies: max(ahead.assemblies - 1, 0) }

  rows = rows_of(world, winches)
  var lines: List<Text> = [heading], failing = Set<Text>()
  for row in rows {
    var status = List<Text>()
    if world.places[row.winch] is some(crane) { status.push("still on TC{crane}") }
    if not row.reached(less).is_empty() { status.push("runs out: {row.reached(less)}") }
    if status.is_empty() and not row.unread.is_empty() { status.push("needs a reading") }
    if status.is_empty() { status.push("lasts") } else { failing.add("W{row.winch}") }
    lines.push("{row.cells} {status.join("; ")}")
  }

  outcome: Text = if failing.is_empty() { "passes" } else { "fails on {failing.keys().join(", ")}" }
  use = "{ahead.hours} hours and {assemblies_text(ahead.assemblies)}"
  lines.insert(0, "The kit {outcome}. The rental is for {use}, until {ahead.last_day}.")
  (
    if failing.is_empty() { 0 } else { 1 },
    lines + warning(world, rows.flat_map(row => row.unread.keys())),
  )
}
