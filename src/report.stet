// The text that each command prints. main works out each answer and hands it over ready. This
// module only looks up the details that it shows beside one, such as a part's clocks and their
// status.
import time
import unicode
import ./bare
import ./clock { Limit, Outlook, ServiceClock, clocks_of }
import ./credits { Credit }
import ./due { Reminder }
import ./kit
import ./ledger { Receipt }
import ./name { Name }
import ./part { Part }
import ./plan { Outcome }
import ./records { Record }
import ./rental { Rental }
import ./schedule { Job }
import ./units { hours_text, minute_text }
import ./yard { Yard }

// Says what a batch added and took out, how it changed the hours that parts are charged, and which
// hours it left with no part.
pub fn receipt(done: Receipt, credited: [Credit], newly_bare: [bare.Total]) -> Text {
  summary = "Records: {done.added} added, {done.known} already known, {done.withdrawn} withdrawn.\n"
  summary + taken_out(done.taken_out) + credit_table(credited) + bare_hours(newly_bare)
}

fn taken_out(lost: [Record]) -> Text {
  if lost.is_empty() { return "" }
  "\nTaken out of the ledger:\n" + lost.map(record => "  {record}\n").join("")
}

fn credit_table(credited: [Credit]) -> Text {
  if credited.is_empty() { return "" }

  var rows: List<List<Text>> = [["PART", "HOURS CREDITED", "HOURS SINCE NEW"]]
  for credit in credited {
    sign = if credit.hours > 0 { "+" } else { "" }
    rows.push([credit.part, "{sign}{hours_text(credit.hours)}", hours_text(credit.since_new)])
  }

  "\n" + unicode.format_table(rows, [:left, :right, :right])
}

fn bare_hours(totals: [bare.Total]) -> Text {
  if totals.is_empty() { return "" }

  var text = "\nHours worked with no part fitted:\n"
  for bare.Total { crane, hours, start, end } in totals {
    text += "  {crane}: {hours_text(hours)} between {minute_text(start)} and {minute_text(end)}\n"
  }

  text
}

// Lists every clock of these parts.
pub fn parts(state: Yard, names: [Name], today: time.Date) -> Text {
  clock_listing(state, names, (part, running) => {
    if part.retired_at is none and running.is_due(today) { "due" } else { "-" }
  })
}

// Lists the work that's due, may be due or is coming due, and then the cranes that need reading.
pub fn work(state: Yard, reminders: [Reminder], unread: Set<Name>, outlook: Outlook) -> Text {
  var listing = ClockTable()
  for reminder in reminders {
    status = "{reminder.urgency.label}: {limit_names(reminder.reached)}"
    listing.add(state.part_named(reminder.part), reminder.clock, status)
  }

  var text = "{reminder_counts(reminders)} by {outlook_text(outlook)}.\n"
  if not reminders.is_empty() { text += "\n" + listing.text() }
  text + last_readings(state, unread) + idle_rules(state)
}

fn reminder_counts(reminders: [Reminder]) -> Text {
  now = reminders.count(reminder => reminder.urgency is :due)
  maybe = reminders.count(reminder => reminder.urgency is :may_be_due)
  soon = reminders.count(reminder => reminder.urgency is :soon)
  if maybe == 0 { return "{now} due, and {soon} coming due" }
  "{now} due, {maybe} may be due, and {soon} coming due"
}

// Says whether a kit passes, and gives the verdict on each of its clocks.
pub fn kit_check(state: Yard, names: [Name], failing: [Name], outlook: Outlook) -> Text {
  clocks = clock_listing(state, names, (part, running) => kit_status(part, running, outlook))
  outcome = if failing.is_empty() { "The kit passes." } else { failure_text(failing) }
  "{outcome} The rental is for {use_text(outlook)}, until {outlook.last_day}.\n\n{clocks}"
    + idle_rules(state)
}

// Gives the verdict on a kit whose site services can be planned, and then the jobs if it passes.
pub fn kit_plan(
  state: Yard,
  names: [Name],
  outcome: Outcome,
  rental: Rental,
  avoids_weekends: Bool,
) -> Text {
  clocks = clock_listing(state, names, (part, running) => {
    if plan.is_planned(part, running, rental) {
      "planned"
    } else {
      kit_status(part, running, rental.outlook)
    }
  })

  (verdict, jobs) = match outcome {
    :fails_on(failing) => (failure_text(failing), "")
    :passes(found) =>
      (success_text(found.visits.size), job_table(found.jobs, rental, avoids_weekends))
  }

  dates = "from {rental.first_day} until {rental.outlook.last_day}"
  "{verdict} The rental is for {use_text(rental.outlook)}, {dates}.\n\n{clocks}{jobs}{idle_rules(state)}"
}

fn job_table(jobs: [Job], rental: Rental, avoids_weekends: Bool) -> Text {
  if jobs.is_empty() { return "" }

  var rows: List<List<Text>> = [["DATE", "WHERE", "RENTAL HOURS", "PART", "SERVICE"]]
  for job in jobs {
    place = plan.venue(rental, job.day, avoids_weekends).name
    worked = hours_text(rental.hours_after(job.day - 1))
    rows.push(["{rental.date(job.day)}", place, worked, job.part, job.service])
  }

  "\n" + unicode.format_table(rows, [])
}

fn success_text(visits: Int) -> Text {
  "The kit passes with {visits} site {if visits == 1 { "visit" } else { "visits" }}."
}

fn failure_text(failing: [Name]) -> Text { "The kit fails on {failing.join(", ")}." }

fn use_text(outlook: Outlook) -> Text {
  "{hours_text(outlook.hours)} hours and {outlook.assemblies.with_noun("assembly", "assemblies")}"
}

// Lists every clock of these parts, and then the cranes that those clocks are waiting for.
fn clock_listing(state: Yard, names: [Name], status: fn(Part, ServiceClock) -> Text) -> Text {
  var listing = ClockTable(), unread = Set<Name>()
  for name in names {
    part = state.part_named(name)
    for running in clocks_of(state, part) {
      listing.add(part, running, status(part, running))
      unread.add_all(running.unread_cranes)
    }
  }

  listing.text() + last_readings(state, unread)
}

fn kit_status(part: Part, running: ServiceClock, outlook: Outlook) -> Text {
  verdict = kit.verdict(running, outlook)
  wear: Text = match verdict {
    :lasts => "lasts"
    :runs_out(limits) => "runs out: {limit_names(limits)}"
    :needs_reading => "needs a reading"
  }

  match kit.obstacle(part) {
    none => wear
    some(:retired) => "retired"
    some(:on_crane(crane)) => "still on {crane}"
      + if verdict is :runs_out(_) { "; {wear}" } else { "" }
  }
}

fn limit_names(limits: [Limit]) -> Text { limits.map(limit => limit.name).join(", ") }

fn outlook_text(outlook: Outlook) -> Text {
  assemblies = outlook.assemblies.with_noun("assembly", "assemblies")
  "{outlook.last_day} or within {hours_text(outlook.hours)} hours or {assemblies}"
}

type ClockTable { rows: List<List<Text>> }

fn ClockTable.new() -> ClockTable {
  ClockTable {
    rows: [
      ["PART", "KIND", "WHERE", "SERVICE", "HOURS", "ASSEMBLIES", "SINCE", "DUE ON", "STATUS"],
    ],
  }
}

fn ClockTable.add(edit self, part: Part, running: ServiceClock, status: Str) {
  is_unread = running.unread_cranes.size > 0
  @rows.push([
    part.name,
    part.kind,
    location(part),
    running.service,
    out_of(
      hours_text(running.hours) + if is_unread { "+" } else { "" },
      running.limits.hours.map(limit => hours_text(limit)),
    ),
    out_of("{running.assemblies}", running.limits.assemblies.map(limit => "{limit}")),
    "{running.started}",
    if running.due_date() is some(date) { "{date}" } else { "-" },
    status,
  ])
}

fn ClockTable.text(self) -> Text { unicode.format_table(@rows, []) }

fn last_readings(state: Yard, cranes: Set<Name>) -> Text {
  if cranes.is_empty() { return "" }

  var text = "\n+ Hours aren't counted beyond a crane's last reading:\n"
  for crane in cranes.keys().sorted() {
    text += "  {crane} was last read at {minute_text(state.meter_of(crane).latest().at)}\n"
  }

  text
}

// A kind that no part has may be misspelled, and then the parts that it was meant for lack its
// rules.
fn idle_rules(state: Yard) -> Text {
  kinds = state.kinds_without_parts()
  if kinds.is_empty() { return "" }
  "\nNo part is of these kinds in rules.csv: {kinds.join(", ")}\n"
}

fn out_of(used: Str, limit: Text?) -> Text {
  if limit is some(allowed) { "{used}/{allowed}" } else { used }
}

fn location(part: Part) -> Text {
  if part.retired_at is not none { return "retired" }
  part.current_stint()?.crane else "yard"
}
