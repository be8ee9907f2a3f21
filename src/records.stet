// The records that the yard sends in, and their form as CSV.
import csv
import ./name { Name }
import ./sheet { refusal }
import ./typed_hours { refuse_third_place }
import ./units { GivenCount, GivenHours, Minute, hours_text, minute_text }

pub data Record { at: Minute, event: Event }

pub type Event =
  | reading(crane: Name, hours: GivenHours)
  | new(part: Name, kind: Name)
  | remove(part: Name, crane: Name)
  | service(part: Name, service: Name)
  | used(part: Name, hours: GivenHours, assemblies: GivenCount)
  | fit(part: Name, crane: Name)
  | retire(part: Name)

Record is Shown {
  fn text(self) -> Text {
    what = match @event {
      :reading(crane, hours) => "reading of {hours_text(hours)} on {crane}"
      :new(part, kind) => "new {kind} {part}"
      :remove(part, crane) => "remove {part} from {crane}"
      :service(part, service) => "service {service} on {part}"
      :used(part, _, _) => "outside use of {part}"
      :fit(part, crane) => "fit {part} to {crane}"
      :retire(part) => "retire {part}"
    }

    "{minute_text(@at)} {what}"
  }
}

// The order in which events of the same minute take effect. It lets a part come off one crane, be
// serviced and go on the next, whatever order the rows are in.
table rank(event: Event) -> Int {
  :reading(_, _) => 0
  :new(_, _)     => 1
  :remove(_, _)  => 2
  :service(_, _) => 3
  :used(_, _, _) => 4
  :fit(_, _)     => 5
  :retire(_)     => 6
}

pub fn in_order_of_effect(records: Set<Record>) -> List<Record> {
  claim is_permutation(result, records.keys())
  claim every i in 0..result.size {
    every j in i + 1..result.size { may_precede(result[i], result[j]) }
  }

  records.keys().sorted_by(record => (record.at, rank(record.event)))
}

// Time comes first. Within a minute, each event rules out the ones that belong before it.
pub spec fn may_precede(first: Record, next: Record) -> Bool {
  if first.at != next.at { return first.at < next.at }

  match first.event {
    :reading(_, _) => true
    :new(_, _) => next.event is not :reading(_, _)
    :remove(_, _) => next.event is not :reading(_, _) | :new(_, _)
    :service(_, _) => next.event is :service(_, _) | :used(_, _, _) | :fit(_, _) | :retire(_)
    :used(_, _, _) => next.event is :used(_, _, _) | :fit(_, _) | :retire(_)
    :fit(_, _) => next.event is :fit(_, _) | :retire(_)
    :retire(_) => next.event is :retire(_)
  }
}

data Row {
  time: Text,
  event: Text,
  part: Name? = none,
  crane: Name? = none,
  hours: GivenHours? = none,
  assemblies: GivenCount? = none,
  kind: Name? = none,
  service: Name? = none,
}

Row is csv.Csv { is_saved = true }

// Equal records count once. That would lose hours if a file to add meant two uses by them, so there
// they're refused.
pub fn parse(text: Str, is_to_add: Bool = false) -> List<Record> {
  claim if succeeds and is_to_add { has_each_use_once(result) }

  optional = ["part", "crane", "hours", "assemblies", "kind", "service"]
  rows = sheet.rows<Row>(text, optional, reader => refuse_third_place(reader, "hours"))
  var found = List<Record>(), uses = Set<Record>()
  for (line, row) in rows {
    invariant if is_to_add {
      has_each_use_once(found)
        and every earlier in found { earlier.event is not :used(_, _, _) or uses.has(earlier) }
    }

    record = row.record() catch e { fail refusal("line {line}: {e.message}") }
    if is_to_add and record.event is :used(_, _, _) and not uses.add(record) {
      fail refusal(
        "line {line}: this \"used\" record is in the file twice, so give each use its own minute"
      )
    }

    found.push(record)
  }

  found
}

spec fn has_each_use_once(records: [Record]) -> Bool {
  every i in 0..records.size {
    every j in 0..i {
      records[i].event is not :used(_, _, _) or records[i] != records[j]
    }
  }
}

pub fn format(records: [Record]) -> Text {
  var writer = csv.Writer.for_programs(',', line_ending: :lf)
  writer.write_header<Row>()
  for record in records {
    writer.write_record(record.row()) catch _ { panic("a Row fits its own header") }
  }

  writer.take_text()
}

fn Row.record(self) -> Record {
  at = units.parse_minute(@time)
    else fail refusal("the time must be a date and a time of day, such as 2027-01-05 08:30")
  event: Event = match @event {
    "reading" => :reading(needed(@crane, "crane"), needed(@hours, "hours"))
    "new" => :new(needed(@part, "part"), needed(@kind, "kind"))
    "remove" => :remove(needed(@part, "part"), needed(@crane, "crane"))
    "service" => :service(needed(@part, "part"), needed(@service, "service"))
    "used" =>
      :used(needed(@part, "part"), needed(@hours, "hours"), needed(@assemblies, "assemblies"))
    "fit" => :fit(needed(@part, "part"), needed(@crane, "crane"))
    "retire" => :retire(needed(@part, "part"))
    else => fail refusal("the event must be new, fit, remove, reading, service, used or retire")
  }

  // Someone who writes hours on a fit expects them to count, so a spare cell isn't just dropped.
  record = Record { at, event }
  kept = record.row().filled_columns()
  if @filled_columns().first_where(column => not kept.has(column)) is some(spare) {
    fail refusal("{spare} must be empty when the event is {@event}")
  }

  record
}

fn needed<T: Copy>(cell: T?, column: Str) -> T {
  cell else fail refusal("this event needs a value under {column}")
}

fn Row.filled_columns(self) -> List<Str> {
  var columns = List<Str>()
  if @part is not none { columns.push("part") }
  if @crane is not none { columns.push("crane") }
  if @hours is not none { columns.push("hours") }
  if @assemblies is not none { columns.push("assemblies") }
  if @kind is not none { columns.push("kind") }
  if @service is not none { columns.push("service") }
  columns
}

fn Record.row(self) -> Row {
  time = minute_text(@at)
  match @event {
    :reading(crane, hours) => Row { time, event: "reading", crane, hours }
    :new(part, kind) => Row { time, event: "new", part, kind }
    :remove(part, crane) => Row { time, event: "remove", part, crane }
    :service(part, service) => Row { time, event: "service", part, service }
    :used(part, hours, assemblies) => Row { time, event: "used", part, hours, assemblies }
    :fit(part, crane) => Row { time, event: "fit", part, crane }
    :retire(part) => Row { time, event: "retire", part }
  }
}
