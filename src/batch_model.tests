// A ledger and a batch that changes it, and what `record` should say of that. Time goes in steps of
// half a day. Cranes are read on whole days, and parts move at any step.
import ./samples { header }

// Whether a record is in the ledger before the batch and after it, and which files have it.
table Fate | before: Bool | after: Bool | is_withdrawn: Bool | is_sent: Bool {
  absent   | false        | false       | false              | false
  added    | false        | true        | false              | true
  kept     | true         | true        | false              | false
  repeated | true         | true        | false              | true
  put_back | true         | true        | true               | true
  lost     | true         | false       | true               | false
}

// In the order of their names, which isn't the ledger's.
table Crane | written: Str {
  tenth     | "TC10"
  second    | "TC2"
}

type Gain = Int where 0 <= it <= 2
type Step = Int where 0 <= it <= 12

// A day's reading. One that's mended is replaced by one that's an hour higher.
data Day { gain: Gain, fate: Fate, is_mended: Bool }

// One stay of a part of its own. A part may be retired as it comes off.
data Stay { crane: Crane, start: Step, steps: Step, fate: Fate, is_retired: Bool }

type Stays = List<Stay> where it.size <= 4

// `was_refused` puts a record in the ledger that's dated ahead, which the batch withdraws.
pub data Change { days: [[Day; 6]; 2], stays: Stays, was_refused: Bool }

data Row { step: Int, cells: Text, words: Text, fate: Fate }
data Reading { step: Int, hours: Int, fate: Fate }
data Gap { start: Int, end: Int, from: Int, to: Int }

fn time_of(step: Int) -> Text {
  "2026-03-{(1 + step / 2).zero_pad(2)} {if step % 2 == 0 { "06" } else { "18" }}:00"
}

// A stay of no steps hasn't ended.
fn Stay.covers(self, step: Int) -> Bool {
  @start <= step and (@steps == 0 or step < @start + @steps)
}

fn Change.readings(self, crane: Crane) -> List<Reading> {
  var found: List<Reading> = [Reading { step: 0, hours: 0, fate: :kept }], hours = 0
  for index, day in @days[Int(crane)] {
    step = 2 * (index + 1)
    hours += day.gain
    found.push(Reading { step, hours, fate: day.fate })
    if day.fate is :lost and day.is_mended {
      hours += 1
      found.push(Reading { step, hours, fate: :added })
    }
  }

  found
}

fn Change.rows(self) -> List<Row> {
  var rows = List<Row>()
  for crane in Crane.all.reversed() {
    for Reading { step, hours, fate } in @readings(crane) {
      words = "reading of {hours} on {crane.written}"
      rows.push(Row { step, cells: "reading,,{crane.written},{hours},,,", words, fate })
    }
  }

  for index, stay in @stays {
    (part, crane, fate) = ("W{index}", stay.crane.written, stay.fate)
    rows.push(Row {
      step: 0,
      cells: "new,{part},,,,winch,",
      words: "new winch {part}",
      fate: :kept,
    })

    rows.push(Row {
      step: stay.start,
      cells: "fit,{part},{crane},,,,",
      words: "fit {part} to {crane}",
      fate,
    })

    if stay.steps == 0 { continue }
    step = stay.start + stay.steps
    rows.push(Row {
      step,
      cells: "remove,{part},{crane},,,,",
      words: "remove {part} from {crane}",
      fate,
    })

    if stay.is_retired {
      rows.push(Row { step, cells: "retire,{part},,,,,", words: "retire {part}", fate })
    }
  }

  if @was_refused {
    rows.push(Row {
      step: 60,
      cells: "reading,,TC3,0,,,",
      words: "reading of 0 on TC3",
      fate: :lost,
    })
  }

  rows
}

pub const today = "2026-03-30"

fn csv_of(rows: [Row]) -> Text {
  header + rows.map(row => "{time_of(row.step)},{row.cells}\n").join("")
}

pub fn Change.ledger_csv(self) -> Text { csv_of(@rows().filter(row => row.fate.before)) }
pub fn Change.sent_csv(self) -> Text { csv_of(@rows().filter(row => row.fate.is_sent)) }

pub fn Change.withdrawn_csv(self) -> Text {
  csv_of(@rows().filter(row => row.fate.is_withdrawn).reversed())
}

// Returns the lines that should follow the counts. Ties are in the order of the ledger.
pub fn Change.loss_notice(self) -> Text {
  lost = @rows().filter(row => row.fate.before and not row.fate.after)
  var lines = ""
  for step in 0..=60 {
    for event in ["reading", "remove", "fit", "retire"] {
      for row in lost.filter(row => row.step == step and row.cells.starts_with(event)) {
        lines += "  {time_of(step)} {row.words}\n"
      }
    }
  }

  if lines.is_empty() { "" } else { "\nTaken out of the ledger:\n{lines}" }
}

// Looks for a part on the crane at every step between two readings.
fn Change.bare(self, crane: Crane, counts: fn(Fate) -> Bool) -> List<Gap> {
  readings = @readings(crane).filter(reading => counts(reading.fate))
  stays = @stays.filter(stay => stay.crane == crane and counts(stay.fate))
  var found = List<Gap>()
  for index in 1..readings.size {
    (from, to) = (readings[index - 1], readings[index])
    var is_bare = to.hours > from.hours
    for step in from.step..to.step {
      if stays.any(stay => stay.covers(step)) { is_bare = false }
    }

    if is_bare {
      found.push(Gap { start: from.step, end: to.step, from: from.hours, to: to.hours })
    }
  }

  found
}

// Returns the lines that should end what `record` prints.
pub fn Change.bare_notice(self) -> Text {
  var lines = ""
  for crane in Crane.all {
    known = @bare(crane, fate => fate.before)
    fresh = @bare(crane, fate => fate.after).filter(gap => @was_refused or not known.has(gap))
    if fresh.is_empty() { continue }
    total = fresh.sum(gap => gap.to - gap.from)
    times = "{time_of(fresh[0].start)} and {time_of(fresh[fresh.size - 1].end)}"
    lines += "  {crane.written}: {total} between {times}\n"
  }

  if lines.is_empty() { "" } else { "\nHours worked with no part fitted:\n{lines}" }
}
