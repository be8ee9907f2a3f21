// The text that each command prints.
import unicode
import ./ledger { Receipt }
import ./units { Hours, Name, hours_text }
import ./yard { Yard }

// Says what a batch added, and how it changed the hours that parts are charged.
pub fn receipt(done: Receipt) -> Text {
  summary = "Records: {done.added} added, {done.known} already known, {done.withdrawn} withdrawn.\n"
  before = done.before else return summary

  var rows: List<List<Text>> = [["PART", "HOURS CREDITED", "HOURS SINCE NEW"]]
  for name in done.after.parts.keys().sorted() {
    total = hours_since_new(done.after, name)
    credit = total - hours_since_new(before, name)
    if credit != 0 {
      rows.push([
        name,
        "{if credit > 0 { "+" } else { "" }}{hours_text(credit)}",
        hours_text(total),
      ])
    }
  }

  if rows.size == 1 { return summary }
  summary + "\n" + unicode.format_table(rows, [:left, :right, :right])
}

fn hours_since_new(state: Yard, name: Name) -> Hours {
  if state.parts.get(name) is some(found) { state.hours_since(found, found.new_at) } else { 0 }
}
