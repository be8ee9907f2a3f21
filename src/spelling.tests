import ./records
import ./samples
import ./service_rules
import ./sheet { Refusal }
import ./yard

// What a reader sees of a name, such as "Câble 1" or "cable1".
data Seen { has_capital: Bool, has_accent: Bool, has_gap: Bool }

table Hidden      | text: Str {
  nothing         | ""
  zero_width      | "\u{200b}"
  soft_hyphen     | "\u{ad}"
  byte_order_mark | "\u{feff}"
}

table Blank | text: Str {
  no_break  | "\u{a0}"
  narrow    | "\u{202f}"
  wide      | "\u{3000}"
}

type Disguise =
  | plain
  | split_accent
  | hidden(Hidden, Place)
  | blank_before(Blank)
  | blank_after(Blank)
  | blank_gap(Blank)
  | double_gap

type Place = start | middle | end
type Role = kind | service | part | crane
type Few = Int where 0 <= it <= 4
type Written = List<(Seen, Disguise)> where 1 <= it.size <= 4

fn spell(seen: Seen, disguise: Disguise) -> Text {
  first = if seen.has_capital { "C" } else { "c" }
  accented = if disguise is :split_accent { "a\u{302}" } else { "\u{e2}" }
  word = "{first}{if seen.has_accent { accented } else { "a" }}ble"
  gap = if seen.has_gap { " " } else { "" }
  match disguise {
    :plain | :split_accent => "{word}{gap}1"
    :hidden(hidden, :start) => "{hidden.text}{word}{gap}1"
    :hidden(hidden, :middle) => "{word}{hidden.text}{gap}1"
    :hidden(hidden, :end) => "{word}{gap}1{hidden.text}"
    :blank_before(blank) => "{blank.text}{word}{gap}1"
    :blank_after(blank) => "{word}{gap}1{blank.text}"
    :blank_gap(blank) => "{word}{if seen.has_gap { blank.text } else { "" }}1"
    :double_gap => "{word}{gap}{gap}1"
  }
}

// Reads a yard that has one thing in this role under each name. The first few parts are retired.
fn problem(role: Role, names: [Text], retired: Few) -> Text? {
  var rules = "kind,service\nwinch,oil\n", rows: Text = samples.header
  for name in names {
    match role {
      :kind => rules += "{name},oil\n"
      :service => rules += "winch,{name}\n"
      :part => rows += "2026-01-01 08:00,new,{name},,,,winch,\n"
      :crane => rows += "2026-01-01 08:00,reading,,{name},0,,,\n"
    }
  }

  if role is :part {
    for name in names.first_items(retired) { rows += "2026-02-01 08:00,retire,{name},,,,,\n" }
  }

  today = samples.day("2026-06-01")
  _ = yard.replay(service_rules.parse(rules), Set.of(records.parse(rows)), today) catch Refusal(e) {
    return e.message
  }

  none
}

test "a yard is accepted just when a reader can tell its names apart" (
  written: Written,
  retired: Few,
) {
  role = each(Role.all)
  names = Set.of(written.map(((seen, disguise)) => spell(seen, disguise)))

  // Rules are matched to parts by their kind alone, so there a capital isn't difference enough.
  sights = Set.of(written.map(((seen, _)) => Seen {
    ..seen,
    has_capital: seen.has_capital and role != :kind,
  }))

  if names.size == sights.size {
    expect problem(role, names.keys(), retired) is none
  } else {
    expect problem(role, names.keys(), retired) is some(why)
      and why.ends_with("too alike to tell apart")
  }
}
