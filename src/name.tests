import ./records
import ./samples
import ./service_rules
import ./sheet { Refusal }
import ./yard

// What a reader sees of a name, such as "Câble 1" or "cable-1".
data Seen { has_capital: Bool, has_accent: Bool, has_gap: Bool, has_dash: Bool }

table Hidden      | text: Str {
  nothing         | ""
  zero_width      | "\u{200b}"
  soft_hyphen     | "\u{ad}"
  byte_order_mark | "\u{feff}"
}

table Blank | text: Str {
  no_break  | "\u{a0}"
  narrow    | "\u{202f}"
  wide      | "\u{3000}"
}

table Dash | text: Str {
  hyphen   | "\u{2010}"
  no_break | "\u{2011}"
  figure   | "\u{2012}"
  en       | "\u{2013}"
  em       | "\u{2014}"
  bar      | "\u{2015}"
  minus    | "\u{2212}"
}

type Disguise =
  | plain
  | split_accent
  | hidden(Hidden, Place)
  | blank_before(Blank)
  | blank_after(Blank)
  | blank_gap(Blank)
  | double_gap
  | other_dash(Dash)

type Place = start | middle | end
type Role = kind | service | part | crane
type Few = Int where 0 <= it <= 4
type Written = List<(Seen, Disguise)> where 1 <= it.size <= 4

fn spell(seen: Seen, disguise: Disguise) -> Text {
  first = if seen.has_capital { "C" } else { "c" }
  accented = if disguise is :split_accent { "a\u{302}" } else { "\u{e2}" }
  dash = if disguise is :other_dash(other) { other.text } else { "-" }
  stem = "{first}{if seen.has_accent { accented } else { "a" }}ble"
  word = "{stem}{if seen.has_dash { dash } else { "" }}"
  gap = if seen.has_gap { " " } else { "" }
  match disguise {
    :plain | :split_accent | :other_dash(_) => "{word}{gap}1"
    :hidden(hidden, :start) => "{hidden.text}{word}{gap}1"
    :hidden(hidden, :middle) => "{word}{hidden.text}{gap}1"
    :hidden(hidden, :end) => "{word}{gap}1{hidden.text}"
    :blank_before(blank) => "{blank.text}{word}{gap}1"
    :blank_after(blank) => "{word}{gap}1{blank.text}"
    :blank_gap(blank) => "{word}{if seen.has_gap { blank.text } else { "" }}1"
    :double_gap => "{word}{gap}{gap}1"
  }
}

// Reads a yard that has one thing in this role under each name. The first few parts are retired.
fn problem(role: Role, names: [Text], retired: Few) -> Text? {
  var rules = "kind,service\nwinch,oil\n", rows: Text = samples.header
  for name in names {
    match role {
      :kind => rules += "{name},oil\n"
      :service => rules += "winch,{name}\n"
      :part => rows += "2026-01-01 08:00,new,{name},,,,winch,\n"
      :crane => rows += "2026-01-01 08:00,reading,,{name},0,,,\n"
    }
  }

  if role is :part {
    for name in names.first_items(retired) { rows += "2026-02-01 08:00,retire,{name},,,,,\n" }
  }

  problem_with(rules, rows)
}

fn problem_with(rules: Str, rows: Str) -> Text? {
  today = samples.day("2026-06-01")
  _ = yard.replay(service_rules.parse(rules), Set.of(records.parse(rows)), today) catch Refusal(e) {
    return e.message
  }

  none
}

test "a yard is accepted just when a reader can tell its names apart" (
  written: Written,
  retired: Few,
) {
  role = each(Role.all)
  names = Set.of(written.map(((seen, disguise)) => spell(seen, disguise)))

  // Rules are matched to parts by their kind alone, so there a capital isn't difference enough.
  sights = Set.of(written.map(((seen, _)) => Seen {
    ..seen,
    has_capital: seen.has_capital and role != :kind,
  }))

  if names.size == sights.size {
    expect problem(role, names.keys(), retired) is none
  } else {
    expect problem(role, names.keys(), retired) is some(why)
      and why.ends_with("too alike to tell apart")
  }
}

test "every dash looks like a hyphen and like each other, and its neighbors don't" {
  (role, dash) = (each(Role.all), each(Dash.all).text)
  for other in ["-"] + Dash.all.map(each => each.text).filter(text => text != dash) {
    expect problem(role, ["W{dash}1", "W{other}1"], 0) is some(why) and why.contains("too alike")
  }

  expect problem(role, ["W{dash}1", "W\u{2016}1", "W\u{2211}1", "W\u{2213}1", "W1", "W--1"], 0)
    is none
}

type Unseen = hidden(Hidden) | blank(Blank) | spaced(Blank)
type Unseens = List<Unseen> where 1 <= it.size <= 3

// Each name in these files is in angle brackets.
const named_rules = "kind,service,includes\n<winch>,<oil>,\n<winch>,overhaul,<oil>\n"
const named_rows = """
  2026-01-01 08:00,new,<W1>,,,,<winch>,
  2026-01-01 08:00,reading,,<TC1>,0,,,
  2026-01-02 08:00,fit,<W1>,<TC1>,,,,
  2026-01-03 08:00,remove,<W1>,<TC1>,,,,
  2026-01-04 08:00,service,<W1>,,,,,<oil>
  2026-01-05 08:00,used,<W1>,,5,0,,
  2026-01-06 08:00,retire,<W1>,,,,,
  """

test "a name with nothing to see is refused as blank, wherever it's written" (pieces: Unseens) {
  unseen = pieces
    .map(piece => match piece {
      :hidden(:nothing) => "\u{2060}"
      :hidden(hidden) => "{hidden.text}"
      :blank(blank) => "{blank.text}"
      :spaced(blank) => "{blank.text} {blank.text}"
    })
    .join("")

  files = "{named_rules}|{samples.header}{named_rows}"
  blanked = each(0..files.count("<"))
  var with_blank = "", with_padding = ""
  for index, piece in files.split_in(ascii_set("<>")).list() {
    with_blank += if index == 2 * blanked + 1 { unseen } else { piece }
    with_padding += if index % 2 == 1 { unseen + piece } else { piece }
  }

  expect problem_in(with_blank) is some(why) and why.ends_with("can't be blank")
  expect problem_in(with_padding) is none
}

fn problem_in(files: Str) -> Text? {
  (rules, some(rows)) = files.cut('|') else panic("there are two files")
  problem_with(rules, rows)
}
