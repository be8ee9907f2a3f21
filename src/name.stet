// Names are compared exactly, so two that look the same would split one thing's rules or records
// between them, and nobody could see why.
import unicode
import ./sheet { refusal }

// The name of a part, a crane, a kind of part or a service. The second rule only gives a better
// reason for some of what the later ones refuse. Other blank names are left to `refuse_blank`.
pub type Name = Text
  where not it.is_empty(), "can't be blank",
    not (shows_nothing(it) and (it != it.trim() or has_controls(it))), "can't be blank",
    it == it.trim(), "can't begin or end with a space",
    not has_controls(it), "can't hold control characters"

fn has_controls(text: Str) -> Bool { text.chars.any(char => char.is_unsafe_to_print()) }

// Says whether this text has only gaps and characters that aren't shown.
fn shows_nothing(text: Str) -> Bool {
  text.chars.all(char => char.is_space() or unicode.is_default_ignorable(char))
}

// Fails if two of these different names look the same. `things` says what they're the names of.
pub fn refuse_look_alikes(things: Str, names: [Name], ignore_case: Bool = false) {
  var by_look = Map<Text, Name>()
  for name in names {
    look = if ignore_case { unicode.name_key(look_of(name)) } else { look_of(name) }
    if by_look.get(look) is some(first) {
      pair = "\"{spelled_out(first)}\" and \"{spelled_out(name)}\""
      fail refusal("the {things} {pair} are too alike to tell apart")
    }

    by_look[look] = name
  }
}

// Fails if there's nothing to see in this name. That isn't a rule of `Name`, since a ledger that
// has such a name must still be read, for its records to be withdrawn.
pub fn refuse_blank(name: Name) {
  if shows_nothing(name) {
    fail refusal("the name \"{spelled_out(name)}\" can't be blank")
  }
}

// Leaves out what can't be seen, and has one way to write each gap, dash and accented letter.
fn look_of(name: Name) -> Text {
  var visible = ""
  for char in name.chars {
    if unicode.is_default_ignorable(char) { continue }
    visible.push_char(if char is '\u{2010}'..='\u{2015}' | '\u{2212}' { '-' } else { char })
  }

  unicode.words(unicode.nfc(visible)).join(" ")
}

fn spelled_out(name: Name) -> Text {
  name.char_list()
    .map(char => if Int(char) < 128 { "{char}" } else { "<U+{Int(char).hex(4).upper_ascii()}>" })
    .join("")
}
