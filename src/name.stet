// The name of a part, a crane, a kind of part or a service, and every reason to refuse one.
//
// - A malformed name is refused as it's read, from any file or argument, since it couldn't be saved
//   or printed as it is. That's one that's empty, has a space at an end or has a control character.
// - A blank name, which has nothing that a reader could see, is refused in a rule, in a record as
//   it takes effect, and when a part is asked for.
// - Two names that look the same are refused once all the rules are read, or all the records have
//   taken effect. Names are compared exactly, so those would split one thing's rules or records
//   between them, and nobody could see why.
//
// Only the first is a rule of `Name`. A ledger that has the others must still be read, and so must
// a file to withdraw, or their records could never be taken out.
import unicode
import ./records { Event }
import ./service_rules { Rule }
import ./sheet { Refusal, refusal }

// A name that's both blank and malformed, such as an empty one, is refused as blank.
pub type Name = Text
  where not is_blank(it) or is_well_formed(it), "can't be blank",
    it == it.trim(), "can't begin or end with a space",
    not has_controls(it), "can't hold control characters"

fn is_well_formed(text: Str) -> Bool {
  not text.is_empty() and text == text.trim() and not has_controls(text)
}

// Direction marks count as control characters.
fn has_controls(text: Str) -> Bool { text.chars.any(char => char.is_unsafe_to_print()) }

pub fn refuse_blanks_in_rule(kind: Name, service: Name, includes: [Name]) {
  for name in [kind, service] + includes { refuse_blank(name) }
}

pub fn refuse_blanks_in_event(event: Event) {
  match event {
    :reading(name, _) | :used(name, _, _) | :retire(name) => refuse_blank(name)
    :new(part, other) | :remove(part, other) | :service(part, other) | :fit(part, other) => {
      refuse_blank(part)
      refuse_blank(other)
    }
  }
}

// Says why no part has the name that was asked for.
pub fn unknown_part(name: Name) -> Refusal {
  if is_blank(name) { blank_refusal(name) } else { refusal("there's no part named {name}") }
}

pub fn refuse_look_alikes_in_rules(by_kind: Map<Name, List<Rule>>) {
  // A rule under "Rope" would apply to no "rope".
  refuse_look_alikes("kinds", by_kind.keys(), ignore_case: true)
  for kind, rules in by_kind {
    refuse_look_alikes("{kind} services", rules.map(rule => rule.service))
  }
}

pub fn refuse_look_alikes_in_yard(parts: [Name], cranes: [Name]) {
  refuse_look_alikes("parts", parts)
  refuse_look_alikes("cranes", cranes)
}

fn refuse_blank(name: Name) {
  if is_blank(name) { fail blank_refusal(name) }
}

fn blank_refusal(name: Name) -> Refusal {
  refusal("the name \"{spelled_out(name)}\" can't be blank")
}

// Fails if two of these different names look the same. `things` says what they're the names of.
fn refuse_look_alikes(things: Str, names: [Name], ignore_case: Bool = false) {
  var by_look = Map<Text, Name>()
  for name in names {
    look = if ignore_case { unicode.name_key(look_of(name)) } else { look_of(name) }
    if by_look.get(look) is some(first) {
      pair = "\"{spelled_out(first)}\" and \"{spelled_out(name)}\""
      fail refusal("the {things} {pair} are too alike to tell apart")
    }

    by_look[look] = name
  }
}

// Returns what a reader sees of a character: nothing, a gap, a dash or the character itself.
fn seen_as(char: Char) -> Char? {
  if unicode.is_default_ignorable(char) { return none }
  if char.is_space() { return ' ' }
  if char is '\u{2010}'..='\u{2015}' | '\u{2212}' { '-' } else { char }
}

fn is_blank(text: Str) -> Bool { text.chars.all(char => seen_as(char) is none | some(' ')) }

// Returns what a reader sees of a name, with one way to write each gap and accented letter.
fn look_of(name: Name) -> Text {
  var visible = ""
  for char in name.chars {
    if seen_as(char) is some(seen) { visible.push_char(seen) }
  }

  unicode.words(unicode.nfc(visible)).join(" ")
}

fn spelled_out(name: Name) -> Text {
  name.char_list()
    .map(char => if Int(char) < 128 { "{char}" } else { "<U+{Int(char).hex(4).upper_ascii()}>" })
    .join("")
}
