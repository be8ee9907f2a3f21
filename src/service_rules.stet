// The yard's own service rules, as it writes them in rules.csv.
import csv
import ./name { Name, refuse_blanks_in_rule, refuse_look_alikes_in_rules }
import ./sheet { refusal }
import ./typed_hours { refuse_third_place }
import ./units { GivenCount, GivenHours }

pub type HourLimit = GivenHours where it > 0, "must be more than 0"
pub type CountLimit = GivenCount where it > 0, "must be more than 0"
pub type MonthLimit = Int where 1 <= it <= 12_000

// How much use is allowed between two services. A limit that's none doesn't apply.
pub data Limits {
  hours: HourLimit? = none,
  months: MonthLimit? = none,
  assemblies: CountLimit? = none,
}

// Where a service is done. One that's done on site can be done in the yard too.
pub type Place = site | workshop

pub data Rule { service: Name, limits: Limits, includes: List<Name>, place: Place }

pub type Rules { pub readonly by_kind: Map<Name, List<Rule>> }
  // A kind with no rules would have no clocks, and so would pass any kit check.
  claim every _, rules in @by_kind { not rules.is_empty() }
  claim every _, rules in @by_kind { names_each_once(rules) }

spec fn names_each_once(rules: [Rule]) -> Bool {
  every i in 0..rules.size {
    every j in 0..i { rules[i].service != rules[j].service }
  }
}

pub fn Rules.has_kind(self, kind: Name) -> Bool { @by_kind.has(kind) }

pub fn Rules.for_kind(self, kind: Name) -> [Rule] {
  claim if @by_kind.get(kind) is some(rules) { result == rules } else { result.is_empty() }

  rules = @by_kind.get(kind) else return []
  rules
}

// Returns the services that count as done along with this one: itself, those that it includes,
// those that they include, and so on. It's none if this kind of part has no such service.
pub fn Rules.done_with(self, kind: Name, service: Name) -> List<Name>? {
  claim (result is not none) == @for_kind(kind).any(rule => rule.service == service)
  claim if result is some(done) { is_all_included(@for_kind(kind), service, done) }

  rules = @for_kind(kind)
  if not rules.any(rule => rule.service == service) { return none }

  var done: List<Name> = [service], next = 0
  while next < done.size {
    invariant 0 <= next <= done.size and done.size > 0 and done[0] == service
    invariant every i in 1..done.size {
      any j in 0..i { includes(rules, done[j], done[i]) }
    }

    invariant every j in 0..next {
      every smaller: Name {
        if includes(rules, done[j], smaller) { done.has(smaller) }
      }
    }

    rule = rules.first_where(rule => rule.service == done[next])
      else panic("`parse` refuses a rule that includes an unknown service")
    prove every smaller: Name {
      includes(rules, done[next], smaller) == rule.includes.has(smaller)
    }

    for smaller in rule.includes { done.push_unique(smaller) }
    prove every smaller in rule.includes { done.has(smaller) }
    next += 1
  }

  done
}

// Says whether one service's own row names another under `includes`.
pub spec fn includes(rules: [Rule], larger: Name, smaller: Name) -> Bool {
  any rule in rules { rule.service == larger and rule.includes.has(smaller) }
}

// Says whether `done` has this service and all that it includes at any depth, and nothing else.
pub spec fn is_all_included(rules: [Rule], service: Name, done: [Name]) -> Bool {
  done.first() == service
    and every i in 1..done.size {
      any j in 0..i { includes(rules, done[j], done[i]) }
    }
    and every larger in done {
      every smaller: Name {
        if includes(rules, larger, smaller) { done.has(smaller) }
      }
    }
}

// Says whether doing one service counts as doing another.
pub spec fn restarts(rules: [Rule], larger: Name, service: Name) -> Bool {
  opaque

  any done: List<Name> { is_all_included(rules, larger, done) and done.has(service) }
}

pub proof fn restarts_just(rules: [Rule], larger: Name, done: List<Name>) {
  require is_all_included(rules, larger, done)
  claim every service: Name { restarts(rules, larger, service) == done.has(service) }

  prove every other: List<Name> {
    if is_all_included(rules, larger, other) {
      every service in other { done.has(service) }
    }
  } by {
    has_no_more(rules, larger, done, larger, other, other.size)
  }
}

// Whatever a smaller service restarts, so does one that includes it.
pub proof fn restarts_at_any_depth(rules: [Rule], larger: Name, done: List<Name>, smaller: Name) {
  require is_all_included(rules, larger, done), done.has(smaller)
  claim every service: Name {
    if restarts(rules, smaller, service) { done.has(service) }
  }

  prove every other: List<Name> {
    if is_all_included(rules, smaller, other) {
      every service in other { done.has(service) }
    }
  } by {
    has_no_more(rules, larger, done, smaller, other, other.size)
  }
}

proof fn has_no_more(
  rules: [Rule],
  larger: Name,
  done: [Name],
  smaller: Name,
  other: [Name],
  count: Int,
) {
  require is_all_included(rules, larger, done), is_all_included(rules, smaller, other)
  require done.has(smaller), 0 <= count <= other.size
  claim every i in 0..count { done.has(other[i]) }

  if count > 0 { has_no_more(rules, larger, done, smaller, other, count - 1) }
}

data Row is csv.Csv {
  kind: Name,
  service: Name,
  hours: HourLimit?,
  months: MonthLimit?,
  assemblies: CountLimit?,
  includes: Text?,
  place: Text?,
}

pub fn parse(text: Str) -> Rules {
  optional = ["hours", "months", "assemblies", "includes", "place"]
  rows = sheet.rows<Row>(text, optional, reader => refuse_third_place(reader, "hours"))
  var by_kind = Map<Name, List<Rule>>()
  for (line, row) in rows {
    edit siblings = by_kind.get_or_insert(row.kind, [])
    if siblings.any(rule => rule.service == row.service) {
      fail refusal("line {line}: {row.kind} already has a rule for {row.service}")
    }

    includes = parse_names(row.includes)
      else fail refusal("line {line}: includes must be names with semicolons between them")
    refuse_blanks_in_rule(row.kind, row.service, includes) catch e {
      fail refusal("line {line}: {e.message}")
    }

    word = row.place else "workshop"
    place = Place.from_name(word)
      else fail refusal("line {line}: place must be site or workshop, not \"{word}\"")
    limits = Limits { hours: row.hours, months: row.months, assemblies: row.assemblies }
    siblings.push(Rule { service: row.service, limits, includes, place })
  }

  refuse_look_alikes_in_rules(by_kind)
  rules = Rules { by_kind }
  rules.refuse_unknown_includes()
  rules.refuse_circles()
  rules.refuse_workshop_work_on_site()
  rules
}

fn parse_names(cell: Text?) -> List<Name>? {
  text = cell else return []
  var names = List<Name>()
  for name in text.split(';') { names.push(try Name.of(name.trim())) }
  names
}

fn Rules.refuse_unknown_includes(self) {
  for kind, rules in @by_kind {
    for rule in rules {
      for smaller in rule.includes {
        if not rules.any(other => other.service == smaller) {
          fail refusal("{rule.service} includes {smaller}, but {kind} has no rule for that")
        }
      }
    }
  }
}

// In a circle, the smallest service would restart the largest one's clock.
fn Rules.refuse_circles(self) {
  for kind, rules in @by_kind {
    for rule in rules {
      if rule.includes.any(
        smaller => @done_with(kind, smaller) is some(done) and done.has(rule.service)
      ) {
        fail refusal(
          "{rule.service} for {kind} includes itself, directly or through another service"
        )
      }
    }
  }
}

// A job on site would otherwise restart the clock of a service that can't be done there. A chain of
// includes from site to workshop has such a pair in it, so it's enough to look one level down.
fn Rules.refuse_workshop_work_on_site(self) {
  for kind, rules in @by_kind {
    for rule in rules {
      if rule.place is :workshop { continue }
      for other in rules {
        if other.place is :workshop and rule.includes.has(other.service) {
          fail refusal(
            "{rule.service} for {kind} is done on site, but includes {other.service}, which isn't"
          )
        }
      }
    }
  }
}
