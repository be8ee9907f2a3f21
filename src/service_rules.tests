import ./sheet { Refusal }

const header = "kind,service,hours,months,assemblies,includes\n"

fn problem(text: Str) -> Text {
  _ = parse(text) catch Refusal(e) { return e.message }
  "accepted"
}

test "a rule has any of the three limits" {
  rules = parse("Kind, Service, Hours, Months\nrope, inspect, 250.5,\n,,,\nrope,replace,,24\n")
  expect rules.for_kind("rope").map(rule => rule.limits)
    == [Limits { hours: 250.5 }, Limits { months: 24 }]
  expect rules.has_kind("rope") and not rules.has_kind("mast")
}

test "each limit is read from its own column, up to its largest value" {
  expect parse(header + "rope,a,10000000,12000,9999999,").for_kind("rope")[0].limits
    == Limits { hours: 10_000_000, months: 12_000, assemblies: 9_999_999 }
  expect problem(header + each("rope,a,10000000.01,,,", "rope,a,,12001,,", "rope,a,,,10000001,"))
    .contains("line 2")
}

test "a service includes the smaller ones at any depth, for its own kind alone" {
  rules = parse(
    header + """
      winch,overhaul,4000,,,brakes; paint
      winch,brakes,1000,,,oil
      winch,paint,,60,,oil
      winch,oil,250,,,
      mast,paint,,60,,
      """
  )
  expect rules.done_with("winch", "overhaul") == ["overhaul", "brakes", "paint", "oil"]
  expect rules.done_with("winch", "oil") == ["oil"]
  expect rules.done_with("mast", "paint") == ["paint"]
  expect rules.done_with("mast", "oil") is none
}

test "rules that contradict themselves are refused" {
  expect problem(header + "rope,a,1,,,\nrope,a,2,,,") == "line 3: rope already has a rule for a"
  expect problem(header + "rope,a,1,,,b\nmast,b,2,,,")
    == "a includes b, but rope has no rule for that"
  expect problem(header + each("rope,a,1,,,a", "rope,a,1,,,b\nrope,b,1,,,c\nrope,c,1,,,a"))
    == "a for rope includes itself, directly or through another service"
}

const placed = "kind,service,includes,place\n"

test "a service is done in the workshop unless its place is site" {
  rules = parse(placed + "rope,a,, site\nrope,b,a,workshop\nrope,c,b,")
  expect rules.for_kind("rope").map(rule => rule.place) == [:site, :workshop, :workshop]
  expect parse(header + "rope,a,1,,,").for_kind("rope")[0].place == :workshop
  word = each("yard", "Site", "site;workshop", "0")
  expect problem(placed + "rope,a,,{word}")
    == "line 2: place must be site or workshop, not \"{word}\""
}

test "a site service may not include a workshop one of its kind, at any depth" {
  expect problem(
    placed + "rope,a,b,site\nrope,b,c;d,site\nrope,c,,site\nrope,d,," + each("", "workshop")
  ) == "b for rope is done on site, but includes d, which isn't"
  expect problem(placed + "rope,a,b,site\nrope,b,,site\nmast,b,,workshop") == "accepted"
}

test "a malformed file is refused" {
  expect problem("") == "there's no header row"
  expect problem("kind,service,month\n")
    == `the column "month" isn't one of kind, service, hours, months, assemblies, includes, place`
  row = each(
    ",a,1,,,",
    "rope,a,0,,,",
    "rope,a,,0,,",
    "rope,a,,,-1,",
    "rope,a,x,,,",
    "rope,a,1,,,;",
    "rope",
  )
  expect problem(header + row).contains("line 2")
}

type Service = Int where 0 <= it < 5

test "rules are refused just when they make a circle, and else a service covers all below it" (
  links: List<(Service, Service)>,
  only_downward: Bool,
) {
  edges = links.filter(((larger, smaller)) => larger < smaller or not only_downward)
  var text: Text = header, below = Set.of(edges)
  for larger in 0..5 {
    names = edges.filter(edge => edge.0 == larger).map(edge => "s{edge.1}")
    text += "rope,s{larger},1,,,{names.join(";")}\n"
  }

  for middle in 0..5 {
    for (larger, end) in below.keys() {
      for (start, smaller) in below.keys() {
        if end == middle and start == middle { below.add((larger, smaller)) }
      }
    }
  }

  if below.any(((larger, smaller)) => larger == smaller) {
    expect problem(text).ends_with("includes itself, directly or through another service")
    return
  }

  done = parse(text).done_with("rope", "s0") else panic("s0 has a rule")
  expected = below.keys().filter(edge => edge.0 == 0).map(edge => "s{edge.1}")
  expect done.map(name => "{name}").sorted() == ["s0"] + expected.sorted()
}
