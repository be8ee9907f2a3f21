fn winch_on(crane: Name) -> Part {
  var winch = Part("W1", "winch", 0)
  winch.fit(crane, 10)
  winch
}

test "a part has to come off one crane before it goes on another" {
  var winch = winch_on("TC1")
  expect winch.fit("TC2", 20) fails :still_fitted(_)
  expect winch.remove("TC2", 20) fails :still_fitted(_)
  expect winch.remove("TC1", 10) fails :out_of_order
  winch.remove("TC1", 20)
  expect winch.remove("TC1", 30) fails :not_fitted
  expect winch.fit("TC2", 19) fails :out_of_order
  winch.fit("TC2", 20)
  expect winch.current_stint()?.crane == "TC2"
}

test "a part isn't retired while it's on a crane" {
  var winch = winch_on("TC1")
  expect winch.retire(20) fails :still_fitted(_)
  winch.remove("TC1", 20)
  winch.retire(20)
  expect winch.retired_at == 20
}

test "a service restarts its own clock and no other" {
  var winch = winch_on("TC1")
  winch.service(["oil"], 15)
  expect winch.clock_start("oil") == 15 and winch.clock_start("overhaul") == 0
}

test "assemblies count from the minute that a clock starts" {
  var winch = winch_on("TC1")
  winch.add_outside_use(OutsideUse { at: 5, hours: 0, assemblies: 7 })
  expect [5, 6, 10, 11].map(since => winch.assemblies_since(since)) == [8, 1, 1, 0]
}

test "spans are cut at the start of a clock" {
  var winch = winch_on("TC1")
  winch.remove("TC1", 20)
  expect winch.spans_on("TC1", 15) == [Span { start: 15, end: 20 }]
  expect winch.spans_on("TC1", 20).is_empty() and winch.spans_on("TC2", 0).is_empty()
}
