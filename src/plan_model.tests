// A generated kit and rental, and the plan for them, worked out a day at a time from the rules in
// README.md. Hours are in hundredths.
import time
import ./samples { day }
import ./units { Hours, hours_text }

pub const today = "2026-12-29"

type Index = Int where 0 <= it < 4
type Small = Int where 1 <= it <= 4
type HourLimit = Int where 1 <= it <= 40
type Age = Int where 0 <= it <= 70
type Used = Int where 0 <= it <= 150
type Assemblies = Int where 0 <= it <= 2
type Wait = Int where 0 <= it <= 6
type Length = Int where 0 <= it <= 130
type Daily = Int where 0 <= it <= 12
type Extra = Int where 0 <= it <= 99

// Most of these are ordinary, so that most kits pass.
type Chance = first | second | third | fourth | fifth | workshop
type Fate = spare | stored | shelved | waiting | unread | unread_too | fitted | retired

data Service {
  hours: HourLimit?,
  months: Small?,
  assemblies: Small?,
  place: Chance,
  includes: List<Index>,
}

data Kind { services: List<Service>, is_reversed: Bool } where 1 <= services.size <= 4
data Member { kind: Index, age: Age, hours: Used, assemblies: Assemblies, fate: Fate }

pub data Case {
  kinds: List<Kind>,
  kit: List<Member>,
  wait: Wait,
  length: Length,
  daily: Daily,
  extra: Extra,
  assemblies: Assemblies,
} where 1 <= kinds.size <= 2 and 1 <= kit.size <= 3

// One service of one part. `used` and `assembled` are from before the rental.
pub data Counter {
  part: Text,
  service: Text,
  is_site: Bool,
  hours: Int?,
  months: Int?,
  assemblies: Int?,
  includes: List<Text>,
  since: time.Date,
  used: Int,
  assembled: Int,
  is_unread: Bool,
  is_in_yard: Bool,
  restart: Int = 1,  // The day that its hours in the rental count from.
}

fn after(date: time.Date, days: Int) -> time.Date {
  date.plus_days(days) else panic("that's within the calendar")
}

fn text_of(units: Int) -> Text { hours_text(Hours.units(units)) }
fn cell(limit: Int?) -> Text { limit.map(value => "{value}") else "" }

pub fn Case.days(self) -> Int { @length + 1 }
pub fn Case.date(self, number: Int) -> time.Date { after(day(today), @wait + number - 1) }
fn Case.hours(self) -> Int { @daily * 100 * @days() + @extra }
fn Case.worked(self, days: Int) -> Int { @hours() * days / @days() }

// The parts aren't given in the order of their names.
fn name_of(index: Int) -> Text { ["P2", "P3", "P1"][index] }

// These are the arguments that `check` takes too.
pub fn Case.arguments(self) -> Text {
  names = List.filled_by(@kit.size, index => name_of(index)).join(" ")
  "{names} --until {@date(@days())} --hours {text_of(@hours())} --assemblies {@assemblies}"
}

// Returns a part's counters in the order of rules.csv. A workshop service has larger limits.
fn Case.counters_of(self, index: Int) -> List<Counter> {
  member = @kit[index]
  kind = @kinds[member.kind % @kinds.size]
  was_fitted = member.fate is :unread | :unread_too | :fitted
  var counters = List<Counter>()
  for number, service in kind.services {
    is_site = service.place is not :workshop
    scale = if is_site { 1 } else { 5 }
    includes = service.includes.filter(
      smaller => smaller < number and (counters[smaller].is_site or not is_site)
    )
    counters.push(Counter {
      part: name_of(index),
      service: "s{number}",
      is_site,
      hours: service.hours.map(hours => hours * 600 * scale),
      months: service.months.map(months => months * scale),
      assemblies: service.assemblies.map(assemblies => assemblies * scale),
      includes: includes.map(smaller => "s{smaller}"),
      since: after(day(today), -member.age),
      used: member.hours * 100,
      assembled: member.assemblies + if was_fitted { 1 } else { 0 },
      is_unread: was_fitted,
      is_in_yard: member.fate is not :fitted | :retired,
    })
  }

  if kind.is_reversed { counters.reversed() } else { counters }
}

pub fn Case.counters(self) -> List<Counter> {
  List.filled_by(@kit.size, index => index).flat_map(index => @counters_of(index))
}

pub fn Case.rules_csv(self) -> Text {
  var rows: List<Text> = ["kind,service,hours,months,assemblies,includes,place"]
  for index, member in @kit {
    for counter in @counters_of(index) {
      limits = [
        counter.hours.map(hours => text_of(hours)) else "",
        cell(counter.months),
        cell(counter.assemblies),
      ]
      place = if counter.is_site { "site" } else { "workshop" }
      rows.push_unique(
        "k{member.kind % @kinds.size},{counter.service},{limits.join(",")},{counter.includes.join(";")},{place}"
      )
    }
  }

  rows.join("\n")
}

pub fn Case.ledger_csv(self) -> Text {
  var text = samples.header + "2026-01-01 08:00,reading,,TC1,0,,,\n"
  for index, member in @kit {
    name = name_of(index)
    date = after(day(today), -member.age)
    text += "{date} 08:00,new,{name},,,,k{member.kind % @kinds.size},\n"
    text += "{date} 08:00,used,{name},,{member.hours},{member.assemblies},,\n"
    if member.fate is :unread | :unread_too | :fitted {
      text += "{date} 09:00,fit,{name},TC1,,,,\n"
    }

    if member.fate is :unread | :unread_too { text += "{date} 10:00,remove,{name},TC1,,,,\n" }
    if member.fate is :retired { text += "{date} 10:00,retire,{name},,,,,\n" }
  }

  text
}

pub fn Case.lasts(self, counter: Counter, through: Int) -> Bool {
  hours = counter.used + @worked(through) - @worked(counter.restart - 1)
  if counter.hours is some(limit)
      and (counter.is_unread or counter.used >= limit or hours > limit) {
    return false
  }

  if counter.assemblies is some(limit) and counter.assembled + max(@assemblies, 1) > limit {
    return false
  }

  months = counter.months else return true
  @date(through) < (counter.since.plus_months(months) else panic("that's within the calendar"))
}

fn Case.restarted(self, counter: Counter, on: Int) -> Counter {
  Counter { ..counter, since: @date(on), used: 0, assembled: 0, is_unread: false, restart: on }
}

pub fn Case.is_planned(self, counter: Counter) -> Bool {
  if counter.hours is some(limit) {
    for number in 1..=@days() {
      if @worked(number) - @worked(number - 1) > limit { return false }
    }
  }

  if counter.assemblies is some(limit) and @assemblies > limit { return false }
  counter.is_in_yard and counter.is_site and not @lasts(counter, @days())
}

pub fn Case.failing(self) -> List<Text> {
  var names = List<Text>()
  for counter in @counters() {
    if not counter.is_in_yard or not (@lasts(counter, @days()) or @is_planned(counter)) {
      names.push_unique(counter.part)
    }
  }

  names
}

// Says whether a job on one counter restarts the other.
fn covers(counters: [Counter], larger: Counter, smaller: Counter) -> Bool {
  larger.part == smaller.part
    and (larger.service == smaller.service
      or counters.any(
        middle => middle.part == larger.part
          and larger.includes.has(middle.service)
          and covers(counters, middle, smaller)
      ))
}

pub fn Case.after_job(self, counters: [Counter], job: Counter, on: Int) -> List<Counter> {
  counters.map(counter => if covers(counters, job, counter) {
    @restarted(counter, on)
  } else {
    counter
  })
}

fn Case.plain_visits(self) -> List<Int> {
  site = @counters().filter(counter => counter.is_site)
  var visits = List<Int>()
  for number in 1..=@days() {
    previous = visits.last() else 1
    if site.any(counter => not @lasts(@restarted(counter, previous), number)) {
      visits.push(number)
    }
  }

  visits
}

pub fn Case.is_weekend(self, number: Int) -> Bool { @date(number).weekday() is 6 | 7 }

fn Case.friday_before(self, number: Int) -> Int {
  if @is_weekend(number) { @friday_before(number - 1) } else { number }
}

// Says whether the kit lasts through a day, if all its site services are done on this morning.
fn Case.reaches(self, morning: Int, through: Int) -> Bool {
  @counters().all(counter => not counter.is_site or @lasts(@restarted(counter, morning), through))
}

// Fixes all the dates first, and then moves each one that it may.
fn Case.moved_visits(self) -> List<Int> {
  var visits = List<Int>()
  for number in @plain_visits() {
    friday = @friday_before(number)
    visits.push(if friday > (visits.last() else 1) { friday } else { number })
  }

  visits
}

// Counts each visit from the day that the one before is really made.
fn Case.recounted_visits(self) -> List<Int> {
  var visits = List<Int>()
  for number in 1..=@days() {
    previous = visits.last() else 1
    if @reaches(previous, number) { continue }
    friday = @friday_before(number)
    visits.push(if friday > previous and @reaches(friday, number) { friday } else { number })
  }

  visits
}

// With --weekdays, only the weekend visits move, unless a part would then work beyond a limit.
pub fn Case.visits(self, weekdays: Bool) -> List<Int> {
  if not weekdays { return @plain_visits() }

  moved = @moved_visits()
  for index, morning in [1] + moved {
    if not @reaches(morning, (moved.get(index) else (@days() + 1)) - 1) {
      return @recounted_visits()
    }
  }

  moved
}

// Returns the rows of the jobs' table, with single spaces between their cells.
pub fn Case.job_rows(self, weekdays: Bool) -> List<Text> {
  mornings = [1] + @visits(weekdays)
  var counters = @counters(), rows = List<Text>()
  for index, morning in mornings {
    through = (mornings.get(index + 1) else (@days() + 1)) - 1
    needed = counters.filter(counter => counter.is_site and not @lasts(counter, through))
    place = if morning == 1 {
      "yard"
    } else if weekdays and @is_weekend(morning) {
      "weekend"
    } else {
      "site"
    }

    for job in needed {
      if needed.count(other => covers(counters, other, job)) == 1 {
        rows.push(
          "{@date(morning)} {place} {text_of(@worked(morning - 1))} {job.part} {job.service}"
        )
      }
    }

    for job in needed { counters = @after_job(counters, job, morning) }
  }

  rows
}

// Tries every day for each visit, with all the site services done each time.
pub fn Case.fewest_visits(self) -> Int {
  site = @counters().filter(counter => counter.is_site)

  // For each morning, this has the fewest days of jobs that get the kit that far.
  var fewest = Map.of_pairs([(1, 0)])
  for morning in 1..=@days() {
    count = fewest.get(morning) else panic("a kit that passes can get through any one day")
    fresh = site.map(counter => @restarted(counter, morning))
    for through in morning..=@days() {
      if not fresh.all(counter => @lasts(counter, through)) { break }
      edit best = fewest.get_or_insert(through + 1, count + 1)
      best = min(best, count + 1)
    }
  }

  (fewest.get(@days() + 1) else panic("that's the morning after the rental")) - 1
}
