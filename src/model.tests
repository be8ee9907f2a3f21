// Lives through a yard's days a step at a time, writing records as it goes, and keeping counters of
// its own. The program gets the records shuffled, and has to come to the same clocks.
import random
import time
import ./clock
import ./records
import ./samples
import ./service_rules
import ./yard

pub type Crane = Int where 0 <= it < 2
pub type Winch = Int where 0 <= it < 2
pub type Amount = Int where 0 <= it <= 200
pub type Service = oil | overhaul

pub type Step =
  | work(first: Amount, second: Amount)
  | read_meter(Crane)
  | move(Winch, Crane?)
  | service(Winch, Service)
  | lend(Winch, Amount)

// `intervals` has each crane and reading after which the part spent any time on that crane.
pub data Counter {
  started: Moment,
  worked: Int = 0,
  lent: Int = 0,
  assemblies: Int = 0,
  intervals: Set<(Int, Int)> = Set(),
}

pub data World {
  now: Moment,
  rows: List<Text> = [],
  meters: List<Int> = [70, 0],
  readings: List<List<Int>> = [[], []],
  places: List<Crane?> = [none, none],
  counters: Map<(Int, Service), Counter> = Map(),
  unread_since_new: Set<Int> = Set(),  // The cranes that have had a winch since their last reading.
  stages: List<Int> = [0, 0],  // How far each winch is through the order of events in this minute.
}

fn World.write(edit self, rest: Str) {
  at = time.time_of_day(@now)
  @rows.push("{time.date(@now)} {at.hour}:{at.minute.zero_pad(2)},{rest}")
}

fn World.pass(edit self, length: Duration, hours: [Int]) {
  for crane in 0..2 { @meters[crane] += hours[crane] }
  for winch in 0..2 {
    crane = @places[winch] else continue
    @unread_since_new.add(crane)
    for service in Service.all {
      edit counter = @counters.get((winch, service)) else panic("each has a counter")
      counter.worked += hours[crane]
      counter.intervals.add((crane, @readings[crane].size - 1))
    }
  }

  @now += length
  @stages = [0, 0]
}

// Waits a minute if this event couldn't follow the winch's last one within the same minute.
fn World.reach_stage(edit self, winch: Winch, stage: Int) {
  if stage <= @stages[winch] { @pass(1m, [0, 0]) }
  @stages[winch] = stage
}

fn World.add_use(edit self, winch: Winch, hours: Int) {
  for service in Service.all {
    edit counter = @counters.get((winch, service)) else panic("each has a counter")
    counter.lent += hours
    counter.assemblies += 1
  }
}

pub fn World.step(edit self, step: Step) {
  match step {
    :work(first, second) => @pass(24h * 20, [first, second])
    :read_meter(crane) => {
      @readings[crane].push(@meters[crane])
      @unread_since_new.swap_remove(crane)
      @write("reading,,TC{crane},{@meters[crane]},,,")
    }
    :move(winch, place) => {
      if @places[winch] is some(crane) {
        @reach_stage(winch, 1)
        @write("remove,W{winch},TC{crane},,,,")
        @places[winch] = none
      }

      crane = place else return
      @reach_stage(winch, 4)
      @write("fit,W{winch},TC{crane},,,,")
      @places[winch] = crane
      @add_use(winch, 0)
    }
    :service(winch, service) => {
      @reach_stage(winch, 2)
      @write("service,W{winch},,,,,{service.name}")
      @counters[(winch, service)] = Counter { started: @now }
      @counters[(winch, :oil)] = Counter { started: @now }
    }
    :lend(winch, hours) => {
      @reach_stage(winch, 3)
      @write("used,W{winch},,{hours},1,,")
      @add_use(winch, hours)
    }
  }
}

pub fn World.new() -> World {
  var world = World { now: samples.day("2026-01-31").start_of_day() }
  for index in 0..2 {
    world.write("new,W{index},,,,winch,")
    world.step(:read_meter(index))
    for service in Service.all {
      world.counters[(index, service)] = Counter { started: world.now }
    }
  }

  world.step(:move(0, 0))
  world
}

// Returns the hours that a counter is charged, and the cranes whose readings it's waiting for.
pub fn World.charged(self, winch: Int, counter: Counter) -> (Int, Set<Text>) {
  var charged = counter.lent, unread = Set<Text>()
  if @places[winch] is some(crane) { unread.add("TC{crane}") }
  for (crane, index) in counter.intervals {
    if @readings[crane].get(index + 1) is some(next) {
      charged += next - @readings[crane][index]
    } else {
      unread.add("TC{crane}")
    }
  }

  (charged, unread)
}

fn World.expect_same_clocks(self, seed: u64) {
  var shuffled = @rows + @rows[..@rows.size / 2], rng = random.new(seed)
  rng.shuffle(edit shuffled)
  history = Set.of(records.parse(samples.header + shuffled.join("\n")))
  today = time.date(@now)
  state = yard.replay(service_rules.parse(samples.rules_csv), history, today)

  for (winch, service), counter in @counters {
    (charged, unread) = @charged(winch, counter)
    clocks = clock.clocks_of(state, state.part_named(if winch == 0 { "W0" } else { "W1" }))
    actual = clocks[Int(service)]
    expect actual.hours.units == charged * 100 and actual.assemblies == counter.assemblies
    expect actual.started == time.date(counter.started)
    expect actual.unread_cranes.map(crane => "{crane}").sorted() == unread.keys().sorted()
    if unread.is_empty() {
      expect actual.hours.units >= (counter.worked + counter.lent) * 100
    }

    (hours, months) = if service is :oil { (250, 6) } else { (1000, 24) }
    start = actual.started
    age = (today.year - start.year) * 12 + today.month - start.month
    anniversary = min(start.day, time.days_in_month(today.year, today.month))
    is_too_old = age > months or (age == months and today.day >= anniversary)
    expect actual.is_due(today) == (charged >= hours or is_too_old)
  }
}

test "the clocks match a yard that's lived step by step" (steps: List<Step>, seed: u64) {
  var world = World()
  for step in steps { world.step(step) }
  world.expect_same_clocks(seed)

  for crane in 0..2 {
    world.pass(1m, [0, 0])
    world.step(:read_meter(crane))
  }

  world.expect_same_clocks(seed)
}
