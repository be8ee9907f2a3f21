// A rental whose hours are spread evenly over its days, and how far into it a clock lasts.
import time
import ./clock { Outlook, ServiceClock }
import ./kit
import ./sheet { refusal }
import ./units { GivenCount, GivenHours, days_through, hours_in, hours_per_day }

const max_days = 3660

// One of a rental's days. The first is day 1.
pub type Day = Int where 1 <= it <= max_days

// `outlook` is the whole rental's use, as `check` would be given it.
pub type Rental {
  pub readonly first_day: time.Date,
  pub readonly outlook: Outlook,
  pub readonly days: Day,
}
  claim @days == @outlook.last_day.day_number() - @first_day.day_number() + 1

pub fn Rental.new(today: time.Date, first_day: time.Date, outlook: Outlook) -> Rental {
  spec length = outlook.last_day.day_number() - first_day.day_number() + 1
  claim succeeds
    == (today <= first_day <= outlook.last_day
      and length <= 3660
      and outlook.hours.units <= 24 * 100 * length)
  claim if succeeds { result.first_day == first_day and result.outlook == outlook }

  if outlook.last_day < today { fail refusal("--until is before today, {today}") }
  if first_day < today { fail refusal("--from is before today, {today}") }
  if first_day > outlook.last_day { fail refusal("--from is after --until") }

  days = Day.of(days_through(first_day, outlook.last_day))
    else fail refusal("a rental can't be longer than {max_days.with_commas()} days")
  if outlook.hours > hours_in(days) {
    period = days.with_noun("day", "days")
    fail refusal("--hours averages more than {hours_per_day} hours a day over {period}")
  }

  Rental { first_day, outlook, days }
}

pub fn Rental.date(self, day: Day) -> time.Date {
  claim result == @date_of(day)

  time.Date.from_day_number(@first_day.day_number() + day - 1)
}

// Returns 1 for a Saturday, 2 for a Sunday, and 0 for a weekday.
pub fn Rental.days_into_weekend(self, day: Day) -> Int {
  require day <= @days
  claim result >= 0 and (result > 0) == @is_weekend(day)
  claim if result < day { not @is_weekend(day - result) }
  claim @is_all_weekend(max(day - result, 1) + 1, day)

  max(@date(day).weekday() - 5, 0)
}

// Returns the hours that the crane has worked by the end of this many days.
pub fn Rental.hours_after(self, days: Int) -> GivenHours {
  require 0 <= days <= @days
  claim result.units == @worked(days)

  GivenHours.units(@outlook.hours.units * days / @days)
}

// Says whether a clock lasts through a day. `restart` is the day on whose morning a job last
// restarted it, or none for the clock as it stands.
pub fn Rental.lasts(self, running: ServiceClock, restart: Day?, through: Day) -> Bool {
  require (restart else 1) <= through <= @days
  claim result == @is_within_limits(running, restart, through)

  so_far = Outlook { ..@outlook, last_day: @date(through), hours: @hours_after(through) }
  day = restart else return kit.verdict(running, so_far) is :lasts

  restarted = ServiceClock {
    service: running.service,
    limits: running.limits,
    started: @date(day),
    hours: 0,
    assemblies: 0,
  }

  kit.verdict(restarted, Outlook { ..so_far, hours: so_far.hours - @hours_after(day - 1) })
    is :lasts
}

// Says whether jobs could keep a clock within its limits, even if it took one every morning. The
// hours are rounded down until the last day, so no day has more than that one.
pub fn Rental.can_keep(self, running: ServiceClock) -> Bool {
  claim result == every day in 1..=@days { @is_within_limits(running, day, day) } by {
    prove every day in 1..=@days {
      @worked(day) - @worked(day - 1) <= @worked(@days) - @worked(@days - 1)
    } by {
      last_day_is_busiest(@outlook.hours.units, @days, day)
    }
  }

  @lasts(running, @days, @days)
}

// The hundredths of an hour that the crane has worked by the end of a day.
pub spec fn Rental.worked(self, day: Int) -> Int { @outlook.hours.units * day / @days }

pub spec fn Rental.date_of(self, day: Int) -> time.Date {
  @first_day.plus_days(day - 1) else @outlook.last_day
}

pub spec fn Rental.is_weekend(self, day: Int) -> Bool { @date_of(day).weekday() is 6 | 7 }

// Says whether there's no weekday from one day through another.
pub spec fn Rental.is_all_weekend(self, first: Int, last: Int) -> Bool {
  first > last or (last <= first + 1 and @is_weekend(first) and @is_weekend(last))
}

// Says whether a part is within all of a clock's limits until the end of a day, whenever the
// rental's assemblies happen. Without a restart, its hours have to be known, and it mustn't be due.
pub spec fn Rental.is_within_limits(self, running: ServiceClock, restart: Day?, day: Int) -> Bool {
  opaque

  started = if restart is some(morning) { @date_of(morning) } else { running.started }
  is_in_date = running.limits.months is not some(months)
    or started.plus_months(months) is not some(due_on)
    or @date_of(day) < due_on
  is_in_date and match restart {
    some(morning) => (running.limits.hours is not some(hours)
        or @worked(day) - @worked(morning - 1) <= hours.units)
      and (running.limits.assemblies is not some(assemblies) or @outlook.assemblies <= assemblies)
    none => (running.limits.hours is not some(hours)
        or (running.unread_cranes.is_empty()
          and running.hours < hours
          and running.hours.units + @worked(day) <= hours.units))
      and (running.limits.assemblies is not some(assemblies)
        or running.assemblies + max(@outlook.assemblies, 1) <= assemblies)
  }
}

// Says whether a clock is running by the rental's first day, so that a restart can only gain.
pub spec fn Rental.comes_after(self, running: ServiceClock) -> Bool {
  running.started <= @first_day and running.hours >= 0 and running.assemblies >= 0
}

// Lasting through the last day with no restart is just what `check` asks.
pub proof fn limits_match_verdict(rental: Rental, running: ServiceClock) {
  claim rental.is_within_limits(running, none, rental.days)
    == (kit.verdict(running, rental.outlook) is :lasts)
}

// A clock that lasts through a day lasts through an earlier one too, and from a later restart.
pub proof fn lasts_for_less(
  rental: Rental,
  running: ServiceClock,
  restart: Day?,
  later: Day?,
  day: Day,
  through: Day,
) {
  require rental.is_within_limits(running, restart, through)
  require (restart else 0) <= (later else 0) <= day <= through <= rental.days
  require later is none or rental.comes_after(running)
  claim rental.is_within_limits(running, later, day)
}

// From the same restart, that holds of any clock.
pub proof fn lasts_for_fewer_days(
  rental: Rental,
  running: ServiceClock,
  restart: Day,
  day: Day,
  through: Day,
) {
  require rental.is_within_limits(running, restart, through), day <= through <= rental.days
  claim rental.is_within_limits(running, restart, day)
}

proof fn last_day_is_busiest(hours: Int, days: Int, day: Int) {
  require hours >= 0 and 1 <= day <= days
  claim hours * day / days - hours * (day - 1) / days
    <= hours * days / days - hours * (days - 1) / days
}
