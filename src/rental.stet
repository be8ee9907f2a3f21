// A rental whose hours are spread evenly over its days, and how far into it a clock lasts.
import time
import ./clock { Outlook, ServiceClock }
import ./kit
import ./sheet { refusal }
import ./units { GivenCount, GivenHours }

const max_days = 3660

// One of a rental's days. The first is day 1.
pub type Day = Int where 1 <= it <= max_days

// `use` is the whole rental, as `check` would be given it.
pub type Rental {
  pub readonly first_day: time.Date,
  pub readonly use: Outlook,
  pub readonly days: Day,
}

pub fn Rental.new(today: time.Date, first_day: time.Date, use: Outlook) -> Rental {
  if use.last_day < today { fail refusal("--until is before today, {today}") }
  if first_day < today { fail refusal("--from is before today, {today}") }
  if first_day > use.last_day { fail refusal("--from is after --until") }

  days = Day.of(use.last_day.day_number() - first_day.day_number() + 1)
    else fail refusal("a rental can't be longer than {max_days.with_commas()} days")
  if use.hours.units > 2400 * days {
    fail refusal("--hours averages more than 24 hours a day over {days.with_noun("day", "days")}")
  }

  Rental { first_day, use, days }
}

pub fn Rental.date(self, day: Day) -> time.Date {
  time.Date.from_day_number(@first_day.day_number() + day - 1)
}

// Returns the hours that the crane has worked by the end of this many days.
pub fn Rental.hours_after(self, days: Int) -> GivenHours {
  require 0 <= days <= @days

  GivenHours.units(@use.hours.units * days / @days)
}

// Says whether a clock lasts through a day. `restart` is the day on whose morning a job last
// restarted it, or none for the clock as it stands.
pub fn Rental.lasts(self, running: ServiceClock, restart: Day?, through: Day) -> Bool {
  so_far = Outlook { ..@use, last_day: @date(through), hours: @hours_after(through) }
  day = restart else return kit.verdict(running, so_far) is :lasts

  restarted = ServiceClock {
    service: running.service,
    limits: running.limits,
    started: @date(day),
    hours: 0,
    assemblies: 0,
  }

  kit.verdict(restarted, Outlook { ..so_far, hours: so_far.hours - @hours_after(day - 1) })
    is :lasts
}

// Says whether jobs could keep a clock within its limits, even if it took one every morning. The
// hours are rounded down until the last day, so no day has more than that one.
pub fn Rental.can_keep(self, running: ServiceClock) -> Bool { @lasts(running, @days, @days) }
