// A crane's hour meter, and the hours that its readings charge to a part.
import ./units { GivenHours, Hours, Minute, date_of, days_through, hours_in }

pub data Reading { at: Minute, hours: GivenHours }

// A time that a part spent on a crane. It has no end while the part is still there.
pub data Span { start: Minute, end: Minute? }

pub fn Span.ends_after(self, at: Minute) -> Bool {
  if @end is some(end) { end > at } else { true }
}

pub type Meter { pub readonly readings: List<Reading> }
  claim @readings.size > 0
  // Neither time nor the meter runs backward.
  claim every i in 0..@readings.size {
    every j in i + 1..@readings.size {
      @readings[i].at < @readings[j].at and @readings[i].hours <= @readings[j].hours
    }
  }
  // The meter doesn't outrun the calendar.
  claim every i in 1..@readings.size { fits_its_dates(@readings[i - 1], @readings[i]) }

// Says whether a meter gained at most 24 hours for each date from one reading to the next, both
// included. It counts for itself, so that a slip in units.stet can't change the claim too.
pub spec fn fits_its_dates(earlier: Reading, later: Reading) -> Bool {
  dates = later.at.floor_div(24 * 60) - earlier.at.floor_div(24 * 60) + 1
  later.hours.units - earlier.hours.units <= dates * 24 * 100
}

pub fn Meter.new(first: Reading) -> Meter { Meter { readings: [first] } }

pub fn Meter.latest(self) -> Reading { @readings[@readings.size - 1] }

// Returns the most hours that the meter can have gained since its latest reading. Whole dates are
// counted, which leaves room for rough times.
fn Meter.allowance(self, at: Minute) -> Hours {
  hours_in(days_through(date_of(@latest().at), date_of(at)))
}

// Why a reading can't follow the latest one.
pub type Misreading = backward | too_fast(allowance: Hours)

// Fails, and adds nothing, unless the reading is later than the latest, no lower, and within the
// allowance.
pub fn Meter.add(edit self, reading: Reading) {
  claim @readings == if succeeds { old @readings + [reading] } else { old @readings }

  // A true reading is never refused, even of a crane that worked every minute.
  spec latest = (old @latest())
  claim if reading.at > latest.at
      and 0 <= (reading.hours.units - latest.hours.units) * 60 <= (reading.at - latest.at) * 100 {
    succeeds
  }

  if reading.at <= @latest().at or reading.hours < @latest().hours { fail Misreading.backward }
  allowance = @allowance(reading.at)
  if reading.hours - @latest().hours > allowance { fail Misreading.too_fast(allowance) }
  @readings.push(reading)
}

// Returns the hours to charge to a part that was on this crane for these spans, which are in order.
// An interval between two readings is charged whole if the part was there for any of it, and only
// once, however often the part came and went.
pub fn Meter.charge(self, spans: [Span]) -> Hours {
  proved require are_sorted_by_start(spans)
  claim result.units == owed(@readings, spans, @readings.size - 1)

  var total: Hours = 0, charged_to = 0
  for done, span in spans {
    invariant 0 <= charged_to < @readings.size
    invariant total.units == owed(@readings, spans, charged_to)
    invariant every i in charged_to + 1..@readings.size {
      every k in 0..done { not overlaps(spans[k], @readings[i - 1], @readings[i]) }
    }

    first = max(charged_to, @readings.partition_point(reading => reading.at <= span.start) - 1)
    last =
      min(@readings.size - 1, @readings.partition_point(reading => span.ends_after(reading.at)))
    if first < last {
      proof missed_intervals(@readings, spans, charged_to, first)
      proof shared_intervals(@readings, spans, first, last)
      total += @readings[last].hours - @readings[first].hours
      charged_to = last
    }
  }

  // No span reaches the intervals that are left.
  proof missed_intervals(@readings, spans, charged_to, @readings.size - 1)
  total
}

pub spec fn are_sorted_by_start(spans: [Span]) -> Bool {
  every i in 0..spans.size {
    every j in i..spans.size { spans[i].start <= spans[j].start }
  }
}

pub spec fn overlaps(span: Span, earlier: Reading, later: Reading) -> Bool {
  span.start < later.at and if span.end is some(end) { earlier.at < end } else { true }
}

// Says whether the part was there for any of the interval that ends with reading `i`.
pub spec fn was_there(readings: [Reading], spans: [Span], i: Int) -> Bool {
  0 < i < readings.size
    and any k in 0..spans.size { overlaps(spans[k], readings[i - 1], readings[i]) }
}

// The hundredths of an hour that are owed up to reading `last`, an interval at a time.
pub spec fn owed(readings: [Reading], spans: [Span], last: Int) -> Int {
  if last <= 0 { return 0 }
  if not was_there(readings, spans, last) { return owed(readings, spans, last - 1) }
  owed(readings, spans, last - 1) + readings[last].hours.units - readings[last - 1].hours.units
}

proof fn missed_intervals(readings: [Reading], spans: [Span], first: Int, last: Int) {
  require 0 <= first <= last
  require every i in first + 1..last + 1 { not was_there(readings, spans, i) }
  claim owed(readings, spans, last) == owed(readings, spans, first)

  if first < last { missed_intervals(readings, spans, first, last - 1) }
}

proof fn shared_intervals(readings: [Reading], spans: [Span], first: Int, last: Int) {
  require 0 <= first <= last < readings.size
  require every i in first + 1..last + 1 { was_there(readings, spans, i) }
  claim owed(readings, spans, last) - owed(readings, spans, first)
    == readings[last].hours.units - readings[first].hours.units

  if first < last { shared_intervals(readings, spans, first, last - 1) }
}
