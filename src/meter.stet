// A crane's hour meter, and the hours that its readings charge to a part.
import ./units { GivenHours, Hours, Minute }

pub data Reading { at: Minute, hours: GivenHours }

// A time that a part spent on a crane. It has no end while the part is still there.
pub data Span { start: Minute, end: Minute? }

pub fn Span.ends_after(self, at: Minute) -> Bool {
  if @end is some(end) { end > at } else { true }
}

pub type Meter { pub readonly readings: List<Reading> }
  claim @readings.size > 0
  // Neither time nor the meter runs backward.
  claim every i in 0..@readings.size {
    every j in i + 1..@readings.size {
      @readings[i].at < @readings[j].at and @readings[i].hours <= @readings[j].hours
    }
  }

pub fn Meter.new(first: Reading) -> Meter { Meter { readings: [first] } }

pub fn Meter.latest(self) -> Reading { @readings[@readings.size - 1] }

// Returns false, and adds nothing, unless the reading is later than the latest and no lower.
pub fn Meter.add(edit self, reading: Reading) -> Bool {
  claim @readings == if result { old @readings + [reading] } else { old @readings }

  if reading.at <= @latest().at or reading.hours < @latest().hours { return false }
  @readings.push(reading)
  true
}

// Returns the hours to charge to a part that was on this crane for these spans, which are in order.
// An interval between two readings is charged whole if the part was there for any of it, and only
// once, however often the part came and went.
pub fn Meter.charge(self, spans: [Span]) -> Hours {
  var total: Hours = 0, charged_to = 0
  for span in spans {
    first = max(charged_to, @readings.partition_point(reading => reading.at <= span.start) - 1)
    last =
      min(@readings.size - 1, @readings.partition_point(reading => span.ends_after(reading.at)))
    if first < last {
      total += @readings[last].hours - @readings[first].hours
      charged_to = last
    }
  }

  total
}
