// Hours as people type them. A third digit after the point is refused even if it's 0, since "5.000"
// may mean 5000. The libraries would let that through, so options and files are both checked here.
import csv
import ./sheet { refusal }
import ./units { Hours, hours_per_day, max_given }

const wanted = "a number with at most 2 decimal places"

fn has_too_many_places(written: Str) -> Bool {
  (_, some(fraction)) = written.cut('.') else return false
  fraction.size >= 3 and fraction.bytes[..3].all(byte => byte.is_digit())
}

// These are ordinary Hours. The `where` only makes them a type that can have its own `read`.
pub type TypedHours = Hours where true

pub TypedHours is Shown {
  fn text(self) -> Text { Hours.units(@units).text() }
}

pub TypedHours is FromText {
  misfit = "has to be {wanted}"

  fn read(text: Str) -> TypedHours? {
    if has_too_many_places(text) { return none }
    try Hours.read(text)
  }
}

// A `GivenHours` and a `DailyHours` on the command line, whose help and refusals give these ranges.
pub type HoursOption = TypedHours where 0 <= it <= max_given
pub type DailyOption = TypedHours where 0 <= it <= hours_per_day

// Fails if the current row has too many places in this column. The library refuses "5.001" itself,
// and this imitates its message, so that "5.000" gets the same one.
pub fn refuse_third_place(reader: csv.Reader, column: Str) {
  if reader.get(column) is some(cell) and has_too_many_places(cell) {
    fail refusal("{column}: must be {wanted}, on line {reader.line}")
  }
}
