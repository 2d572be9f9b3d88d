// A half hour, named by the time in Japan at which it starts. Japan's clocks never change, so every
// day has 48.
import time

const periods_per_day = 48

pub data Period { date: time.Date, slot: Slot }

// Counts half hours from midnight.
pub type Slot = Int where 0 <= it < periods_per_day

pub Period is Ordered

pub Period is Shown, FromText {
  misfit = "must be the start of a half hour, such as 2027-01-08T12:30"

  fn text(self) -> Text {
    "{@date}T{(@slot / 2).zero_pad(2)}:{(@slot % 2 * 30).zero_pad(2)}"
  }

  fn read(text: Str) -> Period? { Period.parse(text) }
}

// Reads 2027-01-08T12:30. It may have a space for the T, seconds, and Japan's offset.
pub fn Period.parse(text: Str) -> Period? {
  bytes = text.trim_suffix("+09:00").bytes
  if bytes.get(10) is not some('T' | ' ') { return none }
  date = try time.Date.parse(bytes[..10])
  start = try time.TimeOfDay.parse(bytes[11..])
  if start.minute % 30 != 0 or start.second != 0 or start.ms != 0 { return none }
  Period { date, slot: start.hour * 2 + start.minute / 30 }
}

pub fn periods_in(month: time.YearMonth) -> List<Period> {
  days = month.first_day().through(month.last_day())
  days.flat_map(date => List.filled_by(periods_per_day, slot => Period { date, slot }))
}
