// A half hour, named by the time in Japan at which it starts. Japan's clocks never change, so every
// day has 48.

pub module

import time

const periods_per_day = 48

// Counts half hours from the start of 1970. A pool holds one for each promise and each reading, so
// it's a single number.
pub data Period { number: Int } where is_in_calendar(number.floor_div(periods_per_day))

fn is_in_calendar(day: Int) -> Bool { time.DayNumber.of(day) is not none }

// Counts half hours from midnight.
pub type Slot = Int where 0 <= it < periods_per_day

pub fn Period.new(date: time.Date, slot: Slot) -> Period {
  claim result.date() == date and result.slot() == slot

  Period { number: date.day_number() * periods_per_day + slot }
}

pub fn Period.date(self) -> time.Date {
  time.Date.from_day_number(@number.floor_div(periods_per_day))
}

pub fn Period.slot(self) -> Slot { @number.floor_mod(periods_per_day) }

pub Period is Ordered

pub Period is Shown, FromText {
  misfit = "must be the start of a half hour, such as 2027-01-08T12:30"

  fn text(self) -> Text {
    "{@date()}T{(@slot() / 2).zero_pad(2)}:{(@slot() % 2 * 30).zero_pad(2)}"
  }

  fn read(text: Str) -> Period? { Period.parse(text) }
}

// Reads 2027-01-08T12:30. It may have a space for the T, seconds, and Japan's offset.
pub fn Period.parse(text: Str) -> Period? {
  bytes = text.trim_suffix("+09:00").bytes
  if bytes.get(10) is not some('T' | ' ') { return none }
  date = try time.Date.parse(bytes[..10])
  start = try time.TimeOfDay.parse(bytes[11..])
  if start.minute % 30 != 0 or start.second != 0 or start.ms != 0 { return none }
  Period(date, start.hour * 2 + start.minute / 30)
}

pub fn periods_in(month: time.YearMonth) -> List<Period> {
  // It has each of the month's half hours once, in order, and no other.
  claim every period: Period { result.has(period) == (period.date().year_month() == month) }
  claim every i, period in result { period.number == result[0].number + i }

  // This doesn't go through `Period.date`, so that one slip can't change both.
  claim result.size == month.last_day().day * 48

  first = Period(month.first_day(), 0).number
  last = Period(month.last_day(), periods_per_day - 1).number
  periods = List.filled_by(last - first + 1, i => Period { number: first + i })

  prove every period: Period {
    if first <= period.number <= last { periods[period.number - first] == period }
  }

  periods
}
