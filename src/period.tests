test "a period reads back as it's written" (date: time.Date, slot: Slot) {
  period = Period(date, slot)
  expect (period.date(), period.slot()) == (date, slot)
  expect Period.parse("{period}") == period
}

test "each usual way to write a time is read" {
  text = each("2027-01-08T12:30", "2027-01-08 12:30:00", "2027-01-08T12:30:00+09:00")
  expect Period.parse(text) == Period(time.Date { year: 2027, month: 1, day: 8 }, 25)
}

test "a time that doesn't start a half hour in Japan is refused" {
  clock = each("", "T12:15", "T12:30:01", "T24:00", "T12:30Z", "T12:30+08:00", "_12:30")
  expect Period.parse("2027-01-08{clock}") is none
  expect Period.parse("2027-02-29T12:30") is none
}

test "a month has every half hour of each of its days, in order" {
  periods = periods_in(time.YearMonth { year: 2028, month: 2 })
  expect periods.size == 29 * 48 and periods.is_sorted()
  expect "{periods[0]} {periods[periods.size - 1]}" == "2028-02-01T00:00 2028-02-29T23:30"
}
