fn day(text: Str) -> time.Date { time.Date.parse(text) else panic("that's a date") }

test "the weeks offered are this one and the 25 before it" {
  weeks = recent_weeks(day(each("2026-12-28", "2027-01-03")))
  expect weeks.size == 26
  expect (weeks[0], weeks[1], weeks[25])
    == (day("2026-12-28"), day("2026-12-21"), day("2026-07-06"))
}

test "a week is recent once it has begun in some time zone, and only its Monday names it" {
  sunday = day("2027-02-28").start_of_day()
  expect not is_recent_anywhere(day("2027-03-01"), sunday + 9h)
  expect is_recent_anywhere(day("2027-03-01"), sunday + 10h)
  expect not is_recent_anywhere(day("2027-02-23"), sunday)
  expect is_recent_anywhere(day("2026-08-31"), sunday + 35h)
  expect not is_recent_anywhere(day("2026-08-31"), sunday + 36h)
}
