fn deadline_of(start: Str, window: Window, holidays: Str = "") -> Text {
  date = time.Date.parse(start) else panic("the test's date is valid")
  day = read_holidays(holidays).deadline(date.day_number(), window) else return "none"
  "{time.Date.from_day_number(day)}"
}

test "the day of the message isn't counted" {
  expect deadline_of("2026-03-02", 1) == "2026-03-03"
  expect deadline_of("2026-03-02", 4) == "2026-03-06"
}

test "weekends are skipped" {
  expect deadline_of("2026-03-02", 5) == "2026-03-09"
  expect deadline_of(each("2026-03-06", "2026-03-07", "2026-03-08"), 1) == "2026-03-09"
  expect deadline_of("1969-12-26", 1) == "1969-12-29"
}

test "holidays are skipped once, and one on a weekend changes nothing" {
  holidays = "2027-01-01\n2026-12-25 Christmas\n2026-12-26\n2026-12-25\n"
  expect deadline_of("2026-12-24", 1, holidays) == "2026-12-28"
  expect deadline_of("2026-12-24", 5, holidays) == "2027-01-04"
  expect deadline_of("2026-12-25", 1, holidays) == "2026-12-28"
}

test "a window can run off the end of the calendar" {
  expect deadline_of("9999-12-30", 1) == "9999-12-31"
  expect deadline_of("9999-12-30", each(2, Int.max_value())) == "none"
}

test "weekends agree with the time library" (day: Day) {
  expect Calendar {}.is_business_day(day) == (time.Date.from_day_number(day).weekday() <= 5)
}

test "a holiday list may have comments, but not a wrong date" {
  expect read_holidays("\u{feff}# England\r\n\r\n 2026-12-25\r\n").holidays.size == 1
  expect read_holidays("2026-12-25\n2026-02-30") fails BadHoliday { line_number: 2 }
  expect read_holidays("2026-12-25,2026-12-28") fails BadHoliday { line_number: 1 }
  expect read_holidays("2026-12-25 2026-12-28") fails BadHoliday { line_number: 1 }
}
