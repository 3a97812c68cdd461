// Business days: Monday to Friday, less the declared holidays.
import time

// A date, as a count of days from Thursday, January 1, 1970.
pub type Day = time.DayNumber

// A contract's response window, in business days.
pub type Window = Int where it >= 1

pub const last_day: Day = 2_932_896  // December 31, 9999

pub data Calendar { holidays: Set<Day> = Set() }

pub data BadHoliday { line_number: Int }

// A second date is refused, since it would otherwise be taken for the holiday's name.
fn read_holiday(line: Str) -> time.Date? {
  if line.words().filter_map(word => time.Date.parse(word)).size > 1 { return none }
  time.Date.parse(try line.words().first())
}

// Reads one date on each line. The holiday's name may follow it, and # begins a comment line.
pub fn read_holidays(text: Str) -> Calendar {
  var calendar = Calendar {}
  for index, line in text.trim_prefix("\u{feff}").lines() {
    if line.is_blank() or line.trim().starts_with("#") { continue }
    date = read_holiday(line) else fail BadHoliday { line_number: index + 1 }
    _ = calendar.holidays.add(date.day_number())
  }

  calendar
}

// Day 2 was a Saturday, and day 3 a Sunday.
pub spec fn Calendar.counts(self, day: Int) -> Bool {
  (day - 2).floor_mod(7) != 0 and (day - 3).floor_mod(7) != 0 and not @holidays.has(day)
}

// The number of business days that come after `start`, up to and including `end`.
pub spec fn Calendar.business_days(self, start: Int, end: Int) -> Int {
  claim result >= 0
  decreases max(end - start, 0)

  if end <= start { return 0 }
  @business_days(start, end - 1) + if @counts(end) { 1 } else { 0 }
}

fn Calendar.is_business_day(self, day: Day) -> Bool {
  claim result == @counts(day)

  days_since_monday = (day + 3).floor_mod(7)
  days_since_monday < 5 and not @holidays.has(day)
}

// Returns the last day of a window that opens on `start`, which isn't itself counted. Returns none
// if that would be after the year 9999.
pub fn Calendar.deadline(self, start: Day, window: Window) -> Day? {
  claim match result {
    some(day) => day > start and @counts(day) and @business_days(start, day) == window
    none => @business_days(start, last_day) < window
  }

  var day = start, counted = 0
  while day < last_day {
    // The window is still open on `day`.
    invariant start <= day and counted == @business_days(start, day) and counted < window

    day += 1
    if @is_business_day(day) { counted += 1 }
    if counted == window { return day }
  }

  none
}
