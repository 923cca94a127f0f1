// The rules count in whole days, from January 1, 1970.
import time

// A day that a date field can hold, from the year 1 to 9999.
pub type Day = Int where -719_162 <= it <= 2_932_896

pub const first_recent_day = 10_957  // January 1, 2000.

// A day that she may enter. An earlier one is a slip, such as a year typed as "27", though an older
// save may hold one.
pub type RecentDay = Day where it >= first_recent_day

// Reads a date field's text, such as "2027-01-25".
pub fn read_day(text: Str) -> Day? { Day.of((try time.Date.parse(text)).day_number()) }

pub fn field_text(day: Day) -> Text { "{time.Date.from_day_number(day)}" }

pub fn day_name(day: Int) -> Text {
  date = time.Date.from_day_number(time.DayNumber(day))
  "{time.month_names[date.month - 1]} {date.day}, {date.year}"
}

expect read_day("2027-01-25").map(day => day_name(day + 7)) == "February 1, 2027"
expect read_day("2000-01-01") == first_recent_day
expect read_day(each("", "2027-02-29", "0000-12-31", "12027-01-25")) is none

test "a day that's put in a field reads back" (day: Day) { expect read_day(field_text(day)) == day }
