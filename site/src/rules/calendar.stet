// The sums on dates that the employer's rules need.
import time { Date }

pub const first_year = 1900
pub const last_year = 2200

// A date that someone can enter. The limits catch a year that's half typed, such as 0026.
pub type EnteredDate = Date
  where first_year <= it.year <= last_year, "Use a year from 1900 to 2200."

pub fn first_of_next_month(day: Date) -> Date {
  require day.year < 9999
  claim result > day and result.day == 1
  claim result.year * 12 + result.month == day.year * 12 + day.month + 1

  if day.month == 12 { return Date { year: day.year + 1, month: 1, day: 1 } }
  Date { year: day.year, month: day.month + 1, day: 1 }
}

// The anniversary of February 29 is February 28, except in a leap year.
pub fn years_after(day: Date, years: Int) -> Date {
  require 0 <= years <= 9999 - day.year
  claim result.year == day.year + years and result.month == day.month
  claim result.day == day.day or (day.month, day.day, result.day) == (2, 29, 28)

  year = day.year + years
  Date { year, month: day.month, day: min(day.day, time.days_in_month(year, day.month)) }
}

pub fn days_after(day: Date, days: Int) -> Date {
  day.plus_days(days) else panic("the form's dates are far from the ends of the calendar")
}
