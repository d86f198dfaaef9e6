// Payroll's calendar. Months and paydays are numbered in order from the year 0, so month m has the
// paydays 2m and 2m + 1.
import time { Date }
import ./calendar

// Payroll needs this many days to act on a form.
pub const notice_days = 5

pub type Month = Int where 0 <= it < 10_000 * 12
pub type Payday = Int where 0 <= it < 10_000 * 24

pub fn month_of(day: Date) -> Month { day.year * 12 + day.month - 1 }

pub fn first_day(month: Month) -> Date {
  claim month_of(result) == month and result.day == 1

  Date { year: month / 12, month: month % 12 + 1, day: 1 }
}

pub fn last_day(month: Month) -> Date {
  claim month_of(result) == month
  claim every day: Date { month_of(day) != month or day <= result }

  first = first_day(month)
  Date { ..first, day: time.days_in_month(first.year, first.month) }
}

pub fn days_of(month: Month) -> List<Date> {
  claim never panics
  claim 28 <= result.size <= 31
  claim every day: Date { result.has(day) == (month_of(day) == month) }

  first_day(month).through(last_day(month))
}

pub fn date_of(payday: Payday) -> Date {
  claim month_of(result) == payday / 2
  claim result.day
    == if payday % 2 == 0 { 15 } else { time.days_in_month(result.year, result.month) }

  month = payday / 2
  if payday % 2 == 0 { Date { ..first_day(month), day: 15 } } else { last_day(month) }
}

// The first payday on or after this day.
pub fn first_from(day: Date) -> Payday {
  claim every payday: Payday { (result <= payday) == (day <= date_of(payday)) }

  2 * month_of(day) + if day.day <= 15 { 0 } else { 1 }
}

// The payday on which a form reaches payroll, if it's signed today.
pub fn reached_from(today: Date) -> Payday {
  claim every payday: Payday {
    (result <= payday) == (time.days_between(today, date_of(payday)) >= 5)
  }

  first_from(calendar.days_after(today, notice_days))
}

// The paydays from the first one up to `end`, which is left out.
pub fn between(first: Payday, end: Payday) -> List<Payday> {
  claim result == range_list(first, end)

  List.filled_by(max(end - first, 0), at => first + at)
}
