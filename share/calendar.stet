// When a month closes, when it's paid out, and what it's called.
import time { Date, YearMonth }

pub fn next(month: YearMonth) -> YearMonth {
  claim month.months_until(result) == 1

  month.plus_months(1) else panic("the calendar ends with the year 9999")
}

pub fn previous(month: YearMonth) -> YearMonth {
  claim result.months_until(month) == 1

  month.plus_months(-1) else panic("the calendar begins with the year 0")
}

// The month closes to stylists when this day ends, which gives the owner two days to check it.
pub fn last_day_to_log(month: YearMonth) -> Date {
  claim month.months_until(result.year_month()) == 1 and result.day == 2

  next(month).first_day().with_day(2)
}

pub fn payday(month: YearMonth) -> Date {
  claim month.months_until(result.year_month()) == 1 and result.day == 5

  next(month).first_day().with_day(5)
}

// For the server's messages. The page has its own, in the reader's language.
pub fn month_in_words(month: YearMonth) -> Text {
  "{time.month_names[month.month - 1]} {month.year}"
}

expect month_in_words(YearMonth { year: 2027, month: 12 }) == "December 2027"
expect payday(YearMonth { year: 2027, month: 12 }) == Date { year: 2028, month: 1, day: 5 }
