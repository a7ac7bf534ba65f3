// How the page writes amounts and dates.
import locale
import time { Date, YearMonth }
import ../../share/money { currency, Money }

pub fn dollars(amount: Money) -> Text { locale.money(amount, currency) }

pub fn minutes(count: Int) -> Text {
  if count == 1 { "1 minute" } else { "{count.with_commas()} minutes" }
}

pub fn late_minutes(count: Int) -> Text {
  if count == 1 { "1 late minute" } else { "{count.with_commas()} late minutes" }
}

pub fn short_date(day: Date) -> Text { locale.date(day, :month_and_day) }
pub fn month_and_year(month: YearMonth) -> Text { locale.date(month.first_day(), :month_and_year) }
