// How the page writes amounts and dates.
import locale
import ../../share/money { currency, Money }

pub fn dollars(amount: Money) -> Text { locale.money(amount, currency) }
