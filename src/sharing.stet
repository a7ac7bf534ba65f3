// How the fund is shared among the minutes that are waiting to be paid.
part sharing_proofs

import time { YearMonth }
import ../share/money { Money, Rate }

// One stylist's unpaid minutes from one month. They include the `late` ones that have been
// approved since the last payout, and leave out those that have been `struck`.
pub data Due {
  stylist_id: Text,
  month: YearMonth,
  rate: Rate,
  minutes: Size,
  late: Size = 0,
  struck: Size = 0,
}

// What a payout does with those minutes.
pub data Share { due: Due, paid: Size } where paid <= due.minutes

pub fn Share.amount(self) -> Money { @due.rate * @paid }
pub fn Share.carried(self) -> Size { @due.minutes - @paid }

// The dues may be in any order, and that makes no difference to anyone's pay.
pub fn share_out(fund: Money, dues: [Due]) -> List<Share> {
  require fund >= 0

  // Nobody is left out.
  claim result.map(share => share.due) == dues

  // Payouts never exceed the fund.
  claim result.sum(share => share.amount().units) <= fund.units

  // No minute is paid while one from an earlier month is left waiting.
  claim every older in result {
    every newer in result {
      if older.due.month < newer.due.month and newer.paid > 0 { older.carried() == 0 }
    }
  }

  // Everyone in a month gets the same fraction, but for rounding down to a whole minute.
  claim every a in result {
    every b in result { not is_favored(a, b) }
  }

  // Nobody is left waiting if the fund can cover their month and all those before it.
  claim every share in result {
    if cost_through(dues, share.due.month) <= fund.units { share.carried() == 0 }
  }

  // In a short month, each gets their whole part of the money that's left for it.
  claim every share in result { share.paid == fair_minutes(fund.units, dues, share.due) }

  proof months_add_up(dues)
  proof shares_fit_the_fund(fund.units, dues)
  shares = dues.map(due => Share { due, paid: minutes_paid(fund.units, dues, due) })
  prove every a in shares {
    every b in shares { not is_favored(a, b) }
  } by {
    shares_match(fund.units, dues, a.due, b.due)
  }

  shares
}

// Whether these are the shares that `share_out` gives for their dues.
pub spec fn are_fair(fund: Money, shares: [Share]) -> Bool {
  dues = shares.map(share => share.due)
  every share in shares { share.paid == fair_minutes(fund.units, dues, share.due) }
}

// Whether `a` got as large a fraction as `b` would have with a whole minute more.
spec fn is_favored(a: Share, b: Share) -> Bool {
  a.due.month == b.due.month
    and a.due.minutes > 0
    and a.paid * b.due.minutes >= (b.paid + 1) * a.due.minutes
}

// A month gets what's left of the fund after the full cost of every earlier month.
fn minutes_paid(fund: Int, dues: [Due], due: Due) -> Size {
  claim result == fair_minutes(fund, dues, due)

  month = ordinal(due.month)
  scaled(due.minutes, fund - cents_before(dues, month), cents_in(dues, month))
}

fn scaled(minutes: Size, available: Int, needed: Int) -> Size {
  claim result == portion(minutes, available, needed)

  if available <= 0 { return 0 }
  if available >= needed { return minutes }
  minutes * available / needed
}

fn cents_before(dues: [Due], month: Int) -> Int {
  claim result == cost_before(dues, month)

  dues.sum(due => if ordinal(due.month) < month { due.cents() } else { 0 })
}

fn cents_in(dues: [Due], month: Int) -> Int {
  claim result == cost_in(dues, month)

  dues.sum(due => if ordinal(due.month) == month { due.cents() } else { 0 })
}

fn Due.cents(self) -> Int { @rate.units * @minutes }

fn ordinal(month: YearMonth) -> Int { month.year * 12 + month.month }
