// Why the claims on `share_out` hold. Amounts here are in cents and have no limit, and a month is
// its ordinal. None of this is in the built program.
part of sharing

spec fn cost(due: Due) -> Int { due.rate.units * due.minutes }

spec fn cost_through(dues: [Due], month: YearMonth) -> Int {
  dues.sum(due => if due.month <= month { cost(due) } else { 0 })
}

spec fn cost_before(dues: [Due], month: Int) -> Int {
  dues.sum(due => if ordinal(due.month) < month { cost(due) } else { 0 })
}

spec fn cost_in(dues: [Due], month: Int) -> Int {
  dues.sum(due => if ordinal(due.month) == month { cost(due) } else { 0 })
}

spec fn portion(minutes: Int, available: Int, needed: Int) -> Int {
  if available <= 0 {
    0
  } else if available >= needed {
    minutes
  } else {
    minutes * available / needed
  }
}

spec fn fair_minutes(fund: Int, dues: [Due], due: Due) -> Int {
  month = ordinal(due.month)
  portion(due.minutes, fund - cost_before(dues, month), cost_in(dues, month))
}

spec fn fair_pay(fund: Int, dues: [Due], due: Due) -> Int {
  claim 0 <= result <= cost(due)

  due.rate.units * fair_minutes(fund, dues, due)
}

spec fn paid_in(fund: Int, dues: [Due], among: [Due], month: Int) -> Int {
  among.sum(due => if ordinal(due.month) == month { fair_pay(fund, dues, due) } else { 0 })
}

spec fn paid_before(fund: Int, dues: [Due], month: Int) -> Int {
  dues.sum(due => if ordinal(due.month) < month { fair_pay(fund, dues, due) } else { 0 })
}

// ## The shares fit the fund

// Each share is rounded down, so any of a short month's shares add up to no more than their part.
proof fn short_month_fits(fund: Int, dues: [Due], among: [Due], month: Int) {
  spec available = fund - cost_before(dues, month)

  require 0 < available < cost_in(dues, month)

  claim paid_in(fund, dues, among, month) * cost_in(dues, month)
    <= cost_in(among, month) * available

  last = among.last() else return
  (rest, needed) = (among[..among.size - 1], cost_in(dues, month))
  short_month_fits(fund, dues, rest, month)
  if ordinal(last.month) == month {
    prove fair_minutes(fund, dues, last) * needed <= last.minutes * available
  }
}

proof fn earlier_months_fit(fund: Int, dues: [Due], month: Size) {
  require fund >= 0
  claim paid_before(fund, dues, month) <= min(fund, cost_before(dues, month))

  if month == 0 { return }
  last = month - 1
  earlier_months_fit(fund, dues, last)

  // Both sums grow by one month, which is paid in full, in part or not at all.
  prove cost_before(dues, month) == cost_before(dues, last) + cost_in(dues, last)
  prove paid_before(fund, dues, month)
    == paid_before(fund, dues, last) + paid_in(fund, dues, dues, last)
  if 0 < fund - cost_before(dues, last) < cost_in(dues, last) {
    short_month_fits(fund, dues, dues, last)
  }
}

proof fn shares_fit_the_fund(fund: Int, dues: [Due]) {
  require fund >= 0
  claim dues.sum(due => fair_pay(fund, dues, due)) <= fund

  earlier_months_fit(fund, dues, 120_001)  // That's after the last month of the year 9999.
}

// ## The shares are fair

proof fn months_add_up(dues: [Due]) {
  claim every due in dues {
    month = ordinal(due.month)
    cost_through(dues, due.month) == cost_before(dues, month) + cost_in(dues, month)
      and cost(due) <= cost_in(dues, month)
  }

  claim every a in dues {
    every b in dues {
      if a.month < b.month {
        cost_through(dues, a.month) <= cost_before(dues, ordinal(b.month))
      }
    }
  }
}

proof fn portions_match(a: Int, b: Int, available: Int, needed: Int) {
  spec of_a = portion(a, available, needed)
  spec of_b = portion(b, available, needed)
  claim if a > 0 and b >= 0 { of_a * b < (of_b + 1) * a }

  if a > 0 and b >= 0 and 0 < available < needed {
    // Rounding down gives nobody more than their part, and takes less than a minute from anyone.
    prove of_a * needed <= a * available
    prove b * available < (of_b + 1) * needed
  }
}

proof fn shares_match(fund: Int, dues: [Due], a: Due, b: Due) {
  claim if a.month == b.month and a.minutes > 0 {
    fair_minutes(fund, dues, a) * b.minutes < (fair_minutes(fund, dues, b) + 1) * a.minutes
  }

  month = ordinal(a.month)
  portions_match(a.minutes, b.minutes, fund - cost_before(dues, month), cost_in(dues, month))
}

// ## The order makes no difference

pub proof fn fair_in_any_order(fund: Money, a: [Share], b: [Share]) {
  require is_permutation(a, b), are_fair(fund, a)
  claim are_fair(fund, b)
}
