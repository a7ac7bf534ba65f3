// What the next payout will bring a stylist.
import time { YearMonth }
import server/backend { Now, User }
import ../share/payslip { PayLine, Tally }
import ./access
import ./own_dues
import ./payslips
import ./sharing { Due, Share }
import ./state { ShareKey, State }

// Its lines go from the oldest month to the newest. There's no tally until the rate is set.
pub data Estimate { month: YearMonth, lines: List<PayLine>, tally: Tally? }

// This takes it that the fund covers everything. A figure that was scaled to the fund would move
// with each colleague's entry and each gift, which a stylist may not see.
export query mine(user: User, db: State, now: Now) -> Estimate {
  claim fails == (access.role_of(user) is :supporter)
  claim if succeeds {
    adds_up(result) and (result.tally is none) == (db.terms is none)
  }

  // It's never for a payout that has been made, and once there's been one, it's for the next.
  claim if succeeds { not db.is_paid(result.month) }
  claim every paid: YearMonth {
    if succeeds and db.is_paid(paid) { db.comes_next(result.month) }
  }

  // It counts just what that payout owes them, and leaves none of it out.
  claim if succeeds and db.is_valid() {
    every line in result.lines { is_owed(db, (result.month, user.id, line.month), line) }
  }

  claim every worked: YearMonth {
    if succeeds and db.is_valid() and db.terms is not none {
      db.owes_nothing((result.month, user.id, worked)) or result.lines.any(it => it.month == worked)
    }
  }

  // No month is counted twice.
  claim if succeeds { result.lines.all_distinct(line => line.month) }

  rows = own_dues.own_rows(db, user, db.today(now))
  rate = db.terms?.rate else return Estimate { month: rows.payout, lines: [], tally: none }
  in_full(rows.payout, own_dues.owed(db, rows, rate))
}

fn in_full(month: YearMonth, dues: [Due]) -> Estimate {
  claim result.month == month and result.tally is not none and adds_up(result)
  claim every line in result.lines { dues.any(due => pays_in_full(line, due)) }
  claim every due in dues { result.lines.any(line => line.month == due.month) }
  claim if dues.all_distinct(due => due.month) { result.lines.all_distinct(line => line.month) }

  from_shares(month, dues.map(due => Share { due, paid: due.minutes }))
}

pub fn from_shares(month: YearMonth, shares: [Share]) -> Estimate {
  lines = shares.map(payslips.line_for).sorted_by(line => line.month)
  Estimate { month, tally: payslip.total(lines.map(line => line.tally)), lines }
}

// ## What the claims mean

pub spec fn adds_up(estimate: Estimate) -> Bool {
  tally = estimate.tally else return estimate.lines.is_empty()
  tally.paid == estimate.lines.sum(line => line.tally.paid)
    and tally.amount.units == estimate.lines.sum(line => line.tally.amount.units)
}

spec fn is_owed(db: State, key: ShareKey, line: PayLine) -> Bool {
  line.tally.paid == db.minutes_owed(key)
    and line.tally.late == db.minutes_late(key)
    and line.tally.struck == db.minutes_struck(key)
    and db.owes_rate(key, line.rate)
    and line.tally.amount.units == line.rate.units * line.tally.paid
}

spec fn pays_in_full(line: PayLine, due: Due) -> Bool {
  Tally { paid, late, struck, amount, .. } = line.tally
  line.month == due.month
    and line.rate == due.rate
    and paid == due.minutes
    and late == due.late
    and struck == due.struck
    and amount.units == line.rate.units * paid
}
