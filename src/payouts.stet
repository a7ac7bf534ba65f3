// Payouts as the owner sees them, with every stylist's part.
import calls { Seen }
import time { YearMonth }
import server/backend { Now, Staff }
import ../share/money { Money, Rate }
import ../share/payslip { PayLine, Payslip, Tally }
import ./access
import ./estimates { Estimate }
import ./payday
import ./payslips
import ./sharing { Share }
import ./state { State }

// One payout, added up by stylist, by the month worked, and in all. `fund` is what it's paid from.
pub data PaySheet {
  month: YearMonth,
  fund: Money,
  slips: List<Payslip>,
  lines: List<PayLine>,
  tally: Tally,
}

// What the next payout would be if it were made now. There's none until the rate is set.
export query next(staff: Staff, db: State, now: Now) -> PaySheet? {
  rate = try db.terms?.rate
  forecast(staff, db, db.next_to_pay(db.today(now)), rate)
}

// An owner's own part of that. They may see the fund, so unlike a stylist's estimate it's scaled.
export query own_part(staff: Staff, db: State, now: Now) -> Estimate {
  claim if succeeds { estimates.adds_up(result) }

  // It counts no more than that payout owes them.
  claim if succeeds and db.is_valid() {
    every line in result.lines {
      line.tally.paid <= db.minutes_owed((result.month, staff.id, line.month))
    }
  }

  month = db.next_to_pay(db.today(now))
  rate = db.terms?.rate else return Estimate { month, lines: [], tally: none }
  shares = payday.plan(db, month, rate, id => access.owners_reader(staff, id))
  estimates.from_shares(month, shares.filter(share => share.due.stylist_id == staff.id))
}

// Pays without waiting for payday, but only if the figures are still those that the owner saw.
export mutation pay_now(staff: Staff, edit db: State, now: Now, seen: Seen<PaySheet>) {
  rate = db.terms?.rate else fail calls.invalid("Set a rate first.")
  if db.payouts.has(seen.value.month) {
    fail calls.invalid("That month has already been paid out.")
  }

  today = db.today(now)
  month = db.next_to_pay(today)
  if month >= today.year_month() {
    fail calls.invalid("A month can't be paid out until it has ended.")
  }

  seen.check_unchanged(forecast(staff, db, month, rate))
  payday.pay(edit db, month, rate, today)
}

fn forecast(staff: Staff, db: State, month: YearMonth, rate: Rate) -> PaySheet {
  shares = payday.plan(db, month, rate, id => access.owners_reader(staff, id))
  sheet_from(db, month, db.balance, shares)
}

pub fn sheet_from(db: State, month: YearMonth, fund: Money, shares: [Share]) -> PaySheet {
  var by_stylist = Map<Text, List<Share>>()
  for share in shares {
    by_stylist.get_or_insert(share.due.stylist_id, []).push(share)
  }

  slips = by_stylist
    .map((id, own) => payslips.from_shares(db, month, id, own))
    .sorted_by(slip => slip.name[..])
  tally = payslip.total(slips.map(slip => slip.tally))
  PaySheet { month, fund, lines: by_month_worked(slips), slips, tally }
}

fn by_month_worked(slips: [Payslip]) -> List<PayLine> {
  var by_month = Map<YearMonth, PayLine>()
  for slip in slips {
    for line in slip.lines {
      edit sum = by_month.get_or_insert(line.month, PayLine { ..line, tally: payslip.total([]) })
      sum.tally = payslip.total([sum.tally, line.tally])
    }
  }

  by_month.values().sorted_by(line => line.month)
}
