// A stylist's own pay.
import time { YearMonth }
import server/backend { User }
import ../share/payslip { PayLine, Payslip, Tally }
import ./access
import ./account
import ./sharing { Share }
import ./state { Handover, State }

// Gives the newest first.
export query mine(user: User, db: State) -> List<Payslip> {
  by_month = access.own_shares(db, user)
  by_month.map((month, shares) => from_shares(db, month, user.id, shares)).reversed()
}

pub fn from_shares(db: State, month: YearMonth, stylist_id: Str, shares: [Share]) -> Payslip {
  name = account.name_of(db, stylist_id)
  slip_for(month, stylist_id, name, shares, db.handovers.get((month, stylist_id)))
}

// This isn't given the State, which keeps the proof in privacy.stet short.
fn slip_for(
  month: YearMonth,
  stylist_id: Str,
  name: Str,
  shares: [Share],
  handover: Handover?,
) -> Payslip {
  lines = shares.map(line_for).sorted_by(line => line.month)
  Payslip {
    month,
    stylist_id,
    name,
    tally: payslip.total(lines.map(line => line.tally)),
    lines,
    handed_over_on: handover?.day,
    handover_id: handover?.id,
  }
}

pub fn line_for(share: Share) -> PayLine {
  tally = Tally {
    owed: share.due.minutes,
    late: share.due.late,
    struck: share.due.struck,
    paid: share.paid,
    carried: share.carried(),
    amount: share.amount(),
  }

  PayLine { month: share.due.month, rate: share.due.rate, tally }
}
