// Past payouts, and which stylists the owner has handed their pay.
import calls { Seen }
import fields
import time { Date, YearMonth }
import server/backend { Staff, Tx }
import ../share/money { Money }
import ../share/payslip { Payslip }
import ./access
import ./payouts { PaySheet }
import ./state { Handover, State }

pub data PastPayout {
  month: YearMonth,
  paid_on: Date,
  minutes: Int,
  amount: Money,
  to_hand_over: Money,
}

pub PastPayout is fields.Fields

// Gives the oldest first.
export query list(staff: Staff, db: State) -> List<PastPayout> {
  db.payouts.all().to_list().map(((month, payout)) => PastPayout {
    month,
    paid_on: payout.paid_on,
    minutes: payout.minutes_covered,
    amount: payout.amount,
    to_hand_over: saved_sheet(staff, db, month).slips.sum(slip => slip.still_to_pay()),
  })
}

export query sheet(staff: Staff, db: State, month: YearMonth) -> PaySheet {
  saved_sheet(staff, db, month)
}

// A second tick is refused, since it may mean that someone is about to be paid twice.
export mutation hand_over(
  staff: Staff,
  edit db: State,
  edit tx: Tx,
  month: YearMonth,
  stylist_id: Text,
) {
  slips = saved_sheet(staff, db, month).slips
  if not slips.any(slip => slip.stylist_id == stylist_id and slip.tally.amount > 0) {
    fail calls.invalid("That payout has no pay for them.")
  }

  if db.handovers.has((month, stylist_id)) {
    fail calls.invalid("That pay has already been handed over.")
  }

  handover = Handover { day: db.today(tx.now), id: tx.new_id() }
  db.handovers.insert((month, stylist_id), handover)
}

export mutation undo_handover(staff: Staff, edit db: State, seen: Seen<Payslip>) {
  Payslip { month, stylist_id, .. } = seen.value
  slips = saved_sheet(staff, db, month).slips
  slip = slips.first_where(it => it.stylist_id == stylist_id)
    else fail calls.invalid("That payout has no pay for them.")
  seen.check_unchanged(slip)
  db.handovers.remove((month, stylist_id))
}

fn saved_sheet(staff: Staff, db: State, month: YearMonth) -> PaySheet {
  payout = db.payouts.get(month) else fail calls.not_found("That month hasn't been paid out.")
  shares = db.shares.all().under(month).values().map(stored => copy access.as_owner(staff, stored))
  payouts.sheet_from(db, month, payout.fund, shares)
}
