// Pay as the page shows it.
import fields
import time { Date, YearMonth }
import ./money { Money, Rate }

// Minutes that were owed at a payout, what became of them, and what was paid for them. Those
// owed include the late ones that it took in, and leave out those struck.
pub data Tally { owed: Int, late: Int, struck: Int, paid: Int, carried: Int, amount: Money }
pub Tally is fields.Fields

pub fn Tally.is_adjusted(self) -> Bool { @late > 0 or @struck > 0 }

pub fn total(tallies: [Tally]) -> Tally {
  Tally {
    owed: tallies.sum(it => it.owed),
    late: tallies.sum(it => it.late),
    struck: tallies.sum(it => it.struck),
    paid: tallies.sum(it => it.paid),
    carried: tallies.sum(it => it.carried),
    amount: tallies.sum(it => it.amount),
  }
}

// The part of a payslip that's for the minutes worked in one month.
pub data PayLine { month: YearMonth, rate: Rate, tally: Tally }
pub PayLine is fields.Fields

// One stylist's part of one month's payout. Its lines go from the oldest month to the newest.
pub data Payslip {
  month: YearMonth,
  stylist_id: Text,
  name: Text,
  lines: List<PayLine>,
  tally: Tally,
  handed_over_on: Date?,
  handover_id: Text?,  // so that an Undo can't be taken for that of a later handover
}

pub Payslip is fields.Fields

pub fn Payslip.still_to_pay(self) -> Money {
  if @handed_over_on is none { @tally.amount } else { 0 }
}
