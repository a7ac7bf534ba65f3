// What the next payout will bring a stylist.
import time { Date, YearMonth }
import server/backend { Now, User }
import ../share/calendar
import ../share/money { Rate }
import ../share/payslip { PayLine, Tally }
import ./access
import ./payslips
import ./sharing { Due, Share }
import ./state { Entry, Request, State, Strike }

// Its lines go from the oldest month to the newest. There's no tally until the rate is set.
pub data Estimate { month: YearMonth, lines: List<PayLine>, tally: Tally? }

// This takes it that the fund covers everything. A figure that was scaled to the fund would move
// with each colleague's entry and each gift, which a stylist may not see.
export query mine(user: User, db: State, now: Now) -> Estimate {
  rows = own_rows(db, user)
  month = next_payout(db.last_paid(), rows.entries, db.today(now))
  rate = db.terms?.rate else return Estimate { month, lines: [], tally: none }
  dues = rows.months_worked(month).map(worked => {
    months_rate = if worked < month { access.rate_of(db, worked) else rate } else { rate }
    rows.due(user.id, month, worked, months_rate)
  })

  // As on a payslip, a strike is shown even if that leaves nothing to pay.
  shown = dues.filter(due => due.minutes > 0 or due.struck > 0)
  from_shares(month, shown.map(due => Share { due, paid: due.minutes }))
}

pub fn from_shares(month: YearMonth, shares: [Share]) -> Estimate {
  lines = shares.map(payslips.line_for).sorted_by(line => line.month)
  Estimate { month, tally: payslip.total(lines.map(line => line.tally)), lines }
}

// Before the first payout, `State.next_to_pay` would tell whether a colleague has an earlier entry.
fn next_payout(last_paid: YearMonth?, entries: [Entry], today: Date) -> YearMonth {
  if last_paid is some(latest) { return calendar.next(latest) }
  earliest = entries.map(entry => entry.day.year_month()).min() else return today.year_month()
  min(earliest, today.year_month())
}

// One stylist's rows. `last_shares` are theirs from the latest payout.
data OwnRows {
  entries: List<Entry>,
  last_shares: List<Share>,
  requests: List<Request>,
  strikes: List<Strike>,
}

fn own_rows(db: State, user: User) -> OwnRows {
  by_payout = access.own_shares(db, user)
  OwnRows {
    entries: access.own_entries(db, user).map(row => row.1),
    last_shares: if db.last_paid() is some(latest) { by_payout.get(latest) else [] } else { [] },
    requests: access.own_requests(db, user).map(row => row.1),
    strikes: access.own_strikes(db, user).map(row => row.1),
  }
}

// Every month that this payout may have their minutes from. Only carried minutes can be struck.
fn OwnRows.months_worked(self, month: YearMonth) -> List<YearMonth> {
  carried = @last_shares.map(share => share.due.month)
  late = @requests.filter(it => it.standing == :approved(month)).map(it => it.day.year_month())
  Set.of(carried + late + [month]).into_list()
}

fn OwnRows.due(self, stylist_id: Str, month: YearMonth, worked: YearMonth, rate: Rate) -> Due {
  logged = if worked == month {
    @entries
      .filter(it => it.day.year_month() == month and not it.is_set_aside)
      .sum(it => Int(it.minutes))
  } else {
    0
  }

  carried = @last_shares.filter(it => it.due.month == worked).sum(it => it.carried())
  late = @requests
    .filter(it => it.standing == :approved(month) and it.day.year_month() == worked)
    .sum(it => Int(it.minutes))
  struck = @strikes.filter(it => it.payout == month and it.worked == worked).sum(it => it.minutes)
  Due { stylist_id, month: worked, rate, minutes: logged + carried + late - struck, late, struck }
}
