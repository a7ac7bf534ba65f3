// Paying out a month. sharing.stet decides the shares, and this gathers what's owed and saves them.
import time { Date, YearMonth }
import server/private_rows { Private, Reader }
import server/saved_state { Tx }
import ../share/calendar
import ../share/money { Rate }
import ./sharing { Due, Share }
import ./state { Payout, State }

// This runs every hour, so after a long outage it catches up by a month an hour.
pub fn pay_if_due(edit db: State, edit tx: Tx) {
  rate = db.terms?.rate else return
  today = db.today(tx.now)
  month = db.next_to_pay(today)
  if month < today.year_month() and calendar.payday(month) <= today {
    pay(edit db, month, rate, today)
  }
}

// This reads everyone's rows with nobody signed in, so it mustn't return anything from them.
pub fn pay(edit db: State, month: YearMonth, rate: Rate, today: Date) {
  claim if (old db).is_valid() { db.is_valid() }

  shares = plan(db, month, rate, owner => private_rows.read_as(owner))
  payout = Payout {
    paid_on: today,
    fund: db.balance,
    amount: shares.sum(share => share.amount()),
    minutes_logged: shares
      .filter(share => share.due.month == month)
      .sum(share => share.due.minutes),
    minutes_covered: shares.sum(share => share.paid),
    minutes_carried: shares.sum(share => share.carried()),
  }

  db.add_payout(month, payout, shares)
}

// The shares that paying out this month would give, from the fund as it stands.
pub fn plan(db: State, month: YearMonth, rate: Rate, reader_for: fn(Str) -> Reader) -> List<Share> {
  dues = carried_into(db, month, reader_for) + logged_in(db, month, rate, reader_for)
  sharing.share_out(db.balance, dues)
}

fn carried_into(db: State, month: YearMonth, reader_for: fn(Str) -> Reader) -> List<Due> {
  claim if db.is_valid() {
    every due in result { due.month < month }
  }

  var dues = List<Due>()
  for stored in db.shares.all().under(calendar.previous(month)).values() {
    share = stored.read(reader_for(stored.owner)) else panic("that reader is for this row")
    if share.carried() > 0 { dues.push(Due { ..share.due, minutes: share.carried() }) }
  }

  dues
}

fn logged_in(db: State, month: YearMonth, rate: Rate, reader_for: fn(Str) -> Reader) -> List<Due> {
  claim every due in result { due.month == month }

  var totals = Map<Text, Size>()
  for stored in db.entries.all_with_key(it => it.month, month).values() {
    entry = stored.read(reader_for(stored.owner)) else panic("that reader is for this row")
    if not entry.is_set_aside { totals.get_or_insert(stored.owner, 0) += entry.minutes }
  }

  totals.map((stylist_id, minutes) => Due { stylist_id, month, rate, minutes })
}
