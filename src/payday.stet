// Paying out a month. sharing.stet decides the shares, and this gathers what's owed and saves them.
import time { Date, YearMonth }
import server/private_rows { Private, Reader }
import server/saved_state { Tx }
import ../share/calendar
import ../share/money { Money, Rate }
import ./sharing { Due, Share }
import ./state { key_for, Payout, ShareKey, State }

// This runs every hour, so after a long outage it catches up by a month an hour.
pub fn pay_if_due(edit db: State, edit tx: Tx) {
  // Once there's a rate, the next month is paid from the 5th of the month after it.
  spec date = (old db).today(old tx.now)
  claim every next: YearMonth {
    is_due = (next.months_until(date.year_month()), Int(date.day)) >= (1, 5)
    if db.terms is not none and (old db).comes_next(next) and is_due { db.is_paid(next) }
  }

  rate = db.terms?.rate else return
  today = db.today(tx.now)
  month = db.next_to_pay(today)
  if month < today.year_month() and calendar.payday(month) <= today {
    pay(edit db, month, rate, today)
  }
}

// This reads everyone's rows with nobody signed in, so it mustn't return anything from them.
pub fn pay(edit db: State, month: YearMonth, rate: Rate, today: Date) {
  proved require db.terms?.rate == rate
  claim if (old db).is_valid() { db.is_valid() }
  claim if (old db).is_valid() { db.has_every_minute(month) }
  claim if (old db).is_valid() { db.has_right_rates(month) }
  claim if (old db).is_valid() { db.has_fair_shares(month, old db.balance) }
  claim if (old db).is_valid() { db.has_right_totals(month) }

  shares = plan(db, month, rate, owner => private_rows.read_as(owner))
  payout = totals_of(shares, month, db.balance, today)
  spec was_valid = db.is_valid()
  db.add_payout(month, payout, shares)
  proof if was_valid { state.right_in_any_order(db, month, payout, shares) }
}

fn totals_of(shares: [Share], month: YearMonth, fund: Money, today: Date) -> Payout {
  claim state.sums_up(result, month, shares)

  Payout {
    paid_on: today,
    fund,
    amount: shares.sum(share => share.amount()),
    minutes_logged: shares
      .filter(share => share.due.month == month)
      .sum(share => share.due.minutes),
    minutes_covered: shares.sum(share => share.paid),
    minutes_carried: shares.sum(share => share.carried()),
  }
}

// The shares that paying out this month would give, from the fund as it stands.
pub fn plan(db: State, month: YearMonth, rate: Rate, reader_for: fn(Str) -> Reader) -> List<Share> {
  sharing.share_out(db.balance, owed(db, month, rate, reader_for))
}

fn owed(db: State, month: YearMonth, rate: Rate, reader_for: fn(Str) -> Reader) -> List<Due> {
  claim if db.is_valid() and db.terms?.rate == rate { db.owes_just(month, result) }

  // Saving two shares under one key would panic, and then nobody would be paid.
  claim if db.is_valid() { result.all_distinct(due => key_for(month, due)) }

  carried_into(db, month, reader_for) + logged_in(db, month, rate, reader_for)
}

fn carried_into(db: State, month: YearMonth, reader_for: fn(Str) -> Reader) -> List<Due> {
  claim if db.is_valid() {
    every due in result { is_carried_into(db, month, due) }
  }

  claim if db.is_valid() {
    every key: ShareKey {
      if key.0 == month { is_among(db, result, key) }
    }
  }

  claim if db.is_valid() { result.all_distinct(due => key_for(month, due)) }

  var dues = List<Due>()
  rows = db.shares.all().under(calendar.previous(month)).to_list()
  prove every (key, _) in rows { key.0 == calendar.previous(month) }
  prove rows.all_distinct(row => row.0)
  prove every j in 0..rows.size {
    every i in 0..j { (rows[i].0.1, rows[i].0.2) != (rows[j].0.1, rows[j].0.2) }
  }

  for at, (_, stored) in rows {
    invariant if db.is_valid() {
      every due in dues { is_carried_into(db, month, due) }
    }

    invariant if db.is_valid() {
      every (key, _) in rows[..at] { is_among(db, dues, (month, key.1, key.2)) }
    }

    invariant if db.is_valid() { dues.all_distinct(due => key_for(month, due)) }
    invariant if db.is_valid() {
      every due in dues {
        every i in at..rows.size { (rows[i].0.1, rows[i].0.2) != (due.stylist_id, due.month) }
      }
    }

    share = stored.read(reader_for(stored.owner)) else panic("that reader is for this row")
    spec key = rows[at].0
    prove state.share_before(db.shares, (month, key.1, key.2)) == share
    prove if db.is_valid() {
      key_for(month, share.due) == (month, key.1, key.2) and share.due.month < month
    }

    if share.carried() > 0 { dues.push(Due { ..share.due, minutes: share.carried() }) }
  }

  dues
}

spec fn is_carried_into(db: State, month: YearMonth, due: Due) -> Bool {
  share = state.share_before(db.shares, key_for(month, due)) else return false
  due.month < month and due.minutes == share.carried() and due.rate == share.due.rate
}

// Whether any minutes that are carried into this key have a due.
spec fn is_among(db: State, dues: [Due], key: ShareKey) -> Bool {
  state.minutes_carried(db.shares, key) == 0 or dues.any(due => key_for(key.0, due) == key)
}

fn logged_in(db: State, month: YearMonth, rate: Rate, reader_for: fn(Str) -> Reader) -> List<Due> {
  claim every due in result {
    due.month == month
      and due.rate == rate
      and due.minutes == db.minutes_logged(due.stylist_id, month)
  }

  claim every id: Text {
    if db.minutes_logged(id, month) != 0 { result.any(due => due.stylist_id == id) }
  }

  claim result.all_distinct(due => due.stylist_id)

  var totals = Map<Text, Size>()
  logged = db.entries_in(month)
  for at, stored in logged {
    invariant every id: Text {
      (totals.get(id) else 0) == logged[..at].sum(it => state.minutes_for(id, it))
    }

    entry = stored.read(reader_for(stored.owner)) else panic("that reader is for this row")
    if not entry.is_set_aside { totals.get_or_insert(stored.owner, 0) += entry.minutes }
  }

  totals.map((stylist_id, minutes) => Due { stylist_id, month, rate, minutes })
}
