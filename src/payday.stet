// Paying out a month. sharing.stet decides the shares, and this gathers what's owed and saves them.
import time { Date, YearMonth }
import server/private_rows { Private, Reader }
import server/saved_state { Tx }
import ../share/calendar
import ../share/money { Money, Rate }
import ./sharing { Due, Share }
import ./state { key_for, opened, Payout, ShareKey, State }

// This runs every hour, so after a long outage it catches up by a month an hour.
pub fn pay_if_due(edit db: State, edit tx: Tx) {
  // Once there's a rate, the next month is paid from the 5th of the month after it.
  spec date = (old db).today(old tx.now)
  claim every next: YearMonth {
    is_due = (next.months_until(date.year_month()), Int(date.day)) >= (1, 5)
    if db.terms is not none and (old db).comes_next(next) and is_due { db.is_paid(next) }
  }

  rate = db.terms?.rate else return
  today = db.today(tx.now)
  month = db.next_to_pay(today)
  if month < today.year_month() and calendar.payday(month) <= today {
    pay(edit db, month, rate, today)
  }
}

// This reads everyone's rows with nobody signed in, so it mustn't return anything from them.
pub fn pay(edit db: State, month: YearMonth, rate: Rate, today: Date) {
  proved require db.terms?.rate == rate, db.comes_next(month)
  claim if (old db).is_valid() { db.is_valid() }
  claim if (old db).is_valid() { db.has_every_minute(month) }
  claim if (old db).is_valid() { db.has_right_rates(old db, month) }
  claim if (old db).is_valid() { db.has_fair_shares(month, old db.balance) }
  claim if (old db).is_valid() { db.has_right_totals(month) }

  shares = plan(db, month, rate, owner => private_rows.read_as(owner))
  payout = totals_of(shares, month, db.balance, today)
  spec was_valid = db.is_valid()
  db.add_payout(month, payout, shares)
  proof if was_valid { state.right_in_any_order(db, month, payout, shares) }
  prove if was_valid { db.has_right_rates(old db, month) }
  proof if was_valid { state.rates_stay_one(old db, db, month) }
}

fn totals_of(shares: [Share], month: YearMonth, fund: Money, today: Date) -> Payout {
  claim state.sums_up(result, month, shares)

  Payout {
    paid_on: today,
    fund,
    amount: shares.sum(share => share.amount()),
    minutes_logged: shares.sum(it => if it.due.month == month {
      it.due.minutes
    } else {
      it.due.late - it.due.struck
    }),
    minutes_covered: shares.sum(share => share.paid),
    minutes_carried: shares.sum(share => share.carried()),
  }
}

// The shares that paying out this month would give, from the fund as it stands.
pub fn plan(db: State, month: YearMonth, rate: Rate, reader_for: fn(Str) -> Reader) -> List<Share> {
  sharing.share_out(db.balance, owed(db, month, rate, reader_for))
}

fn owed(db: State, month: YearMonth, rate: Rate, reader_for: fn(Str) -> Reader) -> List<Due> {
  claim if db.is_valid() and db.terms?.rate == rate { db.owes_just(month, result) }

  // Saving two shares under one key would panic, and then nobody would be paid.
  claim if db.is_valid() { result.all_distinct(due => key_for(month, due)) }

  left_from_before(db, month, rate, reader_for) + logged_in(db, month, rate, reader_for)
}

// What's owed for earlier months: the minutes that the last payout carried and the late ones, less
// those struck.
fn left_from_before(
  db: State,
  month: YearMonth,
  rate: Rate,
  reader_for: fn(Str) -> Reader,
) -> List<Due> {
  claim if db.is_valid() and db.terms?.rate == rate {
    every due in result { db.owes(month, due) }
  }

  claim if db.is_valid() {
    every due in result { due.month < month }
  }

  claim if db.is_valid() {
    every key: ShareKey {
      (payout, _, worked) = key
      if payout == month and worked != month and not db.owes_nothing(key) {
        result.any(due => key_for(month, due) == key)
      }
    }
  }

  claim result.all_distinct(due => key_for(month, due))

  (all_late, all_struck) = (db.late_in(month, reader_for), db.struck_totals(reader_for))
  last_keys = db.shares.keys_in(:under(calendar.previous(month)))
  carried_keys = last_keys.map(((_, stylist_id, worked)) => (month, stylist_id, worked))
  keys = Set.of(carried_keys + all_late.keys())
  prove every (payout, _, _) in keys { payout == month }
  prove every key: ShareKey {
    (payout, _, _) = key
    if payout == month and state.minutes_carried(db.shares, key) != 0 { keys.has(key) }
  } by {
    (_, stylist_id, worked) = key
    prove last_keys.has((calendar.previous(month), stylist_id, worked))
  }

  prove every key: ShareKey {
    (payout, _, _) = key
    if payout == month and db.minutes_late(key) != 0 { keys.has(key) }
  } by {
    prove all_late.has(key)
  }

  prove every key: ShareKey {
    (payout, _, worked) = key
    if db.is_valid() and payout == month and worked != month and not db.owes_nothing(key) {
      keys.has(key)
    }
  }

  var dues = List<Due>()
  for key in keys {
    invariant every done in keys {
      (_, _, worked) = done
      if not _rest.has(done) and worked != month and not db.owes_nothing(done) {
        dues.any(due => key_for(month, due) == done)
      }
    }

    invariant every due in dues { not _rest.has(key_for(month, due)) }
    invariant dues.all_distinct(due => key_for(month, due))

    (late, struck) = (all_late.get(key) else 0, all_struck.get(key) else 0)
    minutes = db.carried_into(key, reader_for) + late - struck

    // A payslip shows a strike even if that leaves nothing to pay.
    if minutes == 0 and struck == 0 { continue }
    (_, stylist_id, worked) = key
    months_rate = db.rate_of(worked, reader_for) else rate
    dues.push(Due { stylist_id, month: worked, rate: months_rate, minutes, late, struck })
  }

  dues
}

fn logged_in(db: State, month: YearMonth, rate: Rate, reader_for: fn(Str) -> Reader) -> List<Due> {
  claim every due in result {
    due.month == month
      and due.rate == rate
      and due.late == 0
      and due.struck == 0
      and due.minutes == db.minutes_logged(due.stylist_id, month)
  }

  claim every id: Text {
    if db.minutes_logged(id, month) != 0 { result.any(due => due.stylist_id == id) }
  }

  claim result.all_distinct(due => due.stylist_id)

  var totals = Map<Text, Size>()
  logged = db.entries_in(month)
  for at, stored in logged {
    invariant every id: Text {
      (totals.get(id) else 0) == logged[..at].sum(it => state.minutes_for(id, it))
    }

    entry = opened(stored, reader_for)
    if not entry.is_set_aside { totals.get_or_insert(stored.owner, 0) += entry.minutes }
  }

  totals.map((stylist_id, minutes) => Due { stylist_id, month, rate, minutes })
}
