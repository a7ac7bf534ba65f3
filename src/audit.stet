// How rules.stet tests a payout. This audits payday.stet, so all the code that they share is
// proved.
part of state

// This audits `next_to_pay`, so it uses neither that, nor calendar.stet, nor the entries' index.
fn State.is_next(self, month: YearMonth) -> Bool {
  claim result == @comes_next(month)

  paid = @payouts.all().keys()
  if not paid.is_empty() {
    return paid.all(it => it < month) and paid.any(it => it.months_until(month) == 1)
  }

  logged = @entries.all().values()
  logged.all(it => month_worked(it) is some(worked) and worked >= month)
    and logged.any(it => month_worked(it) == month)
}

fn month_worked(entry: Private<Entry>) -> YearMonth? { inside(entry)?.day.year_month() }

fn are_all_filed(db: State) -> Bool {
  claim result == db.has_filed_shares()

  db.shares.all().to_list().all(((key, stored)) => {
    (payout, _, _) = key
    db.payouts.has(payout) and is_filed_under(key, stored)
  })
}

fn have_one_rate(db: State) -> Bool {
  claim result == db.has_one_rate_a_month()

  keys = db.shares.keys_in(:all)
  keys.all(key => has_months_rate(db, key))
}

fn has_months_rate(db: State, key: ShareKey) -> Bool {
  claim if db.has_one_rate_a_month() { result }

  share = share_at(db.shares, key) else return true
  (_, _, worked) = key
  db.rate_of(worked, any_reader) == share.due.rate
}

fn are_strikes_carried(db: State) -> Bool {
  claim result == db.strikes_just_the_unpaid()

  db.struck_totals(any_reader).all((key, struck) => struck <= db.carried_into(key, any_reader))
}

// Minutes are counted by a share's key, they're paid by its `due`, and its owner gets to see it.
fn is_filed_under(key: ShareKey, stored: Private<Share>) -> Bool {
  (payout, stylist_id, worked) = key
  inside(stored) is some(share)
    and stored.owner == stylist_id
    and share.due.stylist_id == stylist_id
    and share.due.month == worked
    and worked <= payout
}

// Whether this payout dealt with exactly the month's entries, what the last one left unpaid, and
// the approvals and strikes that name it.
fn minutes_add_up(db: State, month: YearMonth) -> Bool {
  claim result == db.has_every_minute(month)

  logged = db.entries_in(month)
  are_all_there =
    logged.all(it => minutes_for(it.owner, it) == 0 or db.shares.has((month, it.owner, month)))

  prove every id: Text {
    if are_all_there and db.shares.row((month, id, month)) is none {
      db.minutes_logged(id, month) == 0
    }
  } by {
    prove every entry in logged { minutes_for(id, entry) == 0 }
    prove logged.sum(it => minutes_for(id, it)) == 0
  }

  (late, struck) = (db.late_in(month, any_reader), db.struck_totals(any_reader))
  keys = db.shares.keys_in(:under(calendar.previous(month)))
    + db.shares.keys_in(:under(month))
    + late.keys()
    + struck.keys()
  prove every key: ShareKey {
    (payout, _, _) = key
    if payout == month
        and (db.shares.row(key) is not none
          or share_before(db.shares, key) is not none
          or late.has(key)
          or struck.has(key)) {
      keys.any(((_, stylist_id, worked)) => (month, stylist_id, worked) == key)
    }
  }

  are_all_there and keys.all(((_, stylist_id, worked)) => {
    key = (month, stylist_id, worked)
    is_what_was_owed(db, key, logged, late.get(key) else 0, struck.get(key) else 0)
  })
}

fn is_what_was_owed(
  db: State,
  key: ShareKey,
  logged: [Private<Entry>],
  late: Int,
  struck: Int,
) -> Bool {
  proved require {
    (payout, whose, _) = key
    logged.sum(it => minutes_for(whose, it)) == db.minutes_logged(whose, payout)
  }

  proved require late == db.minutes_late(key), struck == db.minutes_struck(key)
  claim result == db.has_what_was_owed(key)

  (month, stylist_id, worked) = key
  carried = share_at(db.shares, (calendar.previous(month), stylist_id, worked))?.carried() else 0
  added = if worked == month { logged.sum(it => minutes_for(stylist_id, it)) } else { 0 }
  minutes_at(db.shares, key) == carried + added + late - struck
    and late_at(db.shares, key) == late
    and struck_at(db.shares, key) == struck
}

fn minutes_at(shares: Shares, key: ShareKey) -> Int { share_at(shares, key)?.due.minutes else 0 }
fn late_at(shares: Shares, key: ShareKey) -> Int { share_at(shares, key)?.due.late else 0 }
fn struck_at(shares: Shares, key: ShareKey) -> Int { share_at(shares, key)?.due.struck else 0 }

// What an entry adds to this stylist's minutes.
pub fn minutes_for(stylist_id: Str, stored: Private<Entry>) -> Int {
  entry = inside(stored) else return 0
  if stored.owner == stylist_id and not entry.is_set_aside { entry.minutes } else { 0 }
}

fn share_at(shares: Shares, key: ShareKey) -> Share? {
  stored = try shares.get(key)
  copy try inside(stored)
}

// A month that had no minutes gets the rate that's set now. This is none if there isn't one.
fn rate_for(db: State, key: ShareKey) -> Rate? {
  claim every rate: Rate {
    if db.owes_rate(key, rate) { result == rate }
  }

  (payout, _, worked) = key
  if worked < payout and db.rate_of(worked, any_reader) is some(rate) { return rate }
  db.terms?.rate
}

// Whether this payout's shares are those from `share_out`, which are proved to be fair.
fn is_shared_out(db: State, month: YearMonth, fund: Money) -> Bool {
  claim if db.is_valid() and db.has_fair_shares(month, fund) { result }

  saved = shares_of(db, month)
  saved == sharing.share_out(fund, saved.map(share => share.due))
}

// Whether the figures that supporters see are those of the shares that were paid.
fn has_true_totals(db: State, month: YearMonth) -> Bool {
  claim if db.is_valid() and db.has_right_totals(month) { result }

  payout = db.payouts.get(month) else return false
  saved = shares_of(db, month)
  payout.amount.units == saved.sum(it => it.due.rate.units * it.paid)
    and payout.minutes_logged == saved.sum(it => if it.due.month == month {
      it.due.minutes
    } else {
      it.due.late - it.due.struck
    })
    and payout.minutes_covered == saved.sum(it => it.paid)
    and payout.minutes_carried == saved.sum(it => it.due.minutes - it.paid)
}

fn shares_of(db: State, month: YearMonth) -> List<Share> {
  claim if db.is_valid() { holds_just(db.shares, month, result) }

  keys = db.shares.keys_in(:under(month))
  var shares = List<Share>()
  for at, key in keys {
    invariant shares.size == at
    invariant if db.is_valid() {
      every i, share in shares {
        key_for(month, share.due) == keys[i] and share_at(db.shares, keys[i]) == share
      }
    }

    shares.push(share_at(db.shares, key) else panic("that key has just been found"))
  }

  shares
}
