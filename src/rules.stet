// The rules about saved data. They run after every change, whichever mutation or job made it, and
// if one is broken, nothing is saved. A `keeps_rule` is also proved for every such change.
part of state

pub State is saved_state.Stored {
  keeps_members = true
  keeps_jobs = true
  staff_role = Role.owner.rank()  // The lowest rank for an export that takes `Staff`.

  fn rules(before: State, after: State, edit tx: Tx) {
    // A new table won't compile until it's listed here.
    State { names, terms, balance: _, gifts, entries, payouts, shares, handovers } = after
    is_owner = tx.role >= Role.owner.rank()

    only_own_name = names.all_changes(before.names, (member_id, _, _) => member_id == tx.user_id)
    tx.guard_rule("only the owner sets someone else's name", only_own_name or is_owner)

    kept_terms = tx.keeps_rule("only the owner sets the terms", is_owner or terms == before.terms)
    proved require kept_terms

    same_gifts = gifts.all_changes(before.gifts, (_, _, _) => false)
    kept_gifts = tx.keeps_rule("only the owner records gifts", is_owner or same_gifts)
    proved require kept_gifts

    same_handovers = handovers.all_changes(before.handovers, (_, _, _) => false)
    kept_handovers = tx.keeps_rule("only the owner hands over pay", is_owner or same_handovers)
    proved require kept_handovers

    only_own = entries.all_changes(before.entries, (_, old_entry, new_entry) => {
      is_own_change(tx, old_entry, new_entry) or (is_owner and is_same_work(old_entry, new_entry))
    })

    kept_own = tx.keeps_rule("only its stylist logs, corrects or deletes an entry", only_own)
    proved require kept_own

    in_time = entries.all_new_values(
      before.entries,
      entry => inside(entry)?.day,
      given => given is some(day) and is_in_time(day, local_date(terms, tx.now)),
    )
    kept_in_time = tx.keeps_rule("no entry is dated ahead, or back past a payday", in_time)
    proved require kept_in_time

    in_turn = payouts.all_changes(before.payouts, (month, _, _) => may_pay(before, tx, month))
    kept_in_turn = tx.keeps_rule("months are paid out in order, once they've ended", in_turn)
    proved require kept_in_turn

    is_final = payouts.all_old_rows(before.payouts, _ => false)
      and shares.all_changes(
        before.shares,
        (key, _, _) => payouts.has(key.0) and not before.payouts.has(key.0),
      )
    kept_final = tx.keeps_rule("a payout never changes", is_final)
    proved require kept_final

    only_unpaid = entries.all_changes(before.entries, (_, old_entry, new_entry) => {
      not is_paid_out(after, old_entry) and not is_paid_out(after, new_entry)
    })

    kept_entries = tx.keeps_rule("a month's entries never change once it's paid out", only_unpaid)
    proved require kept_entries

    adds_up = payouts.all_changes(before.payouts, (month, _, _) => minutes_add_up(after, month))
    tx.guard_rule("no minute is lost or paid twice", adds_up)

    right_rates = shares.all_changes(before.shares, (key, _, new_share) => {
      new_share is some(stored) and inside(stored)?.due.rate == rate_for(before, key)
    })

    tx.guard_rule("new minutes get the owner's rate, and carried ones keep theirs", right_rates)

    is_fair = payouts.all_changes(
      before.payouts,
      (month, _, _) => is_shared_out(after, month, before.balance),
    )
    tx.guard_rule("the oldest minutes are paid first, and a short month is scaled equally", is_fair)

    true_fund =
      payouts.all_new_values(before.payouts, payout => payout.fund, fund => fund == before.balance)
    kept_fund = tx.keeps_rule("a payout records the fund that it was paid from", true_fund)
    proved require kept_fund

    totals_agree =
      payouts.all_changes(before.payouts, (month, _, _) => has_true_totals(after, month))
    tx.guard_rule("a payout's totals are those of its shares", totals_agree)

    filed_right = shares.all_changes(before.shares, (key, _, new_share) => {
      new_share is some(stored) and is_filed_under(key, stored)
    })

    tx.guard_rule("a share is filed under its stylist and month", filed_right)

    // These show that the guards on a payout, here and below, never refuse one. They rest on the
    // rows' being valid before the change, which `invariants` proves.
    if not tx.skips_proof {
      proved require if before.is_valid() { after.balance >= 0 }
      proved require if before.is_valid() { filed_right }
      proved require if before.is_valid() { adds_up }
      proved require if before.is_valid() { right_rates }
      proved require if before.is_valid() { is_fair }
      proved require if before.is_valid() { totals_agree }
    }
  }

  // A release also tests these on the rows that it starts with.
  fn invariants(before: State, after: State, edit checks: saved_state.Checks) {
    is_solvent = after.balance >= 0
    checks.guard_rule("the fund is never below zero", is_solvent)

    // `rules` tests each new payout. These test them all at a start, when `before` is empty.
    were_tested = before.payouts.size() > 0
    all_filed = were_tested or are_all_filed(after)
    checks.guard_rule("every share is filed under its stylist and month", all_filed)
    all_agree = were_tested or after.payouts.all().keys().all(it => has_true_totals(after, it))
    checks.guard_rule("every payout's totals are those of its shares", all_agree)

    // Rows that pass those guards are valid.
    proved require if before.is_valid() and is_solvent and all_filed and checks.have_passed() {
      after.is_valid()
    }

    given = after.gifts.total_change(before.gifts, cents_given)
    paid = after.shares.total_change(before.shares, cents_paid)
    growth = i128(after.balance.units) - i128(before.balance.units)
    kept_books =
      checks.keeps_rule("the fund is every gift less every payout", growth == given - paid)
    proved require kept_books
  }
}

// An entry is none before it's added, and after it's deleted.
fn is_own_change(tx: Tx, old_entry: Private<Entry>?, new_entry: Private<Entry>?) -> Bool {
  tx.role >= Role.stylist.rank()
    and (old_entry is none or old_entry?.owner == tx.user_id)
    and (new_entry is none or new_entry?.owner == tx.user_id)
}

// Whether the two differ at most in being set aside.
fn is_same_work(old_entry: Private<Entry>?, new_entry: Private<Entry>?) -> Bool {
  (some(first), some(second)) = (old_entry, new_entry) else return false
  (some(was), some(now)) = (inside(first), inside(second)) else return false
  first.owner == second.owner and now == Entry { ..was, is_set_aside: now.is_set_aside }
}

// Only the owner can pay before payday.
fn may_pay(db: State, tx: Tx, month: YearMonth) -> Bool {
  today = db.today(tx.now)
  db.is_next(month)
    and month < today.year_month()
    and (tx.role >= Role.owner.rank() or calendar.payday(month) <= today)
}

// This audits `next_to_pay`, so it uses neither that, nor calendar.stet, nor the entries' index.
fn State.is_next(self, month: YearMonth) -> Bool {
  claim result == @comes_next(month)

  paid = @payouts.all().keys()
  if not paid.is_empty() {
    return paid.all(it => it < month) and paid.any(it => it.months_until(month) == 1)
  }

  logged = @entries.all().values()
  logged.all(it => month_of(it) is some(worked) and worked >= month)
    and logged.any(it => month_of(it) == month)
}

fn month_of(entry: Private<Entry>) -> YearMonth? { inside(entry)?.day.year_month() }

fn is_paid_out(db: State, row: Private<Entry>?) -> Bool {
  row is some(stored) and inside(stored) is some(entry) and db.payouts.has(entry.day.year_month())
}

fn are_all_filed(db: State) -> Bool {
  claim result == db.has_filed_shares()

  db.shares.all()
    .to_list()
    .all(((key, stored)) => db.payouts.has(key.0) and is_filed_under(key, stored))
}

// Minutes are counted by a share's key, they're paid by its `due`, and its owner gets to see it.
fn is_filed_under(key: ShareKey, stored: Private<Share>) -> Bool {
  (paid_with, stylist_id, worked) = key
  inside(stored) is some(share)
    and stored.owner == stylist_id
    and share.due.stylist_id == stylist_id
    and share.due.month == worked
    and worked <= paid_with
}

// Whether this payout dealt with exactly the month's entries and what the last one left unpaid. It
// audits payday.stet, so all that it shares with that is proved.
fn minutes_add_up(db: State, month: YearMonth) -> Bool {
  claim result == db.has_every_minute(month)

  logged = db.entries_in(month)
  are_all_there =
    logged.all(it => minutes_for(it.owner, it) == 0 or db.shares.has((month, it.owner, month)))

  prove every id: Text {
    if are_all_there and db.shares.row((month, id, month)) is none {
      db.minutes_logged(id, month) == 0
    }
  } by {
    prove every entry in logged { minutes_for(id, entry) == 0 }
    prove logged.sum(it => minutes_for(id, it)) == 0
  }

  keys = db.shares.keys_in(:under(calendar.previous(month))) + db.shares.keys_in(:under(month))
  prove every key: ShareKey {
    if key.0 == month
        and (db.shares.row(key) is not none or share_before(db.shares, key) is not none) {
      keys.any(it => (month, it.1, it.2) == key)
    }
  }

  are_all_there and keys.all(key => is_what_was_owed(db, (month, key.1, key.2)))
}

fn is_what_was_owed(db: State, key: ShareKey) -> Bool {
  claim result == (minutes_at(db.shares, key) == db.minutes_owed(key))

  (month, stylist_id, worked) = key
  carried = share_at(db.shares, (calendar.previous(month), stylist_id, worked))?.carried() else 0
  added = if worked == month {
    db.entries_in(month).sum(it => minutes_for(stylist_id, it))
  } else {
    0
  }

  minutes_at(db.shares, key) == carried + added
}

fn minutes_at(shares: Shares, key: ShareKey) -> Int { share_at(shares, key)?.due.minutes else 0 }

// What an entry adds to this stylist's minutes.
pub fn minutes_for(stylist_id: Str, stored: Private<Entry>) -> Int {
  entry = inside(stored) else return 0
  if stored.owner == stylist_id and not entry.is_set_aside { entry.minutes } else { 0 }
}

fn share_at(shares: Shares, key: ShareKey) -> Share? {
  stored = try shares.get(key)
  copy try inside(stored)
}

// This is none if no rate has been set, or if there's no share for the minutes to be carried from.
fn rate_for(db: State, key: ShareKey) -> Rate? {
  (paid_with, stylist_id, worked) = key
  if worked >= paid_with { return db.terms?.rate }
  share_at(db.shares, (calendar.previous(paid_with), stylist_id, worked))?.due.rate
}

// Whether this payout's shares are those from `share_out`, which are proved to be fair.
fn is_shared_out(db: State, month: YearMonth, fund: Money) -> Bool {
  claim if db.is_valid() and db.has_fair_shares(month, fund) { result }

  saved = shares_of(db, month)
  saved == sharing.share_out(fund, saved.map(share => share.due))
}

// Whether the figures that supporters see are those of the shares that were paid.
fn has_true_totals(db: State, month: YearMonth) -> Bool {
  claim if db.is_valid() and db.has_right_totals(month) { result }

  payout = db.payouts.get(month) else return false
  saved = shares_of(db, month)
  payout.amount.units == saved.sum(it => it.due.rate.units * it.paid)
    and payout.minutes_logged
      == saved.sum(it => if it.due.month == month { it.due.minutes } else { 0 })
    and payout.minutes_covered == saved.sum(it => it.paid)
    and payout.minutes_carried == saved.sum(it => it.due.minutes - it.paid)
}

fn shares_of(db: State, month: YearMonth) -> List<Share> {
  claim if db.is_valid() { holds_just(db.shares, month, result) }

  keys = db.shares.keys_in(:under(month))
  var shares = List<Share>()
  for at, key in keys {
    invariant shares.size == at
    invariant if db.is_valid() {
      every i, share in shares {
        key_for(month, share.due) == keys[i] and share_at(db.shares, keys[i]) == share
      }
    }

    shares.push(share_at(db.shares, key) else panic("that key has just been found"))
  }

  shares
}

// A proof can't follow a total through a function that might panic, so these two give 0 where they
// would. No saved row gets there.
fn cents_given(gift: Private<Gift>) -> Int { inside(gift)?.amount.units else 0 }

fn cents_paid(stored: Private<Share>) -> Int {
  share = inside(stored) else return 0
  share.due.rate.units.checked_mul(share.paid) else 0
}

// The rules read everyone's rows, and show them to nobody. This is never none.
fn inside<T>(stored: Private<T>) -> read T? {
  from stored

  stored.read(private_rows.read_as(stored.owner))
}
