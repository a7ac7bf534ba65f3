// The rules about saved data. They run after every change, whichever mutation or job made it, and
// if one is broken, nothing is saved. A `keeps_rule` is also proved for every such change, and so
// is a `guard_rule` that a `proved require` names.
//
// Each table has a section, with its rules and then their helpers. `invariants` has the few rules
// that also have to hold of the rows that a release starts with.
part of state

pub State is saved_state.Stored {
  keeps_members = true
  keeps_jobs = true
  staff_role = Role.owner.rank()  // The lowest rank for an export that takes `Staff`.

  fn rules(before: State, after: State, edit tx: Tx) {
    // A new table won't compile until it's listed here.
    State {
      names: _,
      invitations: _,
      terms: _,
      gifts: _,
      balance: _,
      entries: _,
      requests: _,
      strikes: _,
      payouts: _,
      shares: _,
      handovers: _,
    } = after

    today = before.today(tx.now)
    name_rules(before, after, edit tx)
    invitation_rules(before, after, edit tx)
    terms_rules(before, after, edit tx, today)
    gift_rules(before, after, edit tx)
    entry_rules(before, after, edit tx, today)
    request_rules(before, after, edit tx)
    strike_rules(before, after, edit tx)
    payout_rules(before, after, edit tx)
    handover_rules(before, after, edit tx)

    // This shows that the guard on the fund, below, never refuses a change. Keep it here, since the
    // prover only passes those functions' `proved require` lines on to each mutation and job if
    // this one has such a line too.
    if not tx.skips_proof {
      proved require if before.is_valid() { after.balance >= 0 }
    }
  }

  // A release also tests these on the rows that it starts with.
  fn invariants(before: State, after: State, edit checks: saved_state.Checks) {
    is_solvent = after.balance >= 0
    checks.guard_rule("the fund is never below zero", is_solvent)

    // `rules` tests each new payout. These test them all at a start, when `before` is empty.
    were_tested = before.payouts.size() > 0
    all_filed = were_tested or are_all_filed(after)
    checks.guard_rule("every share is filed under its stylist and month", all_filed)
    all_agree = were_tested or after.payouts.all().keys().all(it => has_true_totals(after, it))
    checks.guard_rule("every payout's totals are those of its shares", all_agree)
    one_rate = were_tested or have_one_rate(after)
    checks.guard_rule("a month's minutes all have one rate", one_rate)

    same_strikes = after.strikes.all_changes(before.strikes, (_, _, _) => false)
    strikes_fit = same_strikes or are_strikes_carried(after)
    checks.guard_rule("no more is struck than the last payout carried", strikes_fit)

    // Rows that pass those guards are valid.
    have_passed = is_solvent and all_filed and one_rate and strikes_fit
    proved require if before.is_valid() and have_passed and checks.have_passed() {
      after.is_valid()
    }

    given = after.gifts.total_change(before.gifts, cents_given)
    paid = after.shares.total_change(before.shares, cents_paid)
    growth = i128(after.balance.units) - i128(before.balance.units)
    kept_books =
      checks.keeps_rule("the fund is every gift less every payout", growth == given - paid)
    proved require kept_books
  }
}

// A proof can't follow a total through a function that might panic, so these two give 0 where they
// would. No saved row gets there.
fn cents_given(gift: Private<Gift>) -> Int { inside(gift)?.amount.units else 0 }

fn cents_paid(stored: Private<Share>) -> Int {
  share = inside(stored) else return 0
  share.due.rate.units.checked_mul(share.paid) else 0
}

fn is_owner(tx: Tx) -> Bool { tx.role >= Role.owner.rank() }

// Whether it's the payout after the last one, since no month is skipped.
fn is_coming(db: State, payout: YearMonth) -> Bool {
  payout.plus_months(-1) is some(last) and db.payouts.has(last) and not db.payouts.has(payout)
}

// The rules read everyone's rows, and show them to nobody. This is never none.
fn inside<T>(stored: Private<T>) -> read T? {
  from stored

  stored.read(private_rows.read_as(stored.owner))
}

// The same, for the functions that the rules share with payday.stet.
fn any_reader(owner: Str) -> Reader { private_rows.read_as(owner) }

// ## Names

fn name_rules(before: State, after: State, edit tx: Tx) {
  State { names, .. } = after

  only_own_name = names.all_changes(before.names, (member_id, _, _) => member_id == tx.user_id)
  tx.guard_rule("only the owner sets someone else's name", only_own_name or is_owner(tx))
}

// ## Invitations

fn invitation_rules(before: State, after: State, edit tx: Tx) {
  State { invitations, .. } = after

  own_invitations = invitations.all_changes(before.invitations, (_, was, now) => match now {
    some(:sent_by(sender_id)) => is_owner(tx) and sender_id == tx.user_id
    some(:ended) => true
    none => is_owner(tx) or was is not some(:ended)
  })

  kept_invitations = tx.keeps_rule(
    "only an owner sends an invitation, in their own name, or clears one that has ended",
    own_invitations,
  )
  proved require kept_invitations

  // This tests them all, since a change to a sender's account leaves no mark on the State.
  are_backed = invitations.all().values().all(it => is_backed(it, tx.members))
  tx.guard_rule("an invitation ends once its sender is disabled or isn't an owner", are_backed)
}

fn is_backed(invitation: Invitation, everyone: members.Members) -> Bool {
  :sent_by(sender_id) = invitation else return true
  everyone.get(sender_id) is some(sender)
    and sender.role == Role.owner.rank()
    and not sender.disabled
}

// ## Terms

fn terms_rules(before: State, after: State, edit tx: Tx, today: Date) {
  State { terms, .. } = after

  kept_terms = tx.keeps_rule("only the owner sets the terms", is_owner(tx) or terms == before.terms)
  proved require kept_terms

  // A change of time zone can turn the date back, though not far enough to reach an older month.
  last_month = calendar.previous(today.year_month())
  stays_closed =
    not before.has_closed(last_month, today) or after.has_closed(last_month, after.today(tx.now))
  kept_closed = tx.keeps_rule("last month stays closed once it has closed", stays_closed)
  proved require kept_closed
}

// ## Gifts
// `invariants` also keeps the fund equal to the gifts less the pay, and never below zero.

fn gift_rules(before: State, after: State, edit tx: Tx) {
  State { gifts, .. } = after

  same_gifts = gifts.all_changes(before.gifts, (_, _, _) => false)
  kept_gifts = tx.keeps_rule("only the owner records gifts", is_owner(tx) or same_gifts)
  proved require kept_gifts
}

// ## Entries

fn entry_rules(before: State, after: State, edit tx: Tx, today: Date) {
  State { entries, terms, .. } = after

  only_own = entries.all_changes(before.entries, (_, old_entry, new_entry) => {
    is_own_change(tx, old_entry, new_entry) or (is_owner(tx) and is_same_work(old_entry, new_entry))
  })

  kept_own = tx.keeps_rule("only its stylist logs, corrects or deletes an entry", only_own)
  proved require kept_own

  // An owner who cuts hair corrects their own entries as any stylist does.
  stays_aside = entries.all_changes(before.entries, (_, old_entry, new_entry) => {
    not (is_set_aside(old_entry) and is_counted(new_entry))
      or (is_owner(tx) and is_same_work(old_entry, new_entry))
  })

  kept_aside = tx.keeps_rule("only the owner makes a set-aside entry count again", stays_aside)
  proved require kept_aside

  in_time = entries.all_new_values(
    before.entries,
    entry => inside(entry)?.day,
    given => given is some(day) and is_in_time(day, local_date(terms, tx.now)),
  )
  kept_in_time = tx.keeps_rule("no entry is dated ahead, or back past a payday", in_time)
  proved require kept_in_time

  // A day that an earlier release saved with more can stay as it is.
  days_fit = entries.all_changes(before.entries, (_, _, new_entry) => {
    stored = new_entry else return true
    day = inside(stored)?.day else return false
    total_on(after, stored.owner, day) <= max(480, total_on(before, stored.owner, day))
  })

  kept_days = tx.keeps_rule("no change raises a stylist's day above 480 minutes", days_fit)
  proved require kept_days

  only_unpaid = entries.all_changes(before.entries, (_, old_entry, new_entry) => {
    not is_paid_out(after, old_entry) and not is_paid_out(after, new_entry)
  })

  kept_entries = tx.keeps_rule("a month's entries never change once it's paid out", only_unpaid)
  proved require kept_entries

  // Unless it's paid out sooner, a month closes on the 3rd of the next.
  latest = max(today, before.terms?.date_reached else today)
  counts_the_same = entries.all_changes(before.entries, (_, old_entry, new_entry) => {
    (is_owner(tx) and is_same_work(old_entry, new_entry))
      or not (counts_when_closed(old_entry, latest) or counts_when_closed(new_entry, latest))
  })

  kept_count = tx.keeps_rule("only the owner changes what a closed month counts", counts_the_same)
  proved require kept_count

  is_frozen = entries.all_changes(before.entries, (_, old_entry, new_entry) => {
    (is_owner(tx) and is_same_work(old_entry, new_entry))
      or not (is_closed(old_entry, latest) or is_closed(new_entry, latest))
      or (stays_in_its_month(old_entry, new_entry) and not has_come(5, old_entry, today))
  })

  kept_frozen = tx.keeps_rule("a closed month keeps its entries, which freeze at payday", is_frozen)
  proved require kept_frozen
}

// An entry is none before it's added, and after it's deleted.
fn is_own_change(tx: Tx, old_entry: Private<Entry>?, new_entry: Private<Entry>?) -> Bool {
  tx.role >= Role.stylist.rank()
    and (old_entry is none or old_entry?.owner == tx.user_id)
    and (new_entry is none or new_entry?.owner == tx.user_id)
}

// Whether the two differ at most in being set aside, or marked as corrected.
fn is_same_work(old_entry: Private<Entry>?, new_entry: Private<Entry>?) -> Bool {
  (some(first), some(second)) = (old_entry, new_entry) else return false
  (some(was), some(now)) = (inside(first), inside(second)) else return false
  first.owner == second.owner
    and now == Entry { ..was, is_set_aside: now.is_set_aside, is_corrected: now.is_corrected }
}

fn is_set_aside(row: Private<Entry>?) -> Bool {
  row is some(stored) and inside(stored) is some(entry) and entry.is_set_aside
}

fn is_counted(row: Private<Entry>?) -> Bool { row is not none and not is_set_aside(row) }

fn total_on(db: State, stylist_id: Text, day: Date) -> Int {
  claim result == db.minutes_on(stylist_id, day)

  db.entries_on(stylist_id, day).sum(minutes_in)
}

fn minutes_in(entry: Private<Entry>) -> Int { inside(entry)?.minutes else 0 }

fn is_paid_out(db: State, row: Private<Entry>?) -> Bool {
  row is some(stored) and inside(stored) is some(entry) and db.payouts.has(entry.day.year_month())
}

fn counts_when_closed(row: Private<Entry>?, today: Date) -> Bool {
  is_counted(row) and is_closed(row, today)
}

fn is_closed(row: Private<Entry>?, today: Date) -> Bool { has_come(3, row, today) }

// Whether that day of the month after the entry's has begun. This audits the mutations, so it
// doesn't use calendar.stet.
fn has_come(day_of_month: Int, row: Private<Entry>?, today: Date) -> Bool {
  row is some(stored)
    and month_worked(stored) is some(month)
    and (month.months_until(today.year_month()), Int(today.day)) >= (1, day_of_month)
}

fn stays_in_its_month(old_entry: Private<Entry>?, new_entry: Private<Entry>?) -> Bool {
  (some(was), some(now)) = (old_entry, new_entry) else return false
  month_worked(was) == month_worked(now)
}

// ## Requests for late minutes

fn request_rules(before: State, after: State, edit tx: Tx) {
  State { requests, payouts, .. } = after

  own_requests = requests.all_changes(before.requests, (_, old_request, new_request) => {
    is_own_request(tx, old_request, new_request)
  })

  kept_requests = tx.keeps_rule(
    "only its stylist makes or withdraws a request, and nobody rewrites it",
    own_requests,
  )
  proved require kept_requests

  only_withdrawals = requests.all_changes(before.requests, (_, old_request, new_request) => {
    standing_of(old_request) is none | some(:waiting)
      and standing_of(new_request) is some(:waiting | :withdrawn)
  })

  kept_decisions =
    tx.keeps_rule("only the owner decides a request", is_owner(tx) or only_withdrawals)
  proved require kept_decisions

  for_next_payout = requests.all_changes(before.requests, (_, old_request, new_request) => {
    not (standing_of(old_request) is some(:approved(was)) and payouts.has(was))
      and not (standing_of(new_request) is some(:approved(now)) and not is_coming(after, now))
  })

  kept_approvals =
    tx.keeps_rule("an approval is for the next payout, which makes it final", for_next_payout)
  proved require kept_approvals

  stays_ended = requests.all_old_rows(before.requests, request => takes_room(request))
  kept_ended = tx.keeps_rule("a request that's declined or withdrawn never changes", stays_ended)
  proved require kept_ended

  is_recent = requests.all_new_values(
    before.requests,
    request => inside(request)?.day,
    given => given is some(day) and is_lately_paid(before, day.year_month()),
  )
  kept_recent = tx.keeps_rule("a request is for one of the last three months paid", is_recent)
  proved require kept_recent

  // Only a new request can raise such a day, since its entries are final.
  requests_fit = requests.all_changes(before.requests, (_, old_request, new_request) => {
    (none, some(stored)) = (old_request, new_request) else return true
    day = inside(stored)?.day else return false
    total_on(after, stored.owner, day) + asked_on(after, stored.owner, day) <= 480
  })

  kept_room = tx.keeps_rule("no request raises a stylist's day above 480 minutes", requests_fit)
  proved require kept_room
}

// A request is none before it's made. It's never removed, and only where it stands can change.
fn is_own_request(tx: Tx, old_row: Private<Request>?, new_row: Private<Request>?) -> Bool {
  stored = new_row else return false
  now = inside(stored) else return false
  is_own = tx.role >= Role.stylist.rank() and stored.owner == tx.user_id
  first = old_row else return is_own and now.standing is :waiting
  was = inside(first) else return false
  first.owner == stored.owner
    and now == Request { ..was, standing: now.standing, revision: now.revision }
    and (now.standing is not :withdrawn or (is_own and was.standing is :waiting))
}

fn standing_of(row: Private<Request>?) -> Standing? { inside(try row)?.standing }

fn takes_room(stored: Private<Request>) -> Bool {
  inside(stored) is some(request) and request.standing is not :withdrawn | :declined
}

fn room_taken(stored: Private<Request>) -> Int {
  if takes_room(stored) { inside(stored)?.minutes else 0 } else { 0 }
}

fn asked_on(db: State, stylist_id: Text, day: Date) -> Int {
  claim result == db.minutes_asked(stylist_id, day)

  db.requests_on(stylist_id, day).sum(room_taken)
}

fn is_lately_paid(db: State, month: YearMonth) -> Bool {
  db.payouts.has(month) and db.last_paid() is some(latest) and month.months_until(latest) < 3
}

// ## Strikes
// `invariants` also keeps what's struck within what the last payout carried.

fn strike_rules(before: State, after: State, edit tx: Tx) {
  State { strikes, payouts, .. } = after

  same_strikes = strikes.all_changes(before.strikes, (_, _, _) => false)
  kept_strikes = tx.keeps_rule("only the owner strikes minutes", is_owner(tx) or same_strikes)
  proved require kept_strikes

  struck_in_time = strikes.all_changes(before.strikes, (_, old_strike, new_strike) => {
    not (payout_of_strike(old_strike) is some(was) and payouts.has(was))
      and not (payout_of_strike(new_strike) is some(now) and not is_coming(after, now))
  })

  kept_struck =
    tx.keeps_rule("a strike is for the next payout, which makes it final", struck_in_time)
  proved require kept_struck

  // This shows that the guard in `invariants` never refuses a change.
  if not tx.skips_proof {
    proved require if before.is_valid() { after.strikes_just_the_unpaid() }
  }
}

fn payout_of_strike(row: Private<Strike>?) -> YearMonth? { inside(try row)?.payout }

// ## Payouts, and their shares
// audit.stet has the longer helpers. `invariants` also tests the payouts that are already saved.

fn payout_rules(before: State, after: State, edit tx: Tx) {
  State { payouts, shares, .. } = after

  in_turn = payouts.all_changes(before.payouts, (month, _, _) => may_pay(before, tx, month))
  kept_in_turn = tx.keeps_rule("months are paid out in order, once they've ended", in_turn)
  proved require kept_in_turn

  is_final = payouts.all_old_rows(before.payouts, _ => false)
    and shares.all_changes(
      before.shares,
      ((payout, _, _), _, _) => payouts.has(payout) and not before.payouts.has(payout),
    )
  kept_final = tx.keeps_rule("a payout never changes", is_final)
  proved require kept_final

  adds_up = payouts.all_changes(before.payouts, (month, _, _) => minutes_add_up(after, month))
  tx.guard_rule("no minute is lost or paid twice", adds_up)

  right_rates = shares.all_changes(before.shares, (key, _, new_share) => {
    new_share is some(stored) and inside(stored)?.due.rate == rate_for(before, key)
  })

  tx.guard_rule("new minutes get the owner's rate, and earlier ones get their month's", right_rates)

  is_fair = payouts.all_changes(
    before.payouts,
    (month, _, _) => is_shared_out(after, month, before.balance),
  )
  tx.guard_rule("the oldest minutes are paid first, and a short month is scaled equally", is_fair)

  true_fund =
    payouts.all_new_values(before.payouts, payout => payout.fund, fund => fund == before.balance)
  kept_fund = tx.keeps_rule("a payout records the fund that it was paid from", true_fund)
  proved require kept_fund

  totals_agree = payouts.all_changes(before.payouts, (month, _, _) => has_true_totals(after, month))
  tx.guard_rule("a payout's totals are those of its shares", totals_agree)

  filed_right = shares.all_changes(before.shares, (key, _, new_share) => {
    new_share is some(stored) and is_filed_under(key, stored)
  })

  tx.guard_rule("a share is filed under its stylist and month", filed_right)

  // These show that the guards above never refuse a payout. They rest on the rows' being valid
  // before the change, which `invariants` proves.
  if not tx.skips_proof {
    proved require if before.is_valid() { filed_right }
    proved require if before.is_valid() { adds_up }
    proved require if before.is_valid() { right_rates }
    proved require if before.is_valid() { is_fair }
    proved require if before.is_valid() { totals_agree }
  }
}

// Only the owner can pay before payday.
fn may_pay(db: State, tx: Tx, month: YearMonth) -> Bool {
  today = db.today(tx.now)
  db.is_next(month)
    and month < today.year_month()
    and (is_owner(tx) or calendar.payday(month) <= today)
}

// ## Handovers

fn handover_rules(before: State, after: State, edit tx: Tx) {
  State { handovers, .. } = after

  same_handovers = handovers.all_changes(before.handovers, (_, _, _) => false)
  kept_handovers = tx.keeps_rule("only the owner hands over pay", is_owner(tx) or same_handovers)
  proved require kept_handovers
}
