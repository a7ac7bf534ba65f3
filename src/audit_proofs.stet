// What the tests in audit.stet mean, said of the rows themselves and not of a walk through them.
// The claims on the code that pays use these. None of this is in the built program.
part of state

// ## What every change starts from, and keeps true

pub spec fn State.is_valid(self) -> Bool {
  @balance >= 0 and @has_filed_shares() and @has_one_rate_a_month() and @strikes_just_the_unpaid()
}

spec fn State.has_filed_shares(self) -> Bool {
  every key: ShareKey {
    (payout, _, _) = key
    if @shares.row(key) is some(stored) { @is_paid(payout) and is_filed_under(key, stored) }
  }
}

spec fn State.has_one_rate_a_month(self) -> Bool {
  every a: ShareKey, b: ShareKey {
    ((_, _, worked_in_a), (_, _, worked_in_b)) = (a, b)
    if worked_in_a == worked_in_b
        and share_at(@shares, a) is some(first)
        and share_at(@shares, b) is some(second) {
      first.due.rate == second.due.rate
    }
  }
}

spec fn State.strikes_just_the_unpaid(self) -> Bool {
  every key: ShareKey { @minutes_struck(key) <= minutes_carried(@shares, key) }
}

// So undoing an approval can't leave anyone owing minutes.
pub proof fn never_below_zero(db: State, key: ShareKey) {
  require db.is_valid()
  claim db.minutes_owed(key) >= 0
}

pub proof fn new_state_is_valid() { claim State {}.is_valid() }

// ## Which month is next

// Whether it follows the latest payout, or if there's been none, has the earliest entry.
pub spec fn State.comes_next(self, month: YearMonth) -> Bool {
  if every other: YearMonth { not @is_paid(other) } {
    return @has_entry_in(month) and @has_no_entry_before(month)
  }

  is_after_all = every other: YearMonth {
    if @is_paid(other) { other < month }
  }

  is_after_all and any other: YearMonth { @is_paid(other) and other.months_until(month) == 1 }
}

pub spec fn State.is_paid(self, month: YearMonth) -> Bool { @payouts.row(month) is not none }

spec fn State.has_entry_in(self, month: YearMonth) -> Bool {
  any id: Text {
    @entries.row(id) is some(entry) and month_worked(entry) == month
  }
}

spec fn State.has_no_entry_before(self, month: YearMonth) -> Bool {
  every id: Text {
    if @entries.row(id) is some(entry) { month_worked(entry) is some(worked) and worked >= month }
  }
}

// ## What a day holds

pub spec fn State.minutes_on(self, stylist_id: Text, day: Date) -> Int {
  @entries.entries().sum(row => adds_to(stylist_id, day, row.1))
}

spec fn adds_to(stylist_id: Text, day: Date, entry: Private<Entry>) -> Int {
  if is_on(stylist_id, day, entry) { minutes_in(entry) } else { 0 }
}

spec fn is_on(stylist_id: Text, day: Date, entry: Private<Entry>) -> Bool {
  entry.owner == stylist_id and inside(entry)?.day == day
}

// Saving an entry takes the old row's minutes from its day, and adds the new row's to its own.
pub proof fn days_follow(was: State, db: State, id: Text, owner: Text, entry: Entry) {
  require db.entries.differs_only_at(was.entries, id)
  require db.entries.row(id) is some(row)
    and row.owner == owner
    and inside(row) is some(saved)
    and identical(saved, entry)
  claim every stylist_id: Text, day: Date {
    taken = if was.entries.row(id) is some(row) { adds_to(stylist_id, day, row) } else { 0 }
    added: Int = if stylist_id == owner and day == entry.day { entry.minutes } else { 0 }
    db.minutes_on(stylist_id, day) == was.minutes_on(stylist_id, day) - taken + added
  }
}

// The minutes of that day's requests that are waiting or approved.
pub spec fn State.minutes_asked(self, stylist_id: Text, day: Date) -> Int {
  @requests.entries().sum(row => asks_for(stylist_id, day, row.1))
}

spec fn asks_for(stylist_id: Text, day: Date, request: Private<Request>) -> Int {
  if is_asked_on(stylist_id, day, request) { room_taken(request) } else { 0 }
}

spec fn is_asked_on(stylist_id: Text, day: Date, request: Private<Request>) -> Bool {
  request.owner == stylist_id and inside(request)?.day == day
}

// A new request adds its minutes to its day.
pub proof fn asking_follows(was: State, db: State, id: Text, owner: Text, request: Request) {
  require db.requests.differs_only_at(was.requests, id), was.requests.row(id) is none
  require db.requests.row(id) is some(row)
    and row.owner == owner
    and inside(row) is some(saved)
    and identical(saved, request)
  claim db.minutes_asked(owner, request.day)
    <= was.minutes_asked(owner, request.day) + request.minutes
}

// ## What a payout owes

pub spec fn key_for(month: YearMonth, due: Due) -> ShareKey { (month, due.stylist_id, due.month) }

pub spec fn State.minutes_logged(self, stylist_id: Str, month: YearMonth) -> Int {
  @entries.entries()
    .filter(row => month_worked(row.1) == month)
    .sum(row => minutes_for(stylist_id, row.1))
}

// The share for the same stylist and the same month's work, in the payout before.
pub spec fn share_before(shares: Shares, key: ShareKey) -> Share? {
  (payout, stylist_id, worked) = key
  share_at(shares, (try payout.plus_months(-1), stylist_id, worked))
}

pub spec fn minutes_carried(shares: Shares, key: ShareKey) -> Int {
  share = share_before(shares, key) else return 0
  share.due.minutes - share.paid
}

spec fn is_for_earlier_month(key: ShareKey) -> Bool {
  (payout, _, worked) = key
  worked < payout
}

pub spec fn State.minutes_late(self, key: ShareKey) -> Int {
  claim result >= 0 and (is_for_earlier_month(key) or result == 0)

  @requests.entries().sum(row => late_for(key, row.1))
}

// The payout that takes it in, if it's approved.
spec fn payout_of_request(stored: Private<Request>) -> YearMonth? {
  if inside(stored)?.standing is some(:approved(payout)) { payout } else { none }
}

// What a request adds to that share.
spec fn late_for(key: ShareKey, stored: Private<Request>) -> Int {
  request = inside(stored) else return 0
  (payout, stylist_id, worked) = key
  is_for_it = payout_of_request(stored) == payout
    and stored.owner == stylist_id
    and request.day.year_month() == worked
  if is_for_it { request.minutes } else { 0 }
}

pub spec fn State.minutes_struck(self, key: ShareKey) -> Int {
  claim result >= 0 and (is_for_earlier_month(key) or result == 0)

  @strikes.entries().sum(row => struck_for(key, row.1))
}

// What a strike takes from that share.
spec fn struck_for(key: ShareKey, stored: Private<Strike>) -> Int {
  strike = inside(stored) else return 0
  if (strike.payout, stored.owner, strike.worked) == key { strike.minutes } else { 0 }
}

// Making or undoing a strike changes what's struck by just that much.
pub proof fn strikes_follow(was: State, db: State, id: Text) {
  require db.strikes.differs_only_at(was.strikes, id)
  claim every key: ShareKey {
    undone = if was.strikes.row(id) is some(row) { struck_for(key, row) } else { 0 }
    made = if db.strikes.row(id) is some(row) { struck_for(key, row) } else { 0 }
    db.minutes_struck(key) == was.minutes_struck(key) - undone + made
  }
}

pub proof fn strike_fits(was: State, db: State, id: Text, owner: Text, strike: Strike) {
  spec key = (strike.payout, owner, strike.worked)

  require db.strikes.differs_only_at(was.strikes, id), identical(db.shares, was.shares)
  require db.strikes.row(id) is some(row)
    and row.owner == owner
    and inside(row) is some(saved)
    and identical(saved, strike)
  require was.minutes_struck(key) + strike.minutes <= minutes_carried(was.shares, key)

  claim if was.strikes_just_the_unpaid() { db.strikes_just_the_unpaid() }

  strikes_follow(was, db, id)
}

pub spec fn State.minutes_owed(self, key: ShareKey) -> Int {
  (payout, stylist_id, worked) = key
  added = if worked == payout { @minutes_logged(stylist_id, worked) } else { 0 }
  minutes_carried(@shares, key) + added + @minutes_late(key) - @minutes_struck(key)
}

spec fn State.has_shares_for(self, worked: YearMonth) -> Bool {
  any key: ShareKey {
    (_, _, month) = key
    month == worked and @shares.row(key) is not none
  }
}

// Whether a share that's about to be saved under this key should have this rate.
pub spec fn State.owes_rate(self, key: ShareKey, rate: Rate) -> Bool {
  (payout, _, worked) = key
  if worked >= payout or not @has_shares_for(worked) { return @terms?.rate == rate }
  every other: ShareKey {
    (_, _, month) = other
    if month == worked and share_at(@shares, other) is some(share) { share.due.rate == rate }
  }
}

spec fn State.has_what_was_owed(self, key: ShareKey) -> Bool {
  minutes_at(@shares, key) == @minutes_owed(key)
    and late_at(@shares, key) == @minutes_late(key)
    and struck_at(@shares, key) == @minutes_struck(key)
}

pub spec fn State.has_every_minute(self, month: YearMonth) -> Bool {
  every key: ShareKey {
    (payout, _, _) = key
    if payout == month { @has_what_was_owed(key) }
  }
}

pub spec fn State.has_right_rates(self, was: State, month: YearMonth) -> Bool {
  every key: ShareKey {
    (payout, _, _) = key
    if payout == month and share_at(@shares, key) is some(share) {
      was.owes_rate(key, share.due.rate)
    }
  }
}

// The new shares for a month all get its old rate, or else all get the owner's.
pub proof fn rates_stay_one(was: State, db: State, month: YearMonth) {
  require was.is_valid(), was.comes_next(month), db.has_right_rates(was, month)
  require differ_only_in(month, db.shares, was.shares)
  claim db.has_one_rate_a_month()

  prove every key: ShareKey {
    (payout, _, worked) = key
    if was.shares.row(key) is not none { worked <= payout < month }
  }
}

pub spec fn State.owes(self, month: YearMonth, due: Due) -> Bool {
  key = key_for(month, due)
  due.minutes == @minutes_owed(key)
    and due.late == @minutes_late(key)
    and due.struck == @minutes_struck(key)
    and @owes_rate(key, due.rate)
}

// Whether that share would have nothing to pay or to show.
pub spec fn State.owes_nothing(self, key: ShareKey) -> Bool {
  @minutes_owed(key) == 0 and @minutes_late(key) == 0 and @minutes_struck(key) == 0
}

// Whether these are all the minutes that this month's payout has to deal with, and no others.
pub spec fn State.owes_just(self, month: YearMonth, dues: [Due]) -> Bool {
  are_right = every due in dues { @owes(month, due) and due.month <= month }
  are_right and every key: ShareKey {
    (payout, _, _) = key
    if payout == month and not @owes_nothing(key) { dues.any(due => key_for(month, due) == key) }
  }
}

// ## What a payout saves

spec fn is_saved(saved: Shares, month: YearMonth, share: Share) -> Bool {
  saved.row(key_for(month, share.due)) is some(stored)
    and stored.owner == share.due.stylist_id
    and inside(stored) == share
}

// Whether these are the shares of that month's payout, in some order.
pub spec fn holds_just(saved: Shares, month: YearMonth, shares: [Share]) -> Bool {
  are_saved = every share in shares { share_at(saved, key_for(month, share.due)) == share }
  are_all = every key: ShareKey {
    (payout, _, _) = key
    if payout == month and saved.row(key) is not none {
      shares.any(share => key_for(month, share.due) == key)
    }
  }

  are_saved and are_all and shares.all_distinct(share => key_for(month, share.due))
}

pub spec fn State.has_fair_shares(self, month: YearMonth, fund: Money) -> Bool {
  every shares: List<Share> {
    if holds_just(@shares, month, shares) { sharing.are_fair(fund, shares) }
  }
}

pub spec fn State.has_right_totals(self, month: YearMonth) -> Bool {
  payout = @payouts.row(month) else return false
  every shares: List<Share> {
    if holds_just(@shares, month, shares) { sums_up(payout, month, shares) }
  }
}

pub spec fn sums_up(payout: Payout, month: YearMonth, shares: [Share]) -> Bool {
  payout.amount.units == shares.sum(it => it.due.rate.units * it.paid)
    and payout.minutes_logged == shares.sum(it => if it.due.month == month {
      it.due.minutes
    } else {
      it.due.late - it.due.struck
    })
    and payout.minutes_covered == shares.sum(it => it.paid)
    and payout.minutes_carried == shares.sum(it => it.due.minutes - it.paid)
}

// The table has its own order, which changes neither the totals nor what's fair.
pub proof fn right_in_any_order(db: State, month: YearMonth, payout: Payout, shares: [Share]) {
  require db.payouts.row(month) == payout, holds_just(db.shares, month, shares)
  require sharing.are_fair(payout.fund, shares), sums_up(payout, month, shares)
  claim db.has_fair_shares(month, payout.fund), db.has_right_totals(month)

  prove every saved: List<Share> {
    if holds_just(db.shares, month, saved) {
      sharing.are_fair(payout.fund, saved) and sums_up(payout, month, saved)
    }
  } by {
    same_items_in_any_order(shares, saved, share => key_for(month, share.due))

    // A share depends only on each month's total cost.
    sharing.fair_in_any_order(payout.fund, shares, saved)
  }
}

// ## Lists with no repeats

proof fn same_items_in_any_order<T: Exact, K: Exact>(a: [T], b: [T], key: fn(T) -> K) {
  require a.all_distinct(key), b.all_distinct(key)
  require every x in a {
    any y in b { identical(x, y) }
  }

  require every y in b {
    any x in a { identical(x, y) }
  }

  claim is_permutation(a, b)

  prove every x in a + b { a.count_of(x) == b.count_of(x) }
}
