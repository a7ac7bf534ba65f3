// What the tests in rules.stet mean, said of the rows themselves and not of a walk through them.
// The claims on the code that pays use these. None of this is in the built program.
part of state

pub spec fn State.is_valid(self) -> Bool { @balance >= 0 and @has_filed_shares() }

spec fn State.has_filed_shares(self) -> Bool {
  every key: ShareKey {
    if @shares.row(key) is some(stored) { @is_paid(key.0) and is_filed_under(key, stored) }
  }
}

pub proof fn new_state_is_valid() { claim State {}.is_valid() }

// Whether it follows the latest payout, or if there's been none, has the earliest entry.
pub spec fn State.comes_next(self, month: YearMonth) -> Bool {
  if every other: YearMonth { not @is_paid(other) } {
    return @has_entry_in(month) and @has_no_entry_before(month)
  }

  is_after_all = every other: YearMonth {
    if @is_paid(other) { other < month }
  }

  is_after_all and any other: YearMonth { @is_paid(other) and other.months_until(month) == 1 }
}

pub spec fn State.is_paid(self, month: YearMonth) -> Bool { @payouts.row(month) is not none }

spec fn State.has_entry_in(self, month: YearMonth) -> Bool {
  any id: Text { @entries.row(id) is some(entry) and month_of(entry) == month }
}

spec fn State.has_no_entry_before(self, month: YearMonth) -> Bool {
  every id: Text {
    if @entries.row(id) is some(entry) { month_of(entry) is some(worked) and worked >= month }
  }
}

spec fn key_for(month: YearMonth, share: Share) -> ShareKey {
  (month, share.due.stylist_id, share.due.month)
}

spec fn is_saved(saved: Shares, month: YearMonth, share: Share) -> Bool {
  saved.row(key_for(month, share)) is some(stored)
    and stored.owner == share.due.stylist_id
    and inside(stored) == share
}
