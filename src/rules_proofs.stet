// What the tests in rules.stet mean, said of the rows themselves and not of a walk through them.
// The claims on the code that pays use these. None of this is in the built program.
part of state

// Whether it follows the latest payout, or if there's been none, has the earliest entry.
pub spec fn State.comes_next(self, month: YearMonth) -> Bool {
  if every other: YearMonth { not @is_paid(other) } {
    return @has_entry_in(month) and @has_no_entry_before(month)
  }

  is_after_all = every other: YearMonth {
    if @is_paid(other) { other < month }
  }

  is_after_all and any other: YearMonth { @is_paid(other) and other.months_until(month) == 1 }
}

pub spec fn State.is_paid(self, month: YearMonth) -> Bool { @payouts.row(month) is not none }

spec fn State.has_entry_in(self, month: YearMonth) -> Bool {
  any id: Text { @entries.row(id) is some(entry) and month_of(entry) == month }
}

spec fn State.has_no_entry_before(self, month: YearMonth) -> Bool {
  every id: Text {
    if @entries.row(id) is some(entry) { month_of(entry) is some(worked) and worked >= month }
  }
}
