// Proves that what stylists and givers are sent depends on nobody else's rows. Each function here
// runs a query on two States that have just the user's own rows in common. Nothing calls them.
import time { YearMonth }
import server/backend { Now, User }
import ./access { rows_of }
import ./entries
import ./estimates
import ./own_dues
import ./payslips
import ./requests
import ./state { State }
import ./strikes
import ./supporters

pub fn gifts_are_private(user: User, a: State, b: State) -> ProofOnly<Bool> fails nothing {
  proved require identical(rows_of(user, a.gifts.entries()), rows_of(user, b.gifts.entries()))
  proved require a.terms == b.terms
  claim result

  first = outcome(() => supporters.my_gifts(user, a))
  second = outcome(() => supporters.my_gifts(user, b))
  proof_only(identical(first, second))
}

pub fn pay_is_private(user: User, a: State, b: State) -> ProofOnly<Bool> fails nothing {
  proved require identical(rows_of(user, a.shares.entries()), rows_of(user, b.shares.entries()))
  proved require a.names.row(user.id) == b.names.row(user.id)
  proved require every month: YearMonth {
    a.handovers.row((month, user.id)) == b.handovers.row((month, user.id))
  }

  claim result

  first = outcome(() => payslips.mine(user, a))
  second = outcome(() => payslips.mine(user, b))
  proof_only(identical(first, second))
}

pub fn entries_are_private(user: User, now: Now, a: State, b: State) -> ProofOnly<Bool>
    fails nothing {
  proved require identical(rows_of(user, a.entries.entries()), rows_of(user, b.entries.entries()))
  proved require a.terms == b.terms
  proved require every month: YearMonth { a.is_paid(month) == b.is_paid(month) }
  claim result

  found = outcome(() => access.own_entries(a, user))
  found_too = outcome(() => access.own_entries(b, user))
  prove identical(found, found_too)

  first = outcome(() => entries.mine(user, a, now))
  second = outcome(() => entries.mine(user, b, now))
  proof_only(identical(first, second))
}

pub fn requests_are_private(user: User, a: State, b: State) -> ProofOnly<Bool> fails nothing {
  proved require identical(rows_of(user, a.requests.entries()), rows_of(user, b.requests.entries()))
  proved require every month: YearMonth { a.is_paid(month) == b.is_paid(month) }
  claim result

  first = outcome(() => requests.mine(user, a))
  second = outcome(() => requests.mine(user, b))
  proof_only(identical(first, second))
}

pub fn strikes_are_private(user: User, a: State, b: State) -> ProofOnly<Bool> fails nothing {
  proved require identical(rows_of(user, a.strikes.entries()), rows_of(user, b.strikes.entries()))
  proved require every month: YearMonth { a.is_paid(month) == b.is_paid(month) }
  claim result

  first = outcome(() => strikes.mine(user, a))
  second = outcome(() => strikes.mine(user, b))
  proof_only(identical(first, second))
}

// The two States also agree on each month's rate, which is the same for everyone.
pub fn estimate_is_private(user: User, now: Now, a: State, b: State) -> ProofOnly<Bool>
    fails nothing {
  proved require identical(rows_of(user, a.entries.entries()), rows_of(user, b.entries.entries()))
  proved require identical(rows_of(user, a.shares.entries()), rows_of(user, b.shares.entries()))
  proved require identical(rows_of(user, a.requests.entries()), rows_of(user, b.requests.entries()))
  proved require identical(rows_of(user, a.strikes.entries()), rows_of(user, b.strikes.entries()))
  proved require a.terms == b.terms
  proved require every month: YearMonth { a.is_paid(month) == b.is_paid(month) }
  proved require every month: YearMonth { access.rate_of(a, month) == access.rate_of(b, month) }
  claim result

  // It finds the same rows in both, and then the same minutes and rates.
  found = outcome(() => own_dues.own_rows(a, user, a.today(now)))
  found_too = outcome(() => own_dues.own_rows(b, user, b.today(now)))
  prove identical(found, found_too)
  if found is :replied(rows) and a.terms is some(terms) {
    (dues, dues_too) = (own_dues.owed(a, rows, terms.rate), own_dues.owed(b, rows, terms.rate))
    prove identical(dues, dues_too)
  }

  first = outcome(() => estimates.mine(user, a, now))
  second = outcome(() => estimates.mine(user, b, now))
  proof_only(identical(first, second))
}

pub fn totals_show_only_payouts(user: User, a: State, b: State) -> ProofOnly<Bool> fails nothing {
  proved require identical(a.payouts.entries(), b.payouts.entries())
  claim result

  first = outcome(() => supporters.monthly_totals(user, a))
  second = outcome(() => supporters.monthly_totals(user, b))
  proof_only(identical(first, second))
}

// A refusal could give something away too.
type Outcome<T, E> = replied(T) | refused(E)

fn outcome<T, E>(query: fn() -> T fails E) -> Outcome<T, E> {
  :replied(query() catch refusal { return :refused(refusal) })
}
