// Who may see and do what. An export that takes `Staff` is for the owner alone, and any other asks
// these functions, and doesn't test the user itself.
import calls
import time { Date, YearMonth }
import server/backend { Staff, User }
import server/private_rows { Private, Reader }
import ../share/money { Rate }
import ./index_proofs { are_the_rows }
import ./roles { Role }
import ./sharing { Share }
import ./state { Entry, Gift, Payout, Request, ShareKey, State, Strike }

pub fn role_of(user: User) -> Role { roles.with_rank(user.role) }

// Whoever may log minutes may also ask for late ones, and see their own rows and pay.
pub type Action = log_minutes | see_totals

table refusal(role: Role, action: Action) -> Str? {
  :owner or :stylist   | :log_minutes => none
  :supporter           | :log_minutes => "That's for the salon's stylists. If you're one, ask the owner to add you."
  :owner or :supporter | :see_totals  => none
  :stylist             | :see_totals  => "The totals include other stylists' pay, so stylists don't see them."
}

pub fn permit(user: User, action: Action) {
  if refusal(role_of(user), action) is some(reason) { fail calls.forbidden(reason) }
}

// Returns none if the row is someone else's.
pub fn own<T>(user: User, stored: Private<T>) -> read T? {
  from stored

  claim (result is not none) == (stored.owner == user.id)

  stored.read(private_rows.read_as(user.id))
}

// The owner may read any row. Only the server can make a `Staff`, from an owner's session.
pub fn owners_reader(_staff: Staff, whose: Str) -> Reader { private_rows.read_as(whose) }

pub fn as_owner<T>(staff: Staff, stored: Private<T>) -> read T {
  from stored

  stored.read(owners_reader(staff, stored.owner)) else never
}

// Someone else's entry gets the same answer as one that's gone.
pub fn own_entry(db: State, user: User, id: Str) -> Entry {
  permit(user, :log_minutes)
  if db.entries.get(id) is some(stored) and own(user, stored) is some(entry) { return entry }
  fail calls.not_found("That entry has been deleted.")
}

// Each comes with its id.
pub fn own_entries(db: State, user: User) -> List<(Text, Entry)> {
  claim if succeeds { identical(result, opened_by(user, db.entries.entries())) }

  permit(user, :log_minutes)
  rows = entry_rows(db, user)
  rows.filter_map(((id, stored)) => some((id, copy try own(user, stored))))
}

pub fn own_minutes_on(db: State, user: User, day: Date) -> Int {
  claim result == db.minutes_on(user.id, day)

  db.own_entries_on(user, day).sum(stored => own(user, stored)?.minutes else 0)
}

// Someone else's request gets the same answer as one that was never made.
pub fn own_request(db: State, user: User, id: Str) -> Request {
  permit(user, :log_minutes)
  if db.requests.get(id) is some(stored) and own(user, stored) is some(request) { return request }
  fail calls.not_found("There's no such request.")
}

// Each comes with its id.
pub fn own_requests(db: State, user: User) -> List<(Text, Request)> {
  claim if succeeds { identical(result, opened_by(user, db.requests.entries())) }

  permit(user, :log_minutes)
  request_rows(db, user).filter_map(((id, stored)) => some((id, copy try own(user, stored))))
}

pub fn own_minutes_asked(db: State, user: User, day: Date) -> Int {
  claim result == db.minutes_asked(user.id, day)

  db.own_requests_on(user, day).sum(stored => {
    if own(user, stored) is some(request) and request.takes_room() { request.minutes } else { 0 }
  })
}

// Each comes with its id, oldest first.
pub fn own_strikes(db: State, user: User) -> List<(Text, Strike)> {
  claim if succeeds { identical(result, opened_by(user, db.strikes.entries())) }

  permit(user, :log_minutes)
  strike_rows(db, user).filter_map(((id, stored)) => some((id, copy try own(user, stored))))
}

// These are by the month that was paid out, oldest first.
pub fn own_shares(db: State, user: User) -> Map<YearMonth, List<Share>> {
  permit(user, :log_minutes)
  by_payout(user, share_rows(db, user))
}

fn by_payout(user: User, rows: [(ShareKey, Private<Share>)]) -> Map<YearMonth, List<Share>> {
  var by_month = Map<YearMonth, List<Share>>()
  for ((payout, _, _), stored) in rows {
    if own(user, stored) is some(share) { by_month.get_or_insert(payout, []).push(share) }
  }

  by_month
}

pub fn own_shares_in(db: State, user: User, payout: YearMonth) -> List<Share> {
  permit(user, :log_minutes)
  rows = share_rows(db, user).filter(((key, _)) => {
    (month, _, _) = key
    month == payout
  })

  rows.filter_map(((_, stored)) => some(copy try own(user, stored)))
}

// A month has one rate for everyone, but it may be saved only in a colleague's share. This gives
// nothing else from that share, and none if no payout has had minutes from the month.
pub fn rate_of(db: State, worked: YearMonth) -> Rate? {
  claim every key: ShareKey {
    (payout, _, month) = key
    if db.is_valid() and month == worked and worked < payout and result is some(rate) {
      db.owes_rate(key, rate)
    }
  }

  db.rate_of(worked, owner => private_rows.read_as(owner))
}

pub fn own_gifts(db: State, user: User) -> List<Gift> {
  gift_rows(db, user).filter_map(((_, stored)) => some(copy try own(user, stored)))
}

// Each comes with its month, oldest first.
pub fn payouts(db: State, user: User) -> List<(YearMonth, Payout)> {
  claim fails == (user.role == Role.stylist.rank())

  permit(user, :see_totals)
  db.payouts.all().to_list()
}

// ## Finding someone's rows
// privacy.stet relies on each of these giving all of the user's rows, and no others.

pub spec fn rows_of<K, T>(user: User, rows: [(K, Private<T>)]) -> [(K, Private<T>)] {
  rows.filter(row => row.1.owner == user.id)
}

spec fn opened_by<T: Copy>(user: User, rows: [(Text, Private<T>)]) -> [(Text, T)] {
  rows_of(user, rows).filter_map(((id, stored)) => some((id, copy try own(user, stored))))
}

// A sum over the rows that the user has opened is one over all the rows, skipping other people's.
pub proof fn own_rows_add_up<T: Copy>(
  user: User,
  rows: [(Text, Private<T>)],
  amount: fn(T) -> Int,
) {
  claim opened_by(user, rows).map(row => row.1).sum(amount)
    == rows.sum(row => if own(user, row.1) is some(it) { amount(it) } else { 0 })

  if rows.size > 0 { own_rows_add_up(user, rows[..rows.size - 1], amount) }
}

fn entry_rows(db: State, user: User) -> List<(Text, Private<Entry>)> {
  claim identical(result, rows_of(user, db.entries.entries()))

  rows = db.entries.all_with_key(it => it.stylist, user.id).to_list()
  proof are_the_rows(db.entries.entries(), rows, it => it.owner == user.id)
  rows
}

fn share_rows(db: State, user: User) -> List<(ShareKey, Private<Share>)> {
  claim identical(result, rows_of(user, db.shares.entries()))

  rows = db.shares.all_with_key(it => it.stylist, user.id).to_list()
  proof are_the_rows(db.shares.entries(), rows, it => it.owner == user.id)
  rows
}

fn gift_rows(db: State, user: User) -> List<(Text, Private<Gift>)> {
  claim identical(result, rows_of(user, db.gifts.entries()))

  rows = db.gifts.all_with_key(it => it.giver, user.id).to_list()
  proof are_the_rows(db.gifts.entries(), rows, it => it.owner == user.id)
  rows
}

fn request_rows(db: State, user: User) -> List<(Text, Private<Request>)> {
  claim identical(result, rows_of(user, db.requests.entries()))

  rows = db.requests.all_with_key(it => it.stylist, user.id).to_list()
  proof are_the_rows(db.requests.entries(), rows, it => it.owner == user.id)
  rows
}

fn strike_rows(db: State, user: User) -> List<(Text, Private<Strike>)> {
  claim identical(result, rows_of(user, db.strikes.entries()))

  db.strikes.all().to_list().filter(row => row.1.owner == user.id)
}
