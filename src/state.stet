// What the server saves. Rows are held in memory, and each change is synced to a log on disk before
// the reply is sent. rules.stet has the rules that every change has to follow.
part adjustments
part rules
part audit
part audit_proofs

import time { Date, YearMonth }
import tzdata
import server/backend { Staff, User }
import server/members
import server/private_rows { Private, Reader }
import server/saved_state { Tx }
import server/store
import ../share/calendar
import ../share/extra_time { Minutes, Reason, StrikeReason }
import ../share/money { GiftAmount, Money, Rate }
import ./index_proofs { are_the_rows }
import ./roles { Role }
import ./sharing { Due, Share }

// A form shows the message that follows each `where`.
pub type UserName = Text
  where not it.is_blank() and it.char_count() <= 100, "Enter a name of up to 100 characters."

// What the owner decides for the whole salon. The time zone says when a day or a month ends.
// `date_reached` is the latest date that the salon had seen when these were saved.
pub data Terms { rate: Rate, time_zone: Text, date_reached: Date? = none }

pub data Gift { giver: UserName, amount: GiftAmount, day: Date }

pub data GiftIndexes { giver: store.Index<Text> }

pub GiftIndexes is store.Indexes<Text, Private<Gift>> {
  fn add_keys(edit self, _id: Text, gift: Private<Gift>) { @giver.add(gift.owner) }
}

// The time that one haircut took beyond a normal appointment. It isn't paid if it's set aside,
// and it's marked as corrected if its stylist has changed it since then.
pub data Entry {
  day: Date,
  minutes: Minutes,
  reason: Reason,
  logged_at: Moment,
  is_set_aside: Bool = false,
  is_corrected: Bool = false,
}

pub type EntryIndexes {
  pub stylist: store.Index<Text>,
  pub month: store.Index<YearMonth>,
  workday: store.Index<(Text, Date)>,  // This would show appointments, so it isn't `pub`.
}

pub EntryIndexes is store.Indexes<Text, Private<Entry>> {
  fn add_keys(edit self, _id: Text, entry: Private<Entry>) {
    @stylist.add(entry.owner)
    @month.add(entry.read_for_index(@month).day.year_month())
    @workday.add((entry.owner, entry.read_for_index(@workday).day))
  }
}

// The totals of one month's payout, which say nothing about any one person. `fund` is what there
// was to pay from. The minutes that were covered or carried include those from earlier months,
// and those logged include the late ones that it took in, less those struck.
pub data Payout {
  paid_on: Date,
  fund: Money,
  amount: Money,
  minutes_logged: Int,
  minutes_covered: Int,
  minutes_carried: Int,
} where amount <= fund

// The month that was paid out, the stylist, and the month in which the minutes were worked. Take
// one apart as `(payout, stylist_id, worked)`. It's a tuple so that `under` can find one payout's
// shares.
pub type ShareKey = (YearMonth, Text, YearMonth)

pub data ShareIndexes { stylist: store.Index<Text>, worked: store.Index<YearMonth> }

pub ShareIndexes is store.Indexes<ShareKey, Private<Share>> {
  fn add_keys(edit self, key: ShareKey, share: Private<Share>) {
    @stylist.add(share.owner)
    @worked.add(key.2)
  }
}

pub type Shares = store.Table<ShareKey, Private<Share>, store.InMemory, ShareIndexes>

// The day that the owner gave someone their pay. The id tells apart two ticks on the same day.
pub data Handover { day: Date, id: Text }

pub Handover is store.Row {
  version = 2

  // The first release saved only the day. No later tick gets this id.
  fn upgrade(take day: Date) -> Handover { Handover { day, id: "" } }
}

// An invitation that hasn't been used. `sent_by` has the id of the owner who sent it last.
pub type Invitation = sent_by(Text) | ended

pub type State {
  // By user id. Show these to others, and not email addresses.
  pub names: store.Table<Text, UserName> = store.Table(),
  pub terms: Terms? = none,
  pub balance: Money = 0,

  // By id. Each belongs to its giver's account, or to "" if they have none.
  pub gifts: store.Table<Text, Private<Gift>, store.InMemory, GiftIndexes> = store.Table(),

  // By id. Each belongs to its stylist.
  pub entries: store.Table<Text, Private<Entry>, store.InMemory, EntryIndexes> = store.Table(),

  pub payouts: store.Table<YearMonth, Payout> = store.Table(),

  // Each belongs to its stylist. Whatever the latest payout's shares left unpaid is still owed.
  pub shares: Shares = store.Table(),

  // By the month that was paid out, and the stylist.
  pub handovers: store.Table<(YearMonth, Text), Handover> = store.Table(),

  // By id. Each belongs to its stylist.
  pub requests: Requests = store.Table(),

  // By id. Each belongs to the stylist whose minutes were struck.
  pub strikes: store.Table<Text, Private<Strike>> = store.Table(),

  // By the invitee's id. One that an earlier release sent has no row, until it ends.
  pub invitations: store.Table<Text, Invitation> = store.Table(),
}

pub State is store.Tables

pub const database = saved_state.Database<State>.new()

// Users sign in with an email address that they've shown is theirs. Their session is in a cookie.
pub const store_options: saved_state.Options = saved_state.Options {
  members: members.Options {
    token_transport: :cookie,
    names: :confirmed_emails,
    top_role: Role.owner.rank(),  // This lets one owner remove another who has left.
  },
}

// The date on the salon's calendar.
pub fn State.today(self, now: Moment) -> Date { local_date(@terms, now) }

// This is today, unless a change of time zone has just turned the date back. Months close by it.
pub fn State.latest_date(self, today: Date) -> Date { max(today, @terms?.date_reached else today) }

fn local_date(saved_terms: Terms?, now: Moment) -> Date {
  terms = saved_terms else return time.date(now)
  zone = tzdata.load(terms.time_zone) else panic("only a known time zone is saved")
  zone.to_local(now).date
}

// An entry can be given this day from when it comes until its month's payday, at the latest.
pub fn is_in_time(day: Date, today: Date) -> Bool {
  // A mutation and a rule both ask this, so only this claim would notice a slip in it.
  spec months_ago = day.year_month().months_until(today.year_month())
  claim result
    == ((months_ago == 0 and day.day <= today.day) or (months_ago == 1 and today.day < 5))

  day <= today and today < calendar.payday(day.year_month())
}

// Whether stylists are done with this month, apart from correcting what's set aside.
pub fn State.has_closed(self, month: YearMonth, today: Date) -> Bool {
  spec date = @latest_date(today)
  spec is_late = (month.months_until(date.year_month()), Int(date.day)) >= (1, 3)
  claim result == (is_late or @is_paid(month))

  latest = @latest_date(today)
  @payouts.has(month) or (month < latest.year_month() and calendar.last_day_to_log(month) < latest)
}

// Payouts begin with the month of the earliest entry, and then skip none.
pub fn State.next_to_pay(self, today: Date) -> YearMonth {
  claim every month: YearMonth {
    if month < today.year_month() { (result == month) == @comes_next(month) }
  }

  if @payouts.all().reversed().limit(1).keys() is [latest] { return calendar.next(latest) }

  this_month = today.year_month()
  earliest = @earliest_entry() else return this_month

  // Entries are private, so this asks the index which month has that one. It finds none if a change
  // of time zone has left every entry in next month.
  var month = this_month
  while not @is_logged_in(month, earliest) {
    invariant @entries.row(earliest) is some(entry)
      and month_worked(entry) is some(worked)
      and (worked <= month or worked > this_month)

    month = month.plus_months(-1) else return this_month
  }

  month
}

// Returns the id of an entry from the earliest month that has any.
fn State.earliest_entry(self) -> Text? {
  claim if result is some(id) {
    @entries.row(id) is some(entry)
      and month_worked(entry) is some(month)
      and @has_no_entry_before(month)
  } else {
    every id: Text { @entries.row(id) is none }
  }

  [id] = @entries.all_by(it => it.month).limit(1).keys() else return none
  id
}

fn State.is_logged_in(self, month: YearMonth, id: Text) -> Bool {
  claim result == (@entries.row(id) is some(entry) and month_worked(entry) == month)

  @entries.all_with_key(it => it.month, month).keys().has(id)
}

pub fn State.entries_in(self, month: YearMonth) -> List<Private<Entry>> {
  claim every stylist_id: Text {
    result.sum(it => minutes_for(stylist_id, it)) == @minutes_logged(stylist_id, month)
  }

  rows = @entries.all_with_key(it => it.month, month).to_list()
  proof are_the_rows(@entries.entries(), rows, it => month_worked(it) == month)
  rows.map(row => row.1)
}

// Only the server can make a `User`, so nobody can ask about someone else's day.
pub fn State.own_entries_on(self, user: User, day: Date) -> List<Private<Entry>> {
  @entries_on(user.id, day)
}

// The owner may ask about anyone's. Each comes with its id.
pub fn State.anyones_entries_on(
  self,
  _staff: Staff,
  stylist_id: Text,
  day: Date,
) -> List<(Text, Private<Entry>)> {
  @entries.all_with_key(it => it.workday, (stylist_id, day)).to_list()
}

fn State.entries_on(self, stylist_id: Text, day: Date) -> List<Private<Entry>> {
  claim result.sum(minutes_in) == @minutes_on(stylist_id, day)
  claim every entry in result { entry.owner == stylist_id }

  rows = @entries.all_with_key(it => it.workday, (stylist_id, day)).to_list()
  proof are_the_rows(@entries.entries(), rows, it => is_on(stylist_id, day, it))
  rows.map(row => row.1)
}

// The minutes that the payout before left for that share.
pub fn State.carried_into(self, key: ShareKey, reader_for: fn(Str) -> Reader) -> Size {
  claim result == minutes_carried(@shares, key)

  (payout, stylist_id, worked) = key
  stored = @shares.get((calendar.previous(payout), stylist_id, worked)) else return 0
  opened(stored, reader_for).carried()
}

// The rate of that month's minutes, or none if no payout has had any.
pub fn State.rate_of(self, worked: YearMonth, reader_for: fn(Str) -> Reader) -> Rate? {
  claim (result is not none) == @has_shares_for(worked)
  claim if result is some(rate) {
    any key: ShareKey {
      (_, _, month) = key
      month == worked and share_at(@shares, key)?.due.rate == rate
    }
  }

  [key] = @shares.all_with_key(it => it.worked, worked).limit(1).keys() else return none
  stored = @shares.get(key) else panic("that key has just been found")
  opened(stored, reader_for).due.rate
}

pub fn opened<T>(stored: Private<T>, reader_for: fn(Str) -> Reader) -> read T {
  from stored

  stored.read(reader_for(stored.owner)) else panic("that reader is for this row")
}

pub fn State.add_payout(edit self, month: YearMonth, payout: Payout, shares: [Share]) {
  claim if (old self).is_valid() { holds_just(@shares, month, shares) }

  @payouts.insert(month, payout)
  paid = add_shares(edit @shares, month, shares)
  @balance -= paid
}

// Returns what they come to. The proofs of the rules need these claims.
fn add_shares(edit saved: Shares, month: YearMonth, shares: [Share]) -> Money {
  claim saved.sum_change(old saved, cents_paid) == result.units
  claim result.units == shares.sum(share => share.amount().units)
  claim differ_only_in(month, saved, old saved)
  claim every key: ShareKey {
    identical(saved.row(key), (old saved).row(key))
      or shares.any(share => key_for(month, share.due) == key)
  }

  claim every share in shares { is_saved(saved, month, share) }
  claim shares.all_distinct(share => key_for(month, share.due))

  var paid: Money = 0
  for at, share in shares {
    invariant saved.sum_change(old saved, cents_paid) == paid.units
    invariant paid.units == shares[..at].sum(done => done.amount().units)
    invariant every key: ShareKey {
      identical(saved.row(key), (old saved).row(key))
        or shares[..at].any(done => key_for(month, done.due) == key)
    }

    invariant every done in shares[..at] { is_saved(saved, month, done) }

    stylist_id = share.due.stylist_id
    paid += share.amount()
    saved.insert((month, stylist_id, share.due.month), Private(stylist_id, share))
  }

  paid
}

spec fn differ_only_in(month: YearMonth, a: Shares, b: Shares) -> Bool {
  every key: ShareKey {
    (payout, _, _) = key
    payout == month or identical(a.row(key), b.row(key))
  }
}
