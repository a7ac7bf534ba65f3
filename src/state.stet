// What the server saves. Rows are held in memory, and each change is synced to a log on disk before
// the reply is sent. rules.stet has the rules that every change has to follow.
part rules

import time { Date, YearMonth }
import tzdata
import server/members
import server/private_rows { Private }
import server/saved_state { Tx }
import server/store
import ../share/calendar
import ../share/extra_time { Minutes, Reason }
import ../share/money { GiftAmount, Money, Rate }
import ./roles { Role }

// A form shows the message that follows each `where`.
pub type UserName = Text
  where not it.is_blank() and it.char_count() <= 100, "Enter a name of up to 100 characters."

// What the owner decides for the whole salon. The time zone says when a day or a month ends.
pub data Terms { rate: Rate, time_zone: Text }

pub data Gift { giver: UserName, amount: GiftAmount, day: Date }

// The time that one haircut took beyond a normal appointment. It isn't paid if it's set aside.
pub data Entry {
  day: Date,
  minutes: Minutes,
  reason: Reason,
  logged_at: Moment,
  is_set_aside: Bool = false,
}

pub data EntryIndexes { stylist: store.Index<Text>, month: store.Index<YearMonth> }

pub EntryIndexes is store.Indexes<Text, Private<Entry>> {
  fn add_keys(edit self, _id: Text, entry: Private<Entry>) {
    @stylist.add(entry.owner)
    @month.add(entry.read_for_index(@month).day.year_month())
  }
}

pub type State {
  // By user id. Show these to others, and not email addresses.
  pub names: store.Table<Text, UserName> = store.Table(),
  pub terms: Terms? = none,
  pub balance: Money = 0,

  // By id. Each belongs to its giver's account, or to "" if they have none.
  pub gifts: store.Table<Text, Private<Gift>> = store.Table(),

  // By id. Each belongs to its stylist.
  pub entries: store.Table<Text, Private<Entry>, store.InMemory, EntryIndexes> = store.Table(),
}

pub State is store.Tables

pub const database = saved_state.Database<State>.new()

// Users sign in with an email address that they've shown is theirs. Their session is in a cookie.
pub const store_options: saved_state.Options = saved_state.Options {
  members: members.Options {
    token_transport: :cookie,
    names: :confirmed_emails,
    top_role: Role.owner.rank(),  // This lets one owner remove another who has left.
  },
}

// The date on the salon's calendar.
pub fn State.today(self, now: Moment) -> Date { local_date(@terms, now) }

fn local_date(saved_terms: Terms?, now: Moment) -> Date {
  terms = saved_terms else return time.date(now)
  zone = tzdata.load(terms.time_zone) else panic("only a known time zone is saved")
  zone.to_local(now).date
}

// A day's minutes can be logged from that day until its month's payday.
pub fn is_in_time(day: Date, today: Date) -> Bool {
  day <= today and today < calendar.payday(day.year_month())
}
