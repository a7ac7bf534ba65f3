// What the server saves. Rows are held in memory, and each change is synced to a log on disk before
// the reply is sent. rules.stet has the rules that every change has to follow.
part rules

import time { Date }
import tzdata
import server/members
import server/private_rows { Private }
import server/saved_state { Tx }
import server/store
import ../share/money { GiftAmount, Money, Rate }
import ./roles { Role }

// A form shows the message that follows each `where`.
pub type UserName = Text
  where not it.is_blank() and it.char_count() <= 100, "Enter a name of up to 100 characters."

// What the owner decides for the whole salon. The time zone says when a day or a month ends.
pub data Terms { rate: Rate, time_zone: Text }

pub data Gift { giver: UserName, amount: GiftAmount, day: Date }

pub type State {
  // By user id. Show these to others, and not email addresses.
  pub names: store.Table<Text, UserName> = store.Table(),
  pub terms: Terms? = none,
  pub balance: Money = 0,

  // By id. Each belongs to its giver's account, or to "" if they have none.
  pub gifts: store.Table<Text, Private<Gift>> = store.Table(),
}

pub State is store.Tables

pub const database = saved_state.Database<State>.new()

// Users sign in with an email address that they've shown is theirs. Their session is in a cookie.
pub const store_options: saved_state.Options = saved_state.Options {
  members: members.Options {
    token_transport: :cookie,
    names: :confirmed_emails,
    top_role: Role.owner.rank(),  // This lets one owner remove another who has left.
  },
}

// The date on the salon's calendar.
pub fn State.today(self, now: Moment) -> Date {
  terms = @terms else return time.date(now)
  zone = tzdata.load(terms.time_zone) else panic("only a known time zone is saved")
  zone.to_local(now).date
}
