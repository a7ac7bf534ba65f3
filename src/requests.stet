// A stylist's own requests for minutes that they missed, in a month that has been paid out.
import calls { Seen }
import codec
import fields
import time { Date, YearMonth }
import server/backend { After, Tx, User }
import server/private_rows { Private }
import ../share/calendar { month_in_words }
import ./access
import ./entries { Details }
import ./state { State }

// An approved request is taken in once its payout has been made.
pub type Status = waiting | withdrawn | declined | approved | taken_in

// `payout` is the one that takes it in, if it's been approved.
pub data Request {
  key id: Text,
  details: Details,
  status: Status,
  payout: YearMonth?,
  revision: Int,
}

pub Request is fields.Fields

pub fn shown(db: State, id: Str, saved: state.Request) -> Request {
  state.Request { day, minutes, reason, standing, revision, .. } = saved
  status: Status = match standing {
    :waiting => :waiting
    :withdrawn => :withdrawn
    :declined => :declined
    :approved(payout) => if db.payouts.has(payout) { :taken_in } else { :approved }
  }

  payout = if standing is :approved(month) { some(month) } else { none }
  Request { id, details: Details { day, minutes, reason }, status, payout, revision }
}

// Gives the newest first.
export query mine(user: User, db: State) -> List<Request> {
  oldest_first = access.own_requests(db, user).sorted_by(((_, request)) => request.asked_at)
  oldest_first.reversed().map(((id, saved)) => shown(db, id, saved))
}

// The months that can be asked for, oldest first.
export query months(user: User, db: State) -> List<YearMonth> {
  access.permit(user, :log_minutes)
  months_to_ask_for(db)
}

// The three latest that have been paid out.
fn months_to_ask_for(db: State) -> List<YearMonth> {
  latest = db.last_paid() else return []
  [-2, -1, 0].filter_map(it => latest.plus_months(it)).filter(month => db.payouts.has(month))
}

// The id is random for the same reason as an entry's.
export mutation ask(_: User, details: Details) -> After<NewRequest, ()> {
  After(NewRequest { id: codec.hex(Random.bytes(16)), details })
}

data NewRequest { id: Text, details: Details }

NewRequest is backend.Change {
  fn save(self, user: User, edit db: State, edit tx: Tx) {
    access.permit(user, :log_minutes)
    Details { day, minutes, reason } = @details
    if why_not(db, db.today(tx.now), day) is some(why) { fail calls.invalid(why, field: "day") }
    held = access.own_minutes_on(db, user, day) + access.own_minutes_asked(db, user, day)
    entries.check_room(held, minutes)
    request = state.Request { day, minutes, reason, asked_at: tx.now }
    db.requests.insert(@id, Private(user.id, request))
    proof state.asking_follows(old db, db, @id, user.id, request)
  }
}

export mutation withdraw(user: User, edit db: State, seen: Seen<Request>) {
  id = seen.value.id
  saved = access.own_request(db, user, id)
  check_waiting(saved)
  seen.check_unchanged(shown(db, id, saved))
  db.requests.put(id, Private(user.id, saved.with_standing(:withdrawn)))
}

pub fn check_waiting(saved: state.Request) {
  match saved.standing {
    :waiting => {}
    :withdrawn => fail calls.invalid("That request has been withdrawn.")
    :declined => fail calls.invalid("That request has been declined.")
    :approved(_) => fail calls.invalid("That request has been approved.")
  }
}

// Returns why a stylist can't ask for minutes on this day, or none if they can.
fn why_not(db: State, today: Date, day: Date) -> Text? {
  month = day.year_month()
  if day > today { return "That day hasn't come yet." }
  if db.last_paid() is some(latest) and month <= latest {
    if months_to_ask_for(db).has(month) { return none }
    return "Late minutes have to be in one of the three latest months that have been paid out."
  }

  if db.has_closed(month, today) {
    "{month_in_words(month)} has closed, but hasn't been paid out. Ask after the payout."
  } else {
    "{month_in_words(month)} is still open, so log these under My minutes."
  }
}
