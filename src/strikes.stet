// Unpaid minutes that the owner strikes from a month that has been paid out.
import calls { Seen }
import fields
import time { Date, YearMonth }
import server/backend { Staff, Tx, User }
import server/private_rows { Private }
import ../share/calendar
import ../share/extra_time { StrikeReason }
import ./access
import ./account
import ./state { ShareKey, State }

// `payout` is the one that takes it in, and it's final once that has been made.
pub data Strike {
  key id: Text,
  month: YearMonth,
  minutes: Int,
  reason: StrikeReason,
  struck_on: Date,
  payout: YearMonth,
  is_final: Bool,
}

pub Strike is fields.Fields

fn shown(db: State, id: Str, saved: state.Strike) -> Strike {
  state.Strike { worked, payout, minutes, reason, struck_on } = saved
  Strike { id, month: worked, minutes, reason, struck_on, payout, is_final: db.payouts.has(payout) }
}

// Gives the newest first.
export query mine(user: User, db: State) -> List<Strike> {
  access.own_strikes(db, user).reversed().map(((id, saved)) => shown(db, id, saved))
}

// What the last payout carried for one stylist and month, and how much has been struck since.
pub data Carried { stylist_id: Text, month: YearMonth, minutes: Int, struck: Int }
pub Carried is fields.Fields

pub data SalonCarried { carried: Carried, stylist: Text }
pub data SalonStrike { strike: Strike, stylist_id: Text, stylist: Text }

fn carried_at(staff: Staff, db: State, key: ShareKey, struck: Map<ShareKey, Size>) -> Carried {
  (_, stylist_id, worked) = key
  minutes = db.carried_into(key, id => access.owners_reader(staff, id))
  Carried { stylist_id, month: worked, minutes, struck: struck.get(key) else 0 }
}

export query carried(staff: Staff, db: State) -> List<SalonCarried> {
  latest = db.last_paid() else return []
  struck = db.struck_totals(id => access.owners_reader(staff, id))
  db.shares.all()
    .under(latest)
    .keys()
    .map(((_, stylist_id, worked)) => SalonCarried {
      carried: carried_at(staff, db, (calendar.next(latest), stylist_id, worked), struck),
      stylist: account.name_of(db, stylist_id),
    })
    .filter(it => it.carried.minutes > 0)
}

// Gives the newest first.
export query list(staff: Staff, db: State) -> List<SalonStrike> {
  db.strikes.all().reversed().to_list().map(((id, stored)) => SalonStrike {
    strike: shown(db, id, access.as_owner(staff, stored)),
    stylist_id: stored.owner,
    stylist: account.name_of(db, stored.owner),
  })
}

export mutation strike(
  staff: Staff,
  edit db: State,
  edit tx: Tx,
  seen: Seen<Carried>,
  minutes: Int,
  reason: StrikeReason,
) {
  if db.last_paid() is none { fail calls.invalid("No month has been paid out yet.") }
  (payout, stylist_id, worked) = (db.taking_payout(), seen.value.stylist_id, seen.value.month)
  struck = db.struck_totals(id => access.owners_reader(staff, id))
  current = carried_at(staff, db, (payout, stylist_id, worked), struck)
  left = current.minutes - current.struck
  if not (1 <= minutes <= left) {
    problem = if minutes < 1 { "Enter at least 1 minute" } else { "That's more than is carried" }
    fail calls.invalid("{problem}. {left.with_commas()} can be struck.", field: "minutes")
  }

  seen.check_unchanged(current)
  saved = state.Strike { worked, payout, minutes, reason, struck_on: db.today(tx.now) }
  id = tx.new_id()
  db.strikes.insert(id, Private(stylist_id, saved))
  proof state.strike_fits(old db, db, id, stylist_id, saved)
}

// A strike never changes, so its id says all that the owner saw.
export mutation undo(staff: Staff, edit db: State, id: Text) {
  stored = db.strikes.get(id) else fail calls.not_found("That strike has already been undone.")
  if db.payouts.has(access.as_owner(staff, stored).payout) {
    fail calls.invalid("A payout has taken in that strike, so it's final.")
  }

  db.strikes.remove(id)
  proof state.strikes_follow(old db, db, id)
}
