// The owner's view of everyone's requests for late minutes, and their decisions.
import calls { Seen }
import time { Date }
import server/backend { Staff }
import server/private_rows { Private }
import ./access
import ./account
import ./entries { Entry }
import ./requests { Request }
import ./state { Standing, State }

// A day that a stylist has asked about, with all that they logged or asked for on it.
pub data Workday { stylist_id: Text, stylist: Text, entries: List<Entry>, requests: List<Request> }

export query list(staff: Staff, db: State) -> List<Workday> {
  var by_day = Map<(Text, Date), List<Request>>()
  rows = db.requests.all().to_list()
  for (id, stored) in rows.sorted_by(row => access.as_owner(staff, row.1).asked_at) {
    saved = access.as_owner(staff, stored)
    by_day.get_or_insert((stored.owner, saved.day), []).push(requests.shown(db, id, saved))
  }

  by_day.map((key, asked) => {
    (stylist_id, day) = key
    logged = db.anyones_entries_on(staff, stylist_id, day)
      .sorted_by(row => access.as_owner(staff, row.1).logged_at)
      .map(((id, stored)) => entries.shown(db, id, access.as_owner(staff, stored)))
    Workday {
      stylist_id,
      stylist: account.name_of(db, stylist_id),
      entries: logged,
      requests: asked,
    }
  })
}

export query count_waiting(staff: Staff, db: State) -> Int {
  db.requests.all().values().count(stored => access.as_owner(staff, stored).standing is :waiting)
}

export mutation approve(staff: Staff, edit db: State, seen: Seen<Request>) {
  requests.check_waiting(access.as_owner(staff, find(db, seen)))
  decide(staff, edit db, seen, :approved(db.taking_payout()))
}

export mutation undo(staff: Staff, edit db: State, seen: Seen<Request>) {
  :approved(payout) = access.as_owner(staff, find(db, seen)).standing
    else fail calls.invalid("That request isn't approved, so there's nothing to undo.")
  if db.payouts.has(payout) {
    fail calls.invalid("A payout has taken in that approval, so it's final.")
  }

  decide(staff, edit db, seen, :waiting)
}

export mutation decline(staff: Staff, edit db: State, seen: Seen<Request>) {
  requests.check_waiting(access.as_owner(staff, find(db, seen)))
  decide(staff, edit db, seen, :declined)
}

fn find(db: State, seen: Seen<Request>) -> Private<state.Request> {
  db.requests.get(seen.value.id) else fail calls.not_found("There's no such request.")
}

fn decide(staff: Staff, edit db: State, seen: Seen<Request>, standing: Standing) {
  (id, stored) = (seen.value.id, find(db, seen))
  saved = access.as_owner(staff, stored)
  seen.check_unchanged(requests.shown(db, id, saved))
  db.requests.put(id, Private(stored.owner, saved.with_standing(standing)))
}
