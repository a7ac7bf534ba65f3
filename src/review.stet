// The owner's view of everyone's entries. They can set one aside, but can't rewrite it.
import calls { Seen }
import time { YearMonth }
import server/backend { Now, Staff }
import server/private_rows { Private }
import ../share/calendar
import ./access
import ./account
import ./entries { Entry }
import ./state { State }

pub data SalonEntry { entry: Entry, stylist_id: Text, stylist: Text }

pub data MonthLog { month: YearMonth, is_paid_out: Bool, rows: List<SalonEntry> }

// With no month, this gives the one that will be paid next.
export query month_log(staff: Staff, db: State, now: Now, wanted: YearMonth?) -> MonthLog {
  month = wanted else db.next_to_pay(db.today(now))
  stored_rows = db.entries.all_with_key(it => it.month, month).to_list()
  rows = stored_rows.map(((id, stored)) => SalonEntry {
    entry: entries.shown(db, id, access.as_owner(staff, stored)),
    stylist_id: stored.owner,
    stylist: account.name_of(db, stored.owner),
  })

  MonthLog {
    month,
    is_paid_out: db.payouts.has(month),
    rows: rows.sorted_by(row => (row.stylist[..], row.entry.details.minutes)),
  }
}

// `waiting` counts the entries that were set aside and then corrected.
pub data UnpaidMonth { month: YearMonth, has_closed: Bool, waiting: Int }

// Gives the oldest first. It ends with next month, where a change of time zone can leave an entry.
export query unpaid_months(staff: Staff, db: State, now: Now) -> List<UnpaidMonth> {
  today = db.today(now)
  var months = List<UnpaidMonth>(), month = db.next_to_pay(today)
  while month <= calendar.next(today.year_month()) {
    waiting = db.entries_in(month).count(stored => access.as_owner(staff, stored).is_corrected)
    months.push(UnpaidMonth { month, has_closed: db.has_closed(month, today), waiting })
    month = calendar.next(month)
  }

  months
}

export mutation set_aside(staff: Staff, edit db: State, seen: Seen<Entry>, is_set_aside: Bool) {
  id = seen.value.id
  stored = db.entries.get(id) else fail calls.not_found("That entry has been deleted.")
  saved = access.as_owner(staff, stored)
  if db.payouts.has(saved.day.year_month()) {
    fail calls.invalid("That month has been paid out, so its entries can't be changed.")
  }

  seen.check_unchanged(entries.shown(db, id, saved))
  is_corrected = saved.is_corrected and is_set_aside
  decided = state.Entry { ..saved, is_set_aside, is_corrected }
  db.entries.put(id, Private(stored.owner, decided))
  proof state.days_follow(old db, db, id, stored.owner, decided)
}
