// A stylist's own log of extra minutes.
import calls { Edit, Seen }
import codec
import fields
import time { Date, YearMonth }
import server/backend { After, Now, Tx, User }
import server/private_rows { Private }
import ../share/calendar { month_in_words }
import ../share/extra_time { max_minutes_a_day, Minutes, Reason }
import ../share/money { Rate }
import ./access
import ./state { State }

pub data Details { day: Date, minutes: Minutes, reason: Reason = :breaks }
pub Details is fields.Fields

// One that's set aside and then corrected is waiting for the owner, until its month is paid out.
pub data Entry { key id: Text, details: Details, is_set_aside: Bool, is_waiting: Bool }
pub Entry is fields.Fields

pub data OwnEntry { entry: Entry, may_correct: Bool, may_delete: Bool }
pub OwnEntry is fields.Fields

pub data OwnLog { entries: List<OwnEntry>, rate: Rate?, is_last_month_open: Bool }

pub fn shown(db: State, id: Str, saved: state.Entry) -> Entry {
  state.Entry { day, minutes, reason, is_set_aside, is_corrected, .. } = saved
  is_waiting = is_corrected and not db.payouts.has(day.year_month())
  Entry { id, details: Details { day, minutes, reason }, is_set_aside, is_waiting }
}

export query mine(user: User, db: State, now: Now) -> OwnLog {
  today = db.today(now)
  oldest_first = access.own_entries(db, user).sorted_by(((_, entry)) => entry.logged_at)
  entries = oldest_first.reversed().map(((id, saved)) => {
    is_open = why_closed(db, today, saved.day) is none
    OwnEntry {
      entry: shown(db, id, saved),
      may_correct: is_open or may_correct_late(db, today, saved),
      may_delete: is_open,
    }
  })

  is_last_month_open = not db.has_closed(calendar.previous(today.year_month()), today)
  OwnLog { entries, rate: db.terms?.rate, is_last_month_open }
}

// The id is random, since gaps in a counter would tell a stylist when others log their minutes.
export mutation log(_: User, details: Details) -> After<NewEntry, ()> {
  After(NewEntry { id: codec.hex(Random.bytes(16)), details })
}

data NewEntry { id: Text, details: Details }

NewEntry is backend.Change {
  fn save(self, user: User, edit db: State, edit tx: Tx) {
    access.permit(user, :log_minutes)
    Details { day, minutes, reason } = @details
    check_open(db, tx.now, day)
    check_room(access.own_minutes_on(db, user, day), minutes)
    entry = state.Entry { day, minutes, reason, logged_at: tx.now }
    db.entries.insert(@id, Private(user.id, entry))
    proof state.days_follow(old db, db, @id, user.id, entry)
  }
}

export mutation correct(
  user: User,
  edit db: State,
  now: Now,
  id: Text,
  change: Edit<Details>,
) -> Details {
  saved = access.own_entry(db, user, id)
  check_correction(db, now, saved, saved.day)
  was = shown(db, id, saved).details
  details = change.over(was)
  check_correction(db, now, saved, details.day)

  // Saving the form as it was isn't a correction, so the owner isn't asked to look again.
  if details != was {
    Details { day, minutes, reason } = details
    added = if day == saved.day { minutes - saved.minutes } else { minutes }
    check_room(access.own_minutes_on(db, user, day), added)
    corrected = state.Entry { ..saved, day, minutes, reason, is_corrected: saved.is_set_aside }
    db.entries.put(id, Private(user.id, corrected))
    proof state.days_follow(old db, db, id, user.id, corrected)
  }

  details
}

export mutation delete(user: User, edit db: State, now: Now, seen: Seen<Entry>) {
  id = seen.value.id
  saved = access.own_entry(db, user, id)
  check_open(db, now, saved.day)
  seen.check_unchanged(shown(db, id, saved))
  db.entries.remove(id)
}

// Refuses a correction that leaves the entry on this day, or moves it there, if it's too late.
fn check_correction(db: State, now: Moment, saved: state.Entry, day: Date) {
  month = saved.day.year_month()
  if not may_correct_late(db, db.today(now), saved) {
    check_open(db, now, day)
  } else if day.year_month() != month {
    fail calls.invalid(
      "{month_in_words(month)} is closed, so this entry has to stay in it.",
      field: "day",
    )
  }
}

// This can't change what's paid, since only the owner can count the entry again.
fn may_correct_late(db: State, today: Date, saved: state.Entry) -> Bool {
  month = saved.day.year_month()
  saved.is_set_aside
    and month < today.year_month()
    and db.has_closed(month, today)
    and state.is_in_time(saved.day, today)
    and not db.payouts.has(month)
}

fn check_open(db: State, now: Moment, day: Date) {
  claim succeeds == (day <= db.today(now) and not db.has_closed(day.year_month(), db.today(now)))

  if why_closed(db, db.today(now), day) is some(reason) { fail calls.invalid(reason, field: "day") }
}

// Returns why a stylist can't add or change this day's entries, or none if they can.
fn why_closed(db: State, today: Date, day: Date) -> Text? {
  if day > today { return "That day hasn't come yet." }
  if not db.has_closed(day.year_month(), today) { return none }
  "{month_in_words(day.year_month())} is closed, so its minutes can't be changed."
}

// A day that was saved with too many minutes has none left, but can be lowered.
pub fn check_room(held: Int, added: Int) {
  left = max(max_minutes_a_day - held, 0)
  if added > left {
    reason = "A day can hold {max_minutes_a_day} minutes at most, and that day has {left} left."
    fail calls.invalid(reason, field: "minutes")
  }
}
