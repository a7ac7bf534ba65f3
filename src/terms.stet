// The rate and the time zone, which the owner sets.
import calls { Edit }
import tzdata
import server/backend { Now, Staff }
import ../share/money { Rate }
import ./state { State }

pub data Terms { rate: Rate, time_zone: Text }

fn shown(saved: state.Terms) -> Terms { Terms { rate: saved.rate, time_zone: saved.time_zone } }

export query current(_: Staff, db: State) -> Terms? { db.terms.map(shown) }

export query time_zones(_: Staff) -> List<Text> { tzdata.names() }

export mutation set_up(_: Staff, edit db: State, now: Now, terms: Terms) {
  if db.terms is not none {
    fail calls.invalid("A rate has already been set. You can change it in Settings.")
  }

  save(edit db, now, terms)
}

export mutation update(_: Staff, edit db: State, now: Now, change: Edit<Terms>) -> Terms {
  saved = db.terms else fail calls.invalid("No rate has been set yet.")
  terms = change.over(shown(saved))
  save(edit db, now, terms)
  terms
}

fn save(edit db: State, now: Moment, terms: Terms) {
  if tzdata.load(terms.time_zone) is none {
    fail calls.invalid("Choose a time zone from the list.", field: "time_zone")
  }

  date_reached = db.latest_date(db.today(now))
  db.terms = state.Terms { rate: terms.rate, time_zone: terms.time_zone, date_reached }
}
