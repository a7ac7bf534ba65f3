// What the next payout owes one stylist. payday.stet works that out from everyone's rows, and this
// from just their own. The claims on both say that it's what `State.owes`.
import time { Date, YearMonth }
import server/backend { User }
import ../share/calendar
import ../share/money { Rate }
import ./access
import ./sharing { Due, Share }
import ./state { Entry, Request, State, Strike }

pub fn owed(db: State, rows: OwnRows, rate: Rate) -> List<Due> {
  spec is_sound = db.is_valid() and db.terms?.rate == rate and rows.agree_with(db)
  claim if is_sound {
    every due in result {
      due.stylist_id == rows.stylist_id and db.owes(rows.payout, due)
    }
  }

  claim every worked: YearMonth {
    if is_sound and not db.owes_nothing((rows.payout, rows.stylist_id, worked)) {
      result.any(due => due.month == worked)
    }
  }

  claim result.all_distinct(due => due.month)

  dues = rows.months_worked().map(worked => {
    rows.due(worked, if worked < rows.payout { access.rate_of(db, worked) else rate } else { rate })
  })

  // As on a payslip, a strike is shown even if that leaves nothing to pay.
  dues.filter(due => due.minutes > 0 or due.struck > 0)
}

// One stylist's rows, and the payout that comes next. `last_shares` are from the one before it.
pub data OwnRows {
  stylist_id: Text,
  payout: YearMonth,
  entries: List<Entry>,
  last_shares: List<Share>,
  requests: List<Request>,
  strikes: List<Strike>,
}

pub fn own_rows(db: State, user: User, today: Date) -> OwnRows {
  claim fails == (access.role_of(user) is :supporter)
  claim if succeeds {
    result.stylist_id == user.id and not db.is_paid(result.payout)
  }

  claim every paid: YearMonth {
    if succeeds and db.is_paid(paid) { db.comes_next(result.payout) }
  }

  claim if succeeds and db.is_valid() { result.agree_with(db) }

  entries = entries_of(db, user)
  payout = next_payout(db.last_paid(), entries, today)
  OwnRows {
    stylist_id: user.id,
    payout,
    entries,
    last_shares: shares_before(db, user, payout),
    requests: requests_of(db, user),
    strikes: strikes_of(db, user),
  }
}

fn entries_of(db: State, user: User) -> List<Entry> {
  claim every month: YearMonth {
    if succeeds {
      result.sum(it => logged_in(month, it)) == db.minutes_logged(user.id, month)
    }
  }

  own = access.own_entries(db, user).map(row => row.1)
  prove every month: YearMonth {
    own.sum(it => logged_in(month, it)) == db.minutes_logged(user.id, month)
  } by {
    access.own_rows_add_up(user, db.entries.entries(), it => logged_in(month, it))
  }

  own
}

fn shares_before(db: State, user: User, payout: YearMonth) -> List<Share> {
  claim every worked: YearMonth {
    if succeeds and db.is_valid() {
      carried_from(worked, result) == state.minutes_carried(db.shares, (payout, user.id, worked))
    }
  }

  last = calendar.previous(payout)
  shares = access.own_shares_in(db, user, last)
  spec rows = access.rows_of(user, db.shares.entries())
  prove every (key, stored) in rows {
    identical(db.shares.row(key), some(stored)) and stored.owner == user.id
  }

  prove every share in shares {
    any ((month, _, _), stored) in rows { month == last and access.own(user, stored) == share }
  }

  prove every share in shares {
    if db.is_valid() {
      state.share_before(db.shares, (payout, user.id, share.due.month)) == share
    }
  }

  prove every worked: YearMonth {
    if db.is_valid() and db.shares.row((last, user.id, worked)) is not none {
      rows.any(row => row.0 == (last, user.id, worked))
    }
  }

  prove every worked: YearMonth {
    if db.is_valid() and state.share_before(db.shares, (payout, user.id, worked)) is not none {
      shares.any(share => share.due.month == worked)
    }
  }

  shares
}

fn requests_of(db: State, user: User) -> List<Request> {
  claim every payout: YearMonth, worked: YearMonth {
    if succeeds {
      result.sum(it => late_for(payout, worked, it)) == db.minutes_late((payout, user.id, worked))
    }
  }

  own = access.own_requests(db, user).map(row => row.1)
  prove every payout: YearMonth, worked: YearMonth {
    own.sum(it => late_for(payout, worked, it)) == db.minutes_late((payout, user.id, worked))
  } by {
    access.own_rows_add_up(user, db.requests.entries(), it => late_for(payout, worked, it))
  }

  own
}

fn strikes_of(db: State, user: User) -> List<Strike> {
  claim every payout: YearMonth, worked: YearMonth {
    if succeeds {
      result.sum(it => struck_from(payout, worked, it))
        == db.minutes_struck((payout, user.id, worked))
    }
  }

  own = access.own_strikes(db, user).map(row => row.1)
  prove every payout: YearMonth, worked: YearMonth {
    own.sum(it => struck_from(payout, worked, it)) == db.minutes_struck((payout, user.id, worked))
  } by {
    access.own_rows_add_up(user, db.strikes.entries(), it => struck_from(payout, worked, it))
  }

  own
}

// Before the first payout, `State.next_to_pay` would tell whether a colleague has an earlier entry.
fn next_payout(last_paid: YearMonth?, entries: [Entry], today: Date) -> YearMonth {
  if last_paid is some(latest) { return calendar.next(latest) }
  earliest = entries.map(entry => entry.day.year_month()).min() else return today.year_month()
  min(earliest, today.year_month())
}

// Every month that the payout may have their minutes from. Only carried minutes can be struck.
fn OwnRows.months_worked(self) -> List<YearMonth> {
  claim result.all_distinct(month => month) and result.has(@payout)
  claim every share in @last_shares { result.has(share.due.month) }
  claim every request in @requests {
    if request.standing == :approved(@payout) { result.has(request.day.year_month()) }
  }

  carried = @last_shares.map(share => share.due.month)
  late = @requests.filter(it => it.standing == :approved(@payout)).map(it => it.day.year_month())
  Set.of(carried + late + [@payout]).into_list()
}

fn OwnRows.due(self, worked: YearMonth, rate: Rate) -> Due {
  logged = if worked == @payout { @entries.sum(it => logged_in(worked, it)) } else { 0 }
  late = @requests.sum(it => late_for(@payout, worked, it))
  struck = @strikes.sum(it => struck_from(@payout, worked, it))
  minutes = logged + carried_from(worked, @last_shares) + late - struck
  Due { stylist_id: @stylist_id, month: worked, rate, minutes, late, struck }
}

fn logged_in(month: YearMonth, entry: Entry) -> Int {
  if entry.day.year_month() == month and not entry.is_set_aside { entry.minutes } else { 0 }
}

fn carried_from(worked: YearMonth, shares: [Share]) -> Int {
  shares.first_where(share => share.due.month == worked)?.carried() else 0
}

fn late_for(payout: YearMonth, worked: YearMonth, request: Request) -> Int {
  is_for_it = request.standing == :approved(payout) and request.day.year_month() == worked
  if is_for_it { request.minutes } else { 0 }
}

fn struck_from(payout: YearMonth, worked: YearMonth, strike: Strike) -> Int {
  if strike.payout == payout and strike.worked == worked { strike.minutes } else { 0 }
}

// Whether these rows give the same minutes as everyone's do for that stylist.
pub spec fn OwnRows.agree_with(self, db: State) -> Bool {
  @entries.sum(it => logged_in(@payout, it)) == db.minutes_logged(@stylist_id, @payout)
    and every worked: YearMonth {
      key = (@payout, @stylist_id, worked)
      carried_from(worked, @last_shares) == state.minutes_carried(db.shares, key)
        and @requests.sum(it => late_for(@payout, worked, it)) == db.minutes_late(key)
        and @strikes.sum(it => struck_from(@payout, worked, it)) == db.minutes_struck(key)
    }
}
