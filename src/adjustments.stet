// What puts a month right after it's been paid out, and how those rows are found.
part of state

// An approval names the payout that takes it in. It's final once that month is paid out.
pub type Standing = waiting | withdrawn | declined | approved(payout: YearMonth)

// Late minutes that a stylist has asked for. Each decision or undo adds 1 to `revision`, so that a
// screen from before it can be told from one that's up to date.
pub data Request {
  day: Date,
  minutes: Minutes,
  reason: Reason,
  asked_at: Moment,
  standing: Standing = :waiting,
  revision: Int = 0,
} where not (standing is :approved(payout) and payout <= day.year_month())

// Whether it counts toward the most that its day can hold.
pub fn Request.takes_room(self) -> Bool { @standing is :waiting | :approved(_) }

pub fn Request.with_standing(self, standing: Standing) -> Request {
  Request { ..self, standing, revision: @revision + 1 }
}

pub type RequestIndexes {
  pub stylist: store.Index<Text>,
  payout: store.Index<YearMonth>,
  workday: store.Index<(Text, Date)>,  // This would show appointments, so it isn't `pub`.
}

pub RequestIndexes is store.Indexes<Text, Private<Request>> {
  fn add_keys(edit self, _id: Text, request: Private<Request>) {
    @stylist.add(request.owner)
    if request.read_for_index(@payout).standing is :approved(month) { @payout.add(month) }
    @workday.add((request.owner, request.read_for_index(@workday).day))
  }
}

pub type Requests = store.Table<Text, Private<Request>, store.InMemory, RequestIndexes>

// Unpaid minutes that the owner has struck. Like an approval, it names the payout that takes it in.
pub data Strike {
  worked: YearMonth,
  payout: YearMonth,
  minutes: Size,
  reason: StrikeReason,
  struck_on: Date,
} where minutes >= 1 and worked < payout

pub fn State.last_paid(self) -> YearMonth? {
  claim if result is some(latest) { @is_paid(latest) }
  claim every month: YearMonth {
    if @is_paid(month) { result is some(latest) and month <= latest }
  }

  [latest] = @payouts.all().reversed().limit(1).keys() else return none
  latest
}

// The payout that would take in an approval or a strike that's made now.
pub fn State.taking_payout(self) -> YearMonth {
  claim result.plus_months(-1) is some(last) and @is_paid(last) and not @is_paid(result)

  calendar.next(@last_paid() else panic("there's nothing to put right before the first payout"))
}

// The late minutes that this month's payout takes in, by the share that they join.
pub fn State.late_in(self, month: YearMonth, reader_for: fn(Str) -> Reader) -> Map<ShareKey, Size> {
  claim every key: ShareKey {
    (payout, _, _) = key
    if payout == month { (result.get(key) else 0) == @minutes_late(key) }
  }

  claim every (payout, _, worked), _ in result { payout == month and worked < month }

  var totals = Map<ShareKey, Size>()
  approved = @approved_for(month)
  for at, stored in approved {
    invariant every key: ShareKey {
      (totals.get(key) else 0) == approved[..at].sum(it => late_for(key, it))
    }

    invariant every (payout, _, worked), _ in totals { payout == month and worked < month }

    request = opened(stored, reader_for)
    totals.get_or_insert((month, stored.owner, request.day.year_month()), 0) += request.minutes
  }

  totals
}

fn State.approved_for(self, month: YearMonth) -> List<Private<Request>> {
  claim every request in result { payout_of_request(request) == month }
  claim every key: ShareKey {
    (payout, _, _) = key
    if payout == month { result.sum(it => late_for(key, it)) == @minutes_late(key) }
  }

  rows = @requests.all_with_key(it => it.payout, month).to_list()
  proof are_the_rows(@requests.entries(), rows, it => payout_of_request(it) == month)
  rows.map(row => row.1)
}

// All the minutes that have been struck, by the share that they leave.
pub fn State.struck_totals(self, reader_for: fn(Str) -> Reader) -> Map<ShareKey, Size> {
  claim every key: ShareKey { (result.get(key) else 0) == @minutes_struck(key) }

  var totals = Map<ShareKey, Size>()
  rows = @strikes.all().to_list()
  for at, (_, stored) in rows {
    invariant every key: ShareKey {
      (totals.get(key) else 0) == rows[..at].sum(row => struck_for(key, row.1))
    }

    strike = opened(stored, reader_for)
    totals.get_or_insert((strike.payout, stored.owner, strike.worked), 0) += strike.minutes
  }

  totals
}

// Only the server can make a `User`, so nobody can ask about someone else's day.
pub fn State.own_requests_on(self, user: User, day: Date) -> List<Private<Request>> {
  @requests_on(user.id, day)
}

fn State.requests_on(self, stylist_id: Text, day: Date) -> List<Private<Request>> {
  claim result.sum(room_taken) == @minutes_asked(stylist_id, day)
  claim every request in result { request.owner == stylist_id }

  rows = @requests.all_with_key(it => it.workday, (stylist_id, day)).to_list()
  proof are_the_rows(@requests.entries(), rows, it => is_asked_on(stylist_id, day, it))
  rows.map(row => row.1)
}
