// What puts a month right after it's been paid out, and how those rows are found.
part of state

// An approval names the payout that takes it in. It's final once that month is paid out.
pub type Standing = waiting | withdrawn | declined | approved(payout: YearMonth)

// Late minutes that a stylist has asked for. Each decision or undo adds 1 to `revision`, so that a
// screen from before it can be told from one that's up to date.
pub data Request {
  day: Date,
  minutes: Minutes,
  reason: Reason,
  asked_at: Moment,
  standing: Standing = :waiting,
  revision: Int = 0,
} where not (standing is :approved(payout) and payout <= day.year_month())

// Whether it counts toward the most that its day can hold.
pub fn Request.takes_room(self) -> Bool { @standing is :waiting | :approved(_) }

pub fn Request.with_standing(self, standing: Standing) -> Request {
  Request { ..self, standing, revision: @revision + 1 }
}

pub type RequestIndexes {
  pub stylist: store.Index<Text>,
  workday: store.Index<(Text, Date)>,  // This would show appointments, so it isn't `pub`.
}

pub RequestIndexes is store.Indexes<Text, Private<Request>> {
  fn add_keys(edit self, _id: Text, request: Private<Request>) {
    @stylist.add(request.owner)
    @workday.add((request.owner, request.read_for_index(@workday).day))
  }
}

pub type Requests = store.Table<Text, Private<Request>, store.InMemory, RequestIndexes>

pub fn State.last_paid(self) -> YearMonth? {
  claim if result is some(latest) { @is_paid(latest) }
  claim every month: YearMonth {
    if @is_paid(month) { result is some(latest) and month <= latest }
  }

  [latest] = @payouts.all().reversed().limit(1).keys() else return none
  latest
}

// Only the server can make a `User`, so nobody can ask about someone else's day.
pub fn State.own_requests_on(self, user: User, day: Date) -> List<Private<Request>> {
  @requests_on(user.id, day)
}

fn State.requests_on(self, stylist_id: Text, day: Date) -> List<Private<Request>> {
  claim result.sum(room_taken) == @minutes_asked(stylist_id, day)
  claim every request in result { request.owner == stylist_id }

  rows = @requests.all_with_key(it => it.workday, (stylist_id, day)).to_list()
  proof are_the_rows(@requests, rows, it => is_asked_on(stylist_id, day, it))
  rows.map(row => row.1)
}
