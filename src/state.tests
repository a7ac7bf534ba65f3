import ./salon { day }

// These tests break each rule in rules.stet on purpose. The mutations never do, so nothing else
// would notice if a rule were weakened or removed.

table role_of(user_id: Str) -> Role {
  "owner"       => :owner
  "ann" or "bo" => :stylist
  else          => :supporter
}

fn entry(
  stylist_id: Str,
  on: Date,
  minutes: Minutes = 20,
  is_set_aside: Bool = false,
) -> Private<Entry> {
  Private(stylist_id, Entry {
    day: on,
    minutes,
    reason: :breaks,
    logged_at: Moment.epoch(),
    is_set_aside,
  })
}

// February's payout left Ann 6 minutes short, and she has logged 20 in March. There's $16 left.
fn sample() -> State {
  var db = State {}
  db.gifts.insert("first", Private("", Gift { giver: "Tip jar", amount: 20, day: day(2, 1) }))
  db.balance = 20
  db.entries.insert("february", entry("ann", day(2, 9), 10))
  put_payout(edit db, 2, [(2, 10, 4)])
  db.entries.insert("march", entry("ann", day(3, 9)))
  db
}

fn month(number: Int) -> YearMonth { day(number, 1).year_month() }

// Pays Ann a dollar a minute. Each line is the month worked, the minutes owed and the minutes paid.
fn put_payout(edit db: State, number: Int, lines: [(Int, Int, Int)]) {
  shares = lines.map(((worked, minutes, paid)) => anns_share(worked, minutes, paid))
  put_totals(edit db, number, shares)
  put_shares(edit db, number, shares)
}

fn anns_share(worked: Int, minutes: Int, paid: Int) -> Share {
  Share { due: sharing.Due { stylist_id: "ann", month: month(worked), rate: 1, minutes }, paid }
}

fn put_totals(edit db: State, number: Int, shares: [Share]) {
  amount = shares.sum(it => it.amount())
  db.payouts.put(month(number), Payout {
    paid_on: day(4, 2),
    fund: max(db.balance, amount),  // A Payout can't say that it overspent.
    amount,
    minutes_logged: shares.sum(it => if it.due.month == month(number) {
      it.due.minutes
    } else {
      it.due.late - it.due.struck
    }),
    minutes_covered: shares.sum(it => it.paid),
    minutes_carried: shares.sum(it => it.carried()),
  })
}

fn put_shares(edit db: State, number: Int, shares: [Share]) {
  for share in shares {
    db.shares.put((month(number), "ann", share.due.month), Private("ann", share))
    db.balance -= share.amount()
  }
}

// Returns the name of the rule that stops this user's edit, or none if it's allowed.
fn broken_by(
  user_id: Str,
  today: Date = day(4, 2),
  rate: Rate? = 1,
  make_edit: fn(edit State),
) -> Text? {
  var before = sample()
  before.terms = rate.map(it => Terms { rate: it, time_zone: "UTC" })
  broken_from(before, user_id, today, make_edit)
}

fn broken_from(before: State, user_id: Str, today: Date, make_edit: fn(edit State)) -> Text? {
  var after = copy before
  var tx = saved_state.fake_tx(user_id, today.start_of_day(), role_of(user_id).rank())
  make_edit(edit after)
  saved_state.run_rules(before, after, edit tx)
  tx.broken_rule.map(rule => "{rule.text()}")
}

test "only the owner sets someone else's name" {
  expect broken_by(each("ann", "owner"), db => db.names.put("ann", "Ann")) is none
  expect broken_by("bo", db => db.names.put("ann", "Ann"))
    == "only the owner sets someone else's name"
}

test "only an owner sends an invitation, in their own name, or clears one that has ended" {
  rule = "only an owner sends an invitation, in their own name, or clears one that has ended"
  expect broken_by("ann", db => db.invitations.put("sam", :sent_by("ann"))) == rule
  expect broken_by("owner", db => db.invitations.put("sam", :sent_by("kim"))) == rule

  var before = sample()
  before.invitations.put("sam", :ended)
  expect broken_from(before, "owner", day(4, 2), db => _ = db.invitations.remove("sam")) is none
  expect broken_from(before, each("sam", ""), day(4, 2), db => _ = db.invitations.remove("sam"))
    == rule
}

// These changes are made with no members at all.
test "an invitation ends once its sender is disabled or isn't an owner" {
  var before = sample()
  before.invitations.put("sam", :sent_by("kim"))
  expect broken_from(before, "owner", day(4, 2), db => db.invitations.put("sam", :ended)) is none
  expect broken_from(before, "owner", day(4, 2), _ => {})
    == "an invitation ends once its sender is disabled or isn't an owner"
}

test "only the owner sets the terms" {
  terms = Terms { rate: 2, time_zone: "UTC" }
  expect broken_by("owner", db => db.terms = terms) is none
  expect broken_by(each("ann", "sam", ""), db => db.terms = terms)
    == "only the owner sets the terms"
}

fn put_gift(edit db: State, amount: GiftAmount, growth: Money) {
  db.gifts.put("new", Private("sam", Gift { giver: "Sam", amount, day: day(3, 1) }))
  db.balance += growth
}

test "only the owner records gifts" {
  expect broken_by("owner", db => put_gift(edit db, 5, 5)) is none
  expect broken_by(each("ann", "sam", ""), db => put_gift(edit db, 5, 5))
    == "only the owner records gifts"
}

test "the fund is every gift less every payout, and is never below zero" {
  rule = "the fund is every gift less every payout"
  expect broken_by("owner", db => put_gift(edit db, 5, each(0, 5.01))) == rule
  expect broken_by("owner", db => db.balance += 1) == rule
  expect broken_by("owner", db => db.balance = -1) == "the fund is never below zero"
}

test "only its stylist logs, corrects or deletes an entry" {
  rule = "only its stylist logs, corrects or deletes an entry"
  expect broken_by("ann", db => db.entries.put(each("new", "march"), entry("ann", day(3, 9), 5)))
    is none
  expect broken_by("sam", db => db.entries.put("new", entry("sam", day(3, 9)))) == rule

  other = each("bo", "owner", "")
  expect broken_by(other, db => db.entries.put(each("new", "march"), entry("ann", day(3, 9), 5)))
    == rule
  expect broken_by(other, db => db.entries.put("march", entry(other, day(3, 9)))) == rule
  expect broken_by(other, db => db.entries.remove("march")) == rule

  set_aside = entry("ann", day(3, 9), is_set_aside: true)
  expect (broken_by(other, db => db.entries.put("march", set_aside)) is none) == (other == "owner")
}

test "only the owner makes a set-aside entry count again" {
  rule = "only the owner makes a set-aside entry count again"
  by = each("ann", "owner")
  var before = sample()
  before.entries.put("march", entry(by, day(3, 9), is_set_aside: true))
  (as_it_was, corrected) = (entry(by, day(3, 9)), entry(by, day(3, 9), 5))
  expect broken_from(before, "owner", day(4, 2), db => db.entries.put("march", as_it_was)) is none
  expect broken_from(before, by, day(4, 2), db => db.entries.put("march", corrected)) == rule
  expect (broken_from(before, by, day(4, 2), db => db.entries.put("march", as_it_was)) == rule)
    == (by == "ann")

  still_aside = entry(by, day(3, 9), 5, is_set_aside: true)
  expect broken_from(before, by, day(4, 2), db => db.entries.put("march", still_aside)) is none
}

test "no change raises a stylist's day above 480 minutes" {
  rule = "no change raises a stylist's day above 480 minutes"
  (full, overfull) = (day(4, 1), day(3, 10))
  var before = sample()
  for (id, minutes) in [("a", 240), ("b", 200), ("c", 30)] {
    before.entries.insert(id, entry("ann", full, minutes, is_set_aside: id == "b"))
  }

  for id in ["x", "y", "z"] { before.entries.insert(id, entry("ann", overfull, 230)) }
  for (id, row, is_allowed) in [
    ("new", entry("ann", full, 10), true),
    ("new", entry("ann", full, 11), false),
    ("new", entry("bo", full, 240), true),
    ("c", entry("ann", full, 40), true),
    ("c", entry("ann", full, 41), false),
    ("march", entry("ann", full, 11), false),
    ("new", entry("ann", overfull, 1), false),
    ("x", entry("ann", overfull, 229), true),
    ("x", entry("ann", overfull, 231), false),
    ("x", entry("ann", day(3, 11), 240), true),
  ] {
    broken = broken_from(before, row.owner, day(4, 2), db => db.entries.put(id, row))
    expect if is_allowed { broken is none } else { broken == rule }
  }

  set_aside = entry("ann", overfull, 230, is_set_aside: true)
  expect broken_from(before, "owner", day(4, 2), db => db.entries.put("x", set_aside)) is none
}

// This won't compile once an entry has another field, so that someone asks if it could name a
// child.
test "an entry is only a day, a number of minutes and a reason from a list" {
  stored = entry("ann", day(3, 9))
  Entry { day: _, minutes: _, reason, logged_at: _, is_set_aside: _, is_corrected: _ } =
    inside(stored) else never
  expect Reason.all.has(reason)
}

test "no entry is dated ahead, or back past a payday" {
  misdated = entry("ann", each(day(4, 3), day(1, 31)))
  expect broken_by("ann", db => db.entries.put(each("new", "march"), misdated))
    == "no entry is dated ahead, or back past a payday"
}

const no_entry: Private<Entry>? = none

// Returns the rule that stops Ann's entry in March from being replaced with this, on that day.
fn broken_by_replacing(was: Private<Entry>?, with_this: Private<Entry>?, today: Date) -> Text? {
  var before = sample()
  before.entries.remove("march")
  if was is some(row) { before.entries.put("march", row) }
  broken_from(before, "ann", today, db => {
    if with_this is some(row) { db.entries.put("march", row) } else { db.entries.remove("march") }
  })
}

test "only the owner changes what a closed month counts" {
  rule = "only the owner changes what a closed month counts"
  (march, april) = (some(entry("ann", day(3, 9))), some(entry("ann", day(4, 1))))
  (lowered, set_aside) = (entry("ann", day(3, 9), 5), entry("ann", day(3, 9), is_set_aside: true))
  for (was, now) in [
    (no_entry, march),
    (march, no_entry),
    (march, april),
    (april, march),
    (march, some(lowered)),
    (march, some(set_aside)),
  ] {
    expect broken_by_replacing(was, now, day(4, 2)) is none
    expect broken_by_replacing(was, now, day(4, 3)) == rule
  }

  expect broken_by_replacing(march, none, each(day(5, 1), day(4, 30))) == rule
  expect broken_by("owner", today: day(4, 6), db => db.entries.put("march", set_aside)) is none
  expect broken_by(
    "owner",
    today: day(4, 3),
    db => db.entries.put("new", entry("owner", day(3, 9))),
  ) == rule
}

test "a closed month keeps its entries, which freeze at payday" {
  rule = "a closed month keeps its entries, which freeze at payday"
  march = some(entry("ann", day(3, 9), is_set_aside: true))
  april = some(entry("ann", day(4, 1), is_set_aside: true))
  for (was, now) in [(no_entry, march), (march, no_entry), (march, april), (april, march)] {
    expect broken_by_replacing(was, now, day(4, 2)) is none
    expect broken_by_replacing(was, now, day(4, 3)) == rule
  }

  lowered = entry("ann", day(3, 9), 5, is_set_aside: true)
  expect broken_by_replacing(march, lowered, day(4, 4)) is none
  expect broken_by_replacing(march, lowered, day(4, 5)) == rule
}

test "last month stays closed once it has closed" {
  west = Terms { rate: 1, time_zone: "Pacific/Honolulu" }
  expect broken_by("owner", today: day(4, each(2, 4)), db => db.terms = west) is none
  expect broken_by("owner", today: day(4, 3), db => db.terms = west)
    == "last month stays closed once it has closed"

  var before = sample()
  before.terms = Terms { ..west, date_reached: day(4, 3) }
  expect broken_from(before, "ann", day(4, 3), db => db.entries.remove("march"))
    == "only the owner changes what a closed month counts"
}

fn pay_march(edit db: State) { put_payout(edit db, 3, [(2, 6, 6), (3, 20, 10)]) }

test "months are paid out in order, once they've ended" {
  rule = "months are paid out in order, once they've ended"
  expect broken_by("owner", pay_march) is none
  expect broken_by("", today: day(4, 5), pay_march) is none
  expect broken_by(each("", "ann"), today: day(4, 4), pay_march) == rule
  expect broken_by("owner", today: day(3, 31), pay_march) == rule
  expect broken_by("owner", today: day(6, 1), db => put_payout(edit db, each(1, 4), [])) == rule
}

test "the first payout is for the month of the earliest entry" {
  var before = State { terms: Terms { rate: 1, time_zone: "UTC" } }
  rule = "months are paid out in order, once they've ended"
  expect broken_from(before, "owner", day(6, 1), db => put_payout(edit db, 2, [])) == rule

  before.entries.insert("a", entry("ann", day(3, 1)))
  before.entries.insert("b", entry("ann", day(2, 28)))
  expect broken_from(before, "owner", day(6, 1), db => put_payout(edit db, 2, [(2, 20, 0)])) is none
  expect broken_from(before, "owner", day(6, 1), db => put_payout(edit db, 3, [(3, 20, 0)])) == rule
  expect broken_from(before, "owner", day(6, 1), db => put_payout(edit db, 1, [])) == rule
}

test "an entry that a change of time zone left in next month doesn't make that the next to pay" {
  var db = State {}
  db.entries.insert("a", entry("ann", day(4, 1)))
  expect db.next_to_pay(day(3, 31)) == month(3)
  expect db.next_to_pay(day(9, 1)) == month(4)
}

test "a payout never changes, and nor do its entries" {
  expect broken_by("owner", db => put_shares(edit db, 2, [
    each(anns_share(2, 10, 0), anns_share(1, 5, 0)),
  ])) == "a payout never changes"
  expect broken_by("owner", db => db.payouts.remove(month(2))) is not none

  rule = "a month's entries never change once it's paid out"
  expect broken_by("ann", db => db.entries.remove("february")) == rule
  expect broken_by("ann", today: day(3, 2), db => db.entries.put("new", entry("ann", day(2, 9))))
    == rule
}

test "no minute is lost or paid twice" {
  rule = "no minute is lost or paid twice"
  expect broken_by("owner", db => put_payout(edit db, 3, [each((2, 6, 6), (3, 20, 10))])) == rule
  expect broken_by("owner", db => put_payout(edit db, 3, [(2, 10, 10), (3, 20, 0)])) == rule
}

test "a payout can't skip older minutes, hold money back or exceed the fund" {
  (february, march) = each((0, 16), (6, 9), (6, 11))
  expect broken_by("owner", db => put_payout(edit db, 3, [(2, 6, february), (3, 20, march)]))
    == "the oldest minutes are paid first, and a short month is scaled equally"
}

// Pays March fairly, given these rates for February's carried minutes and for March's own.
fn pay_march_at(edit db: State, carried_rate: Rate, new_rate: Rate) {
  shares = sharing.share_out(db.balance, [
    sharing.Due { stylist_id: "ann", month: month(2), rate: carried_rate, minutes: 6 },
    sharing.Due { stylist_id: "ann", month: month(3), rate: new_rate, minutes: 20 },
  ])

  put_totals(edit db, 3, shares)
  put_shares(edit db, 3, shares)
}

test "new minutes get the owner's rate, and earlier ones get their month's" {
  rule = "new minutes get the owner's rate, and earlier ones get their month's"
  expect broken_by("owner", rate: 2, db => pay_march_at(edit db, 1, 2)) is none
  expect broken_by("owner", rate: 2, db => pay_march_at(edit db, 1, each(1, 2.01))) == rule
  expect broken_by("owner", rate: 2, db => pay_march_at(edit db, each(0.99, 2), 2)) == rule
  expect broken_by("owner", rate: none, pay_march) == rule
}

fn misreport(edit db: State, slip: fn(edit Payout)) {
  pay_march(edit db)
  _ = db.payouts.update(month(3), slip)
}

test "a payout's totals are those of its shares and its fund" {
  rule = "a payout's totals are those of its shares"
  error = each(-1, 1)
  expect broken_by("owner", db => misreport(edit db, it => it.amount -= 0.01)) == rule
  expect broken_by("owner", db => misreport(edit db, it => it.minutes_logged += error)) == rule
  expect broken_by("owner", db => misreport(edit db, it => it.minutes_covered += error)) == rule
  expect broken_by("owner", db => misreport(edit db, it => it.minutes_carried += error)) == rule
  expect broken_by("owner", db => misreport(edit db, it => it.fund += 0.01))
    == "a payout records the fund that it was paid from"
}

// Pays March, and then rewrites its share for February's minutes, which stays under Ann's key.
fn misfile(edit db: State, owner: Str, stylist_id: Str, worked: Int) {
  pay_march(edit db)
  due = sharing.Due { stylist_id, month: month(worked), rate: 1, minutes: 6 }
  db.shares.put((month(3), "ann", month(2)), Private(owner, Share { due, paid: 6 }))
}

test "a share's key, owner and due name the same stylist and the same month" {
  expect broken_by("owner", db => misfile(edit db, "ann", "ann", 2)) is none

  (owner, stylist_id, worked) =
    each(("bo", "ann", 2), ("ann", "bo", 2), ("bo", "bo", 2), ("ann", "ann", 1))
  expect broken_by("owner", db => misfile(edit db, owner, stylist_id, worked))
    == "a share is filed under its stylist and month"
}

test "a payout has no share for a later month" {
  expect broken_by("owner", db => put_payout(edit db, 3, [(2, 6, 6), (3, 20, 10), (4, 0, 0)]))
    == "a share is filed under its stylist and month"
}

test "rows that are already saved are tested too" {
  var before = State { balance: 4 }
  put_shares(edit before, 2, [anns_share(2, 10, 4)])  // It belongs to no payout.
  expect broken_from(before, "owner", day(4, 2), _ => {})
    == "every share is filed under its stylist and month"
}

test "only the owner hands over pay" {
  key = (month(2), "ann")
  handover = Handover { day: day(4, 2), id: "a" }
  expect broken_by("owner", db => db.handovers.put(key, handover)) is none
  expect broken_by("ann", db => db.handovers.put(key, handover)) == "only the owner hands over pay"
}

fn request(
  stylist_id: Str,
  standing: Standing = :waiting,
  minutes: Minutes = 5,
  on: Date = day(2, 9),
) -> Private<Request> {
  Private(stylist_id, Request {
    day: on,
    minutes,
    reason: :breaks,
    asked_at: Moment.epoch(),
    standing,
  })
}

// Returns the rule that stops this user from replacing a request of Ann's, which stood as `was`.
fn broken_by_request(user_id: Str, was: Standing, with_this: Private<Request>?) -> Text? {
  var before = sample()
  before.requests.put("late", request("ann", was))
  broken_from(before, user_id, day(4, 2), db => {
    if with_this is some(row) { db.requests.put("late", row) } else { db.requests.remove("late") }
  })
}

test "only its stylist makes or withdraws a request, and nobody rewrites it" {
  rule = "only its stylist makes or withdraws a request, and nobody rewrites it"
  expect broken_by("ann", db => db.requests.put("new", request("ann"))) is none
  expect broken_by_request("ann", :waiting, request("ann", :withdrawn)) is none
  expect broken_by_request("ann", :approved(month(3)), request("ann", :withdrawn)) == rule
  expect broken_by("sam", db => db.requests.put("new", request("sam"))) == rule
  for other in ["bo", "owner", ""] {
    expect broken_by(other, db => db.requests.put("new", request("ann"))) == rule
    expect broken_by_request(other, :waiting, request("ann", :withdrawn)) == rule
  }

  for anyone in ["ann", "owner"] {
    expect broken_by_request(anyone, :waiting, none) == rule
    for row in [request("bo"), request("ann", minutes: 6), request("ann", on: day(2, 8))] {
      expect broken_by_request(anyone, :waiting, row) == rule
    }
  }
}

test "only the owner decides a request" {
  (was, now) = each(
    (Standing.waiting, Standing.declined),
    (Standing.waiting, Standing.approved(month(3))),
    (Standing.approved(month(3)), Standing.waiting),
  )
  expect broken_by_request("owner", was, request("ann", now)) is none
  expect broken_by_request(each("ann", "bo", "sam", ""), was, request("ann", now))
    == "only the owner decides a request"
}

test "a request that's declined or withdrawn never changes" {
  expect broken_by_request("owner", each(Standing.declined, Standing.withdrawn), request("ann"))
    == "a request that's declined or withdrawn never changes"
}

test "a request is for one of the last three months paid" {
  var before = sample()
  for number in 3..=5 { put_payout(edit before, number, []) }
  for number in 1..=6 {
    row = request("ann", on: day(number, 1))
    broken = broken_from(before, "ann", day(7, 4), db => db.requests.put("new", row))
    expect (broken is none) == (3 <= number <= 5)
    expect broken is none or broken == "a request is for one of the last three months paid"
  }
}

test "no request raises a stylist's day above 480 minutes" {
  var before = sample()
  for id, standing in [Standing.waiting, :approved(month(3)), :declined, :withdrawn] {
    before.requests.put("{id}", request("ann", standing, 200))
  }

  (fitting, too_long) = (request("ann", minutes: 70), request("ann", minutes: 71))
  expect broken_from(before, "ann", day(4, 2), db => db.requests.put("new", fitting)) is none
  expect broken_from(before, "ann", day(4, 2), db => db.requests.put("new", too_long))
    == "no request raises a stylist's day above 480 minutes"
}

// As with an entry, this won't compile once a request has another field.
test "a request has no free text" {
  stored = request("ann")
  Request { day: _, minutes: _, reason, asked_at: _, standing: _, revision: _ } =
    inside(stored) else never
  expect Reason.all.has(reason)
}

test "an approval is for the next payout, which makes it final" {
  rule = "an approval is for the next payout, which makes it final"
  expect broken_by_request("owner", :waiting, request("ann", :approved(month(4)))) == rule

  var before = sample()
  put_payout(edit before, 3, [])
  before.requests.put("taken in", request("ann", :approved(month(3))))
  before.requests.put("waiting", request("ann"))
  (id, standing) = each(
    ("taken in", Standing.waiting),
    ("taken in", Standing.approved(month(4))),
    ("waiting", Standing.approved(month(3))),
  )
  row = request("ann", standing)
  expect broken_from(before, "owner", day(4, 2), db => db.requests.put(id, row)) == rule
}

// Five late minutes for that month have been approved, and the rate has been doubled. Returns the
// rule that stops a fair payout for March with this due for them.
fn broken_by_late(worked: Int, rate: Rate, minutes: Size, late: Size) -> Text? {
  var before = sample()
  before.terms = Terms { rate: 2, time_zone: "UTC" }
  before.requests.put("late", request("ann", :approved(month(3)), on: day(worked, 9)))
  var dues: List<Due> = [
    Due { stylist_id: "ann", month: month(worked), rate, minutes, late },
    Due { stylist_id: "ann", month: month(3), rate: 2, minutes: 20 },
  ]
  if worked != 2 {
    dues.push(Due { stylist_id: "ann", month: month(2), rate: 1, minutes: 6 })
  }

  shares = sharing.share_out(before.balance, dues.filter(it => it.minutes > 0))
  broken_from(before, "owner", day(4, 2), db => {
    put_totals(edit db, 3, shares)
    put_shares(edit db, 3, shares)
  })
}

test "a payout takes in just the late minutes that were approved, at their month's rate" {
  expect broken_by_late(2, 1, 11, 5) is none and broken_by_late(1, 2, 5, 5) is none
  for (worked, rate, minutes, late) in [(2, 1, 6, 0), (2, 1, 11, 0), (2, 1, 12, 5), (1, 2, 0, 0)] {
    expect broken_by_late(worked, Money.units(rate * 100), minutes, late)
      == "no minute is lost or paid twice"
  }

  rule = "new minutes get the owner's rate, and earlier ones get their month's"
  expect broken_by_late(2, 2, 11, 5) == rule and broken_by_late(1, 1, 5, 5) == rule
}

// February's payout carried 6 of Ann's minutes, and none of Bo's.
fn strike(minutes: Size, payout: Int = 3, stylist_id: Str = "ann") -> Private<Strike> {
  Private(stylist_id, Strike {
    worked: month(2),
    payout: month(payout),
    minutes,
    reason: :logged_twice,
    struck_on: day(4, 1),
  })
}

fn with_strike(minutes: Size) -> State {
  var db = sample()
  db.terms = Terms { rate: 1, time_zone: "UTC" }
  db.strikes.put("first", strike(minutes))
  db
}

test "only the owner strikes minutes, or undoes that" {
  by = each("owner", "ann", "sam", "")
  rule: Text? = if by == "owner" { none } else { "only the owner strikes minutes" }
  expect broken_by(by, db => db.strikes.put("new", strike(1))) == rule
  expect broken_from(with_strike(1), by, day(4, 2), db => db.strikes.remove("first")) == rule
}

test "a strike is for the next payout, which makes it final" {
  rule = "a strike is for the next payout, which makes it final"
  expect broken_by("owner", db => db.strikes.put("new", strike(1, payout: 4))) == rule

  var before = with_strike(1)
  put_payout(edit before, 3, [])
  expect broken_from(before, "owner", day(4, 2), db => db.strikes.remove("first")) == rule
  expect broken_from(
    before,
    "owner",
    day(4, 2),
    db => db.strikes.put(each("first", "new"), strike(2)),
  ) == rule
}

test "no more is struck than the last payout carried" {
  var before = with_strike(4)
  before.requests.put("late", request("ann", :approved(month(3))))
  expect broken_from(before, "owner", day(4, 2), db => db.strikes.put("new", strike(2))) is none
  row = each(strike(3), strike(1, stylist_id: "bo"))
  expect broken_from(before, "owner", day(4, 2), db => db.strikes.put("new", row))
    == "no more is struck than the last payout carried"
}

test "a payout takes in just what was struck, even if that leaves nothing" {
  (minutes, struck) = each((0, 6), (0, 0), (6, 0), (1, 6))
  dues: List<Due> = [
    Due { stylist_id: "ann", month: month(2), rate: 1, minutes, struck },
    Due { stylist_id: "ann", month: month(3), rate: 1, minutes: 20 },
  ]
  shares = sharing.share_out(16, dues.filter(it => it.minutes + it.struck > 0))
  broken = broken_from(with_strike(6), "owner", day(4, 2), db => {
    put_totals(edit db, 3, shares)
    put_shares(edit db, 3, shares)
  })

  expect if (minutes, struck) == (0, 6) {
    broken is none
  } else {
    broken == "no minute is lost or paid twice"
  }
}

// As with an entry, this won't compile once a strike has another field.
test "a strike has no free text" {
  stored = strike(1)
  Strike { worked: _, payout: _, minutes: _, reason, struck_on: _ } = inside(stored) else never
  expect StrikeReason.all.has(reason)
}
