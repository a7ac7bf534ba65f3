// These tests break each rule in rules.stet on purpose. The mutations never do, so nothing else
// would notice if a rule were weakened or removed.
import ./salon { day }

table role_of(user_id: Str) -> Role {
  "owner"       => :owner
  "ann" or "bo" => :stylist
  else          => :supporter
}

fn entry(
  stylist_id: Str,
  on: Date,
  minutes: Minutes = 20,
  is_set_aside: Bool = false,
) -> Private<Entry> {
  Private(stylist_id, Entry {
    day: on,
    minutes,
    reason: :breaks,
    logged_at: Moment.epoch(),
    is_set_aside,
  })
}

// Ann has logged 20 minutes in March.
fn sample() -> State {
  var db = State {}
  db.entries.insert("march", entry("ann", day(3, 9)))
  db
}

// Returns the name of the rule that stops this user's edit, or none if it's allowed.
fn broken_by(user_id: Str, today: Date = day(4, 2), make_edit: fn(edit State)) -> Text? {
  before = sample()
  var after = copy before
  var tx = saved_state.fake_tx(user_id, today.start_of_day(), role_of(user_id).rank())
  make_edit(edit after)
  saved_state.run_rules(before, after, edit tx)
  tx.broken_rule.map(rule => "{rule.text()}")
}

test "only the owner sets someone else's name" {
  expect broken_by(each("ann", "owner"), db => db.names.put("ann", "Ann")) is none
  expect broken_by("bo", db => db.names.put("ann", "Ann"))
    == "only the owner sets someone else's name"
}

test "only the owner sets the terms" {
  terms = Terms { rate: 2, time_zone: "UTC" }
  expect broken_by("owner", db => db.terms = terms) is none
  expect broken_by(each("ann", "sam", ""), db => db.terms = terms)
    == "only the owner sets the terms"
}

fn put_gift(edit db: State, amount: GiftAmount, growth: Money) {
  db.gifts.put("new", Private("sam", Gift { giver: "Sam", amount, day: day(3, 1) }))
  db.balance += growth
}

test "only the owner records gifts" {
  expect broken_by("owner", db => put_gift(edit db, 5, 5)) is none
  expect broken_by(each("ann", "sam", ""), db => put_gift(edit db, 5, 5))
    == "only the owner records gifts"
}

test "the fund is every gift less every payout, and is never below zero" {
  rule = "the fund is every gift less every payout"
  expect broken_by("owner", db => put_gift(edit db, 5, each(0, 5.01))) == rule
  expect broken_by("owner", db => db.balance += 1) == rule
  expect broken_by("owner", db => db.balance = -1) == "the fund is never below zero"
}

test "only its stylist logs, corrects or deletes an entry" {
  rule = "only its stylist logs, corrects or deletes an entry"
  expect broken_by("ann", db => db.entries.put(each("new", "march"), entry("ann", day(3, 9), 5)))
    is none
  expect broken_by("sam", db => db.entries.put("new", entry("sam", day(3, 9)))) == rule

  other = each("bo", "owner", "")
  expect broken_by(other, db => db.entries.put(each("new", "march"), entry("ann", day(3, 9), 5)))
    == rule
  expect broken_by(other, db => db.entries.put("march", entry(other, day(3, 9)))) == rule
  expect broken_by(other, db => db.entries.remove("march")) == rule

  set_aside = entry("ann", day(3, 9), is_set_aside: true)
  expect (broken_by(other, db => db.entries.put("march", set_aside)) is none) == (other == "owner")
}

test "no entry is dated ahead, or back past a payday" {
  misdated = entry("ann", each(day(4, 3), day(1, 31)))
  expect broken_by("ann", db => db.entries.put(each("new", "march"), misdated))
    == "no entry is dated ahead, or back past a payday"
}
