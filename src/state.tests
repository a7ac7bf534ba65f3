// These tests break each rule in rules.stet on purpose. The mutations never do, so nothing else
// would notice if a rule were weakened or removed.
import ./salon { day }

table role_of(user_id: Str) -> Role {
  "owner"       => :owner
  "ann" or "bo" => :stylist
  else          => :supporter
}

// Returns the name of the rule that stops this user's edit, or none if it's allowed.
fn broken_by(user_id: Str, make_edit: fn(edit State)) -> Text? {
  before = State {}
  var after = copy before
  var tx = saved_state.fake_tx(user_id, Moment.epoch(), role_of(user_id).rank())
  make_edit(edit after)
  saved_state.run_rules(before, after, edit tx)
  tx.broken_rule.map(rule => "{rule.text()}")
}

test "only the owner sets someone else's name" {
  expect broken_by(each("ann", "owner"), db => db.names.put("ann", "Ann")) is none
  expect broken_by("bo", db => db.names.put("ann", "Ann"))
    == "only the owner sets someone else's name"
}

test "only the owner sets the terms" {
  terms = Terms { rate: 2, time_zone: "UTC" }
  expect broken_by("owner", db => db.terms = terms) is none
  expect broken_by(each("ann", "sam", ""), db => db.terms = terms)
    == "only the owner sets the terms"
}

fn put_gift(edit db: State, amount: GiftAmount, growth: Money) {
  db.gifts.put("new", Private("sam", Gift { giver: "Sam", amount, day: day(3, 1) }))
  db.balance += growth
}

test "only the owner records gifts" {
  expect broken_by("owner", db => put_gift(edit db, 5, 5)) is none
  expect broken_by(each("ann", "sam", ""), db => put_gift(edit db, 5, 5))
    == "only the owner records gifts"
}

test "the fund is every gift less every payout, and is never below zero" {
  rule = "the fund is every gift less every payout"
  expect broken_by("owner", db => put_gift(edit db, 5, each(0, 5.01))) == rule
  expect broken_by("owner", db => db.balance += 1) == rule
  expect broken_by("owner", db => db.balance = -1) == "the fund is never below zero"
}
