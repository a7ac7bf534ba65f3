import calls { Seen }
import server/access_test { Customer }
import server/request_search
import server/scenarios { anonymous }
import server/two_worlds
import ./approvals
import ./entries
import ./gifts
import ./history
import ./main { play }
import ./people
import ./requests
import ./review
import ./salon {
  approve_now, ask_for, day, february_is_ready, gift_of, give, id_of, invited, log_minutes,
  open_fund, paying, refreshed, signed_in, striking, stylist, supporter, undoing_newest, uninvited,
}

// This finds each export by itself, and fails if a user can see or change what's another's, or use
// what's only for the owner.
test "each route keeps users apart" with scenarios {
  set_time_limit(5m)
  access_test.run(play_after_payout, set_up_users, [
    :shared("/_calls/account/join"),
    :shared("/_calls/reset/*"),
    :shared_reply("/_calls/supporters/monthly_totals"),
  ])
}

// The proofs say nothing of a call that panics, which this would find.
test "no request panics or breaks a rule" (seed: request_search.Seed) with scenarios {
  set_time_limit(5m)
  request_search.run(play_after_payout, seed, set_up_search)
}

// The first test lets a `:shared` route send anything. These play a scene twice, changing only
// a secret, and fail if any route then sends an outsider something different.
test "only the owner can tell what a member's email address is" with scenarios {
  set_time_limit(5m)
  two_worlds.run(play, worlds => {
    (owner, (bo, _)) = (open_fund(1), invited("bo"))
    _ = worlds.secretly_either(
      owner: owner,
      outsiders: [bo, anonymous()],
      () => owner.post_call(Server.people.invite("Ann", "ann@example.com", :supporter)),
      () => owner.post_call(Server.people.invite("Ann", "amy@example.com", :supporter)),
    )
  })
}

test "only a stylist and the owner can tell that an entry was logged" with scenarios {
  set_time_limit(5m)
  two_worlds.run(play, worlds => {
    (_, ann, bo, sam) = (open_fund(1), stylist("ann"), stylist("bo"), supporter("sam"))
    _ = worlds.secretly(
      owner: ann,
      outsiders: [copy bo, sam, anonymous()],
      () => ann.post_call(Server.entries.log(entries.Details { day: day(2, 20), minutes: 35 })),
    )
    log_minutes(bo, 10)
    _ = bo.post_call(Server.requests.ask(entries.Details { day: day(1, 20), minutes: 10 }))
  })
}

test "only a stylist and the owner can tell that late minutes were asked for, approved or struck"
    with scenarios {
  set_time_limit(5m)
  two_worlds.run(play, worlds => {
    ((owner, ann), bo, sam) = (february_is_ready(), stylist("bo"), supporter("sam"))
    log_minutes(bo, 170, day(2, 20))
    owner.send(paying(owner))
    _ = worlds.secretly(owner: ann, outsiders: [copy bo, sam, anonymous()], () => {
      ann.send(Server.requests.ask(entries.Details { day: day(2, 20), minutes: 35 }))
      approve_now(ann.send(Server.requests.mine())[0])
      owner.post_call(striking(owner, "ann", 5))
    })

    _ = ask_for(bo, 10, day(2, 20))
  })
}

// A forecast that was scaled to the fund would move with each of these.
test "while the fund is short, a stylist can't tell that a colleague logged or that a gift came"
    with scenarios {
  set_time_limit(5m)
  two_worlds.run(play, worlds => {
    ((owner, ann), bo) = (february_is_ready(), stylist("bo"))
    log_minutes(bo, 170, day(2, 20))
    _ = worlds.secretly(owner: ann, outsiders: [bo], () => {
      give(owner, 5)
      ann.post_call(Server.entries.log(entries.Details { day: day(2, 21), minutes: 35 }))
    })
  })
}

test "a payout doesn't reveal whose minutes it paid, or their days or reasons" with scenarios {
  set_time_limit(5m)
  two_worlds.run(play, worlds => {
    ((owner, ann), bo, cy) = (february_is_ready(), stylist("bo"), stylist("cy"))
    haircut = entries.Details { day: day(2, 9), minutes: 40, reason: :second_try }
    _ = worlds.secretly_either(
      owner: bo,
      outsiders: [ann, supporter("sam"), anonymous()],
      () => bo.post_call(Server.entries.log(haircut)),
      () => {
        log_minutes(cy, 25, day(2, 26))
        cy.post_call(Server.entries.log(entries.Details { ..haircut, minutes: 15 }))
      },
    )
    owner.send(paying(owner))
  })
}

test "only its giver and the owner can tell that a gift was made before payday" with scenarios {
  set_time_limit(5m)
  two_worlds.run(play, worlds => {
    (owner, (sam, sam_id), (tia, tia_id)) = (open_fund(1), invited("sam"), invited("tia"))
    _ = worlds.secretly(
      owner: sam,
      outsiders: [tia, stylist("ann"), anonymous()],
      () => owner.post_call(Server.gifts.record(gift_of(80, sam_id))),
    )
    give(owner, 5, tia_id)
  })
}

test "a payout doesn't reveal whose gifts it was paid from" with scenarios {
  set_time_limit(5m)
  two_worlds.run(play, worlds => {
    ((owner, ann), (sam, sam_id), (tia, tia_id)) =
      (february_is_ready(), invited("sam"), invited("tia"))
    give(owner, 5, tia_id)
    _ = worlds.secretly_either(
      owner: sam,
      outsiders: [tia, ann, anonymous()],
      () => owner.post_call(Server.gifts.record(gift_of(80, sam_id))),
      () => {
        give(owner, 30)
        owner.post_call(Server.gifts.record(gift_of(50)))
      },
    )
    owner.send(paying(owner))
  })
}

// The fund covers everyone here. In a short month, a stylist's own fraction depends on the others.
test "a stylist can't tell what another was paid, or whether it was handed over" with scenarios {
  set_time_limit(5m)
  two_worlds.run(play, worlds => {
    ((owner, ann), (bo, bo_id)) = (february_is_ready(), invited("bo", :stylist))
    _ = worlds.secretly_either(
      owner: bo,
      outsiders: [ann],
      () => {
        log_minutes(bo, 40, day(2, 9))
        owner.send(paying(owner))
        owner.post_call(Server.history.hand_over(day(2, 9).year_month(), bo_id))
      },
      () => owner.post_call(paying(owner)),
    )
  })
}

// A stylist can be this outsider too, so it mustn't learn even what a supporter does.
test "someone whom the owner hasn't let in can't tell that anything was given or paid"
    with scenarios {
  set_time_limit(5m)
  two_worlds.run(play, worlds => {
    (owner, ann) = (open_fund(1), stylist("ann"))
    _ = worlds.secretly(owner: ann, outsiders: [uninvited("eve")], () => {
      log_minutes(ann, 30, day(2, 20))
      give(owner, 100)
      owner.post_call(paying(owner))
    })
  })
}

// This lists what a supporter may use, so that a route that's added later is refused too.
const not_for_supporters = """
  /_calls/* except /_calls/account/* /_calls/reset/* /_calls/live /_calls/session /_calls/sign_out
  /_calls/supporters/*
  """

// Both stylists have a payslip before the scene begins. A month is only paid once, so that can't be
// left to `set_up_users`.
fn play_after_payout(scene: fn()) {
  play(() => {
    owner = open_fund(1)
    for i, name in access_test.names { log_minutes(stylist(name), 30 + 17 * i, day(2, 20)) }
    give(owner, 50)
    owner.send(paying(owner))
    scene()
  })
}

// This is called for each of two stylists, on one server.
fn set_up_users(name: Str) -> Customer {
  (user, owner) = (signed_in(name), signed_in("owner"))
  (friend, signed_out) = (supporter("friend-{name}"), supporter("old-{name}"))
  expect signed_out.post("/_calls/sign_out", "").status() == 204
  (leaver, leaver_id) = invited("left-{name}", :owner)
  give(
    owner,
    if name == access_test.names[0] { 123_456.78 } else { 876_543.21 },
    id_of(owner, name),
  )
  log_minutes(user, 20)
  user.send(Server.requests.withdraw(Seen.of(ask_for(user, 11, day(2, 20)))))
  _ = ask_for(user, 12, day(2, 20))
  approve_now(ask_for(user, 13, day(2, 21)))
  owner.send(striking(owner, name, 1))
  _ = owner.send(Server.review.month_log(day(2, 1).year_month()))
  Customer {
    people: [user, copy friend],
    staff: [copy owner],
    staff_only: [
      "/_calls/approvals/*",
      "/_calls/gifts/*",
      "/_calls/history/*",
      "/_calls/payouts/*",
      "/_calls/people/*",
      "/_calls/review/*",
      "/_calls/terms/*",
      "/_calls/strikes/* except /_calls/strikes/mine",
    ],
    refused: [(signed_out, "/_calls/account/me"), (friend, not_for_supporters)],
    leavers: [(leaver, owner.new_call(Server.people.set_disabled(leaver_id, true)))],
  }
}

// The search won't come upon a handover, an approval or a strike that it can undo by chance.
fn set_up_search(name: Str) -> Customer {
  (customer, owner) = (set_up_users(name), signed_in("owner"))
  (february, id) = (day(2, 1).year_month(), id_of(owner, name))
  owner.send(Server.history.hand_over(february, id))
  slips = owner.send(Server.history.sheet(february)).slips
  slip = slips.first_where(it => it.stylist_id == id) else panic("both stylists were paid")
  owner.send(Server.history.undo_handover(Seen.of(slip)))
  owner.send(undoing_newest(owner))
  request = ask_for(signed_in(name), 14, day(2, 22))
  approve_now(request)
  owner.send(Server.approvals.undo(Seen.of(refreshed(owner, request))))
  customer
}
