import server/access_test { Customer }
import server/scenarios { anonymous }
import server/two_worlds
import ./account { joined, signed_in }
import ./main { play }
import ./people { invited }
import ./salon { give, log_minutes }

// This finds each export by itself, and fails if a user can see or change what's another's, or use
// what's only for the owner.
test "each route keeps users apart" with scenarios {
  set_time_limit(5m)
  access_test.run(play, set_up_users, [
    :shared("/_calls/account/join"),
    :shared("/_calls/reset/*"),
    :shared_reply("/_calls/supporters/monthly_totals"),
  ])
}

// The test above lets a `:shared` route send anything. This one plays a scene twice, changing only
// a secret, and fails if any route then sends an outsider something different.
test "only the owner can tell what a member's email address is" with scenarios {
  set_time_limit(5m)
  two_worlds.run(play, worlds => {
    (owner, (bo, _)) = (signed_in("owner"), invited("bo"))
    _ = worlds.secretly_either(
      owner: owner,
      outsiders: [bo, anonymous()],
      () => owner.post_call(Server.people.invite("Ann", "ann@example.com", :supporter)),
      () => owner.post_call(Server.people.invite("Ann", "amy@example.com", :supporter)),
    )
  })
}

// This lists what a supporter may use, so that a route that's added later is refused too.
const not_for_supporters = """
  /_calls/* except /_calls/account/* /_calls/reset/* /_calls/live /_calls/session /_calls/sign_out
  /_calls/supporters/*
  """

// This is called for each of two stylists, on one server.
fn set_up_users(name: Str) -> Customer {
  ((stylist, stylist_id), owner) = (invited(name, :stylist), signed_in("owner"))
  (supporter, signed_out) = (joined("friend-{name}"), joined("old-{name}"))
  expect signed_out.post("/_calls/sign_out", "").status() == 204
  (leaver, leaver_id) = invited("left-{name}", :owner)
  give(owner, 10, stylist_id)
  log_minutes(stylist, 20)
  Customer {
    people: [stylist, copy supporter],
    staff: [copy owner],
    staff_only: [
      "/_calls/gifts/*", "/_calls/history/*", "/_calls/payouts/*", "/_calls/people/*",
      "/_calls/review/*", "/_calls/terms/*",
    ],
    refused: [(signed_out, "/_calls/account/me"), (supporter, not_for_supporters)],
    leavers: [(leaver, owner.new_call(Server.people.set_disabled(leaver_id, true)))],
  }
}
