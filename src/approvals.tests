import test_tabs { css }
import server/scenarios { TestClient }
import ./history
import ./main { play }
import ./requests
import ./salon {
  approve_now, ask_for, coverage, day, has_left, last_pay, log_minutes, nearly_full_day, paid_march,
  refreshed, rows_of, set_rate, signed_in, skip_to,
}

with scenarios

test "the owner sees a request beside that day's entries, and declines it" with test_tabs {
  play(() => {
    nearly_full_day()
    ann = signed_in("ann")
    tab = signed_in("owner").open_tab("/overview")
    expect tab.is_visible("No requests for late minutes are waiting for you.")
    _ = ask_for(ann, 40, day(3, 10))
    tab.reload()
    expect tab.is_visible("1 request for late minutes is waiting for you.")
    tab.click("See the requests")
    expect rows_of(tab, "Waiting requests")[0]
      .starts_with("ann | ann@example.com | Mar 10, 2027 | Long breaks | 40 | ")
    expect tab.texts(css(".same-day li"))
      == ["240 logged: Long breaks", "200 logged: Long breaks Not counted"]
    expect ask_for(ann, 1, day(3, 10)) fails e and e.message == has_left(0)

    tab.click("Decline ann@example.com's 40 minutes on Mar 10")
    tab.click("Decline it")
    expect tab.is_visible("No requests are waiting.")
    expect rows_of(tab, "Earlier requests")
      == ["ann | ann@example.com | Mar 10, 2027 | Long breaks | 40 | Declined"]

    _ = ask_for(ann, 40, day(3, 10))
    tab.reload()
    expect tab.texts(css(".same-day li"))[2..] == ["40 asked for: Long breaks Declined"]
    expect ann.send(Server.requests.mine()).map(it => it.status) == [:waiting, :declined]
  })
}

test "a request that has been withdrawn can't be declined, nor the other way round" {
  play(() => {
    paid_march(100)
    (owner, ann) = (signed_in("owner"), signed_in("ann"))
    (first, second) = (Seen.of(ask_for(ann, 10)), Seen.of(ask_for(ann, 20)))
    ann.send(Server.requests.withdraw(first))
    owner.send(Server.approvals.decline(second))
    expect owner.send(Server.approvals.decline(first)) fails e
      and e.message == "That request has been withdrawn."
    expect ann.send(Server.requests.withdraw(second)) fails e
      and e.message == "That request has been declined."
  })
}

test "only what stands approved on payday is paid, and the rest can wait" with test_tabs {
  set_time_limit(5m)
  play(() => {
    paid_march(500)
    (owner, ann) = (signed_in("owner"), signed_in("ann"))
    [ten, twenty, thirty, forty] = [10, 20, 30, 40].map(it => ask_for(ann, it)) else never
    ann.send(Server.requests.withdraw(Seen.of(ten)))
    owner.send(Server.approvals.decline(Seen.of(twenty)))
    tab = owner.open_tab("/adjustments")
    tab.click("Approve ann@example.com's 30 minutes on Mar 12")
    tab.click("Approve ann@example.com's 40 minutes on Mar 12")
    tab.click("Undo approving ann@example.com's 40 minutes on Mar 12")
    tab.click("Overview")
    expect tab.is_visible("1 request for late minutes is waiting for you.")
    tab.close()

    expect ann.send(Server.requests.withdraw(Seen.of(thirty))) fails e
      and e.message == "That request has been approved."
    expect approve_now(ten) fails e and e.message == "That request has been withdrawn."
    expect approve_now(twenty) fails e and e.message == "That request has been declined."

    skip_to(day(5, 5))
    expect last_pay("ann") == ["2027-03: 30 of 30 for 30.00"]
    skip_to(day(5, 10))
    approve_now(refreshed(signed_in("owner"), forty))
    anns = signed_in("ann").open_tab("/my-late-minutes")
    expect anns.texts(css(".badge.success")) == ["Approved", "Approved"]
    expect anns.count(css(".badge.warning")) == 0
    expect rows_of(anns, "My requests") == [
      "Mar 12, 2027 | Long breaks | 40 | Approved For the May 2027 payout",
      "Mar 12, 2027 | Long breaks | 30 | Approved Final, in the April 2027 payout",
      "Mar 12, 2027 | Long breaks | 20 | Declined",
      "Mar 12, 2027 | Long breaks | 10 | Withdrawn",
    ]

    anns.close()
    skip_to(day(6, 5))
    expect last_pay("ann") == ["2027-03: 40 of 40 for 40.00"]
  })
}

test "a request can still be approved once its month is too old to ask for" {
  play(() => {
    paid_march(500)
    skip_to(day(7, 4))
    request = ask_for(signed_in("ann"), 5, day(3, 30))
    skip_to(day(7, 6))
    approve_now(request)
    skip_to(day(8, 5))
    expect last_pay("ann") == ["2027-03: 5 of 5 for 5.00"]
  })
}

test "a month that had no minutes gets its rate from the first payout that takes some in" {
  play(() => {
    paid_march(500)
    skip_to(day(5, 10))
    approve_now(ask_for(signed_in("ann"), 10, day(4, 20)))
    skip_to(day(5, 20))
    set_rate(2)
    skip_to(day(6, 5))
    expect last_pay("ann") == ["2027-04: 10 of 10 for 20.00"]

    skip_to(day(6, 10))
    set_rate(3)
    approve_now(ask_for(signed_in("ann"), 5, day(4, 21)))
    skip_to(day(7, 5))
    expect last_pay("ann") == ["2027-04: 5 of 5 for 10.00"]
  })
}

test "a screen from before an undo can't approve again, or undo a later approval" {
  play(() => {
    paid_march(500)
    owner = signed_in("owner")
    request = ask_for(owner, 10)  // An owner may approve their own.
    approve_now(request)
    undoing = Server.approvals.undo(Seen.of(refreshed(owner, request)))
    owner.send(undoing)
    expect owner.send(undoing) fails e and e.message.ends_with("nothing to undo.")
    expect approve_now(request) fails e and e.code == "changed_elsewhere"
    approve_now(refreshed(owner, request))
    expect owner.send(undoing) fails e and e.code == "changed_elsewhere"
  })
}

test "late minutes are paid first, at their own month's rate, and leave that month as it was"
    with test_tabs {
  set_time_limit(5m)
  play(() => {
    paid_march(100)
    march = Server.history.sheet(day(3, 1).year_month())
    as_it_was = signed_in("owner").send(march)
    set_rate(2)
    log_minutes(signed_in("ann"), 20, day(4, 10))
    approve_now(ask_for(signed_in("bo"), 30, day(3, 30)))
    taken_in: List<Text> = ["bo | bo@example.com | March 2027 | 30 | 0"]
    forecast = signed_in("owner").open_tab("/overview")
    expect rows_of(forecast, "Adjustments in this payout") == taken_in
    forecast.close()

    skip_to(day(5, 5))
    expect coverage(signed_in("bo").open_tab("/my-pay"))
      == ["March 2027", "$30.00", "30 of 30 minutes at $1.00", "30 late minutes"]
    expect last_pay("ann") == ["2027-04: 5 of 20 for 10.00"]
    expect rows_of(signed_in("sam").open_tab("/months"), "Monthly totals") == [
      "April 2027 | 50 | 35 | 15 | $0.00 | $40.00 | $0.00",
      "March 2027 | 60 | 60 | 0 | $100.00 | $60.00 | $40.00",
    ]

    owner = signed_in("owner")
    expect owner.send(march) == as_it_was
    sheet = owner.open_tab("/payouts/2027-04", browser: "later")
    expect rows_of(sheet, "Adjustments in this payout") == taken_in
  })
}
