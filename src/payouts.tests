import tasks
import test_tabs { css }
import server/scenarios { TestClient }
import ../share/extra_time { Minutes }
import ./entries
import ./gifts
import ./main { play }
import ./review
import ./salon {
  coverage, day, february_is_ready, figures, give, log_minutes, newest_entry, newest_gift,
  next_sheet, open_fund, paying, rows_of, set_rate, short_march, signed_in, skip_to, stylist,
}

with scenarios

test "the overview forecasts the payout, and follows a new gift" with test_tabs {
  play(() => {
    short_march()
    owner = signed_in("owner")
    tab = owner.open_tab("/")
    expect figures(tab) == ["$45.20", "$60.00", "$45.00", "$0.20"]
    expect rows_of(tab, "Pay by stylist") == [
      "ann | ann@example.com | 80 | 60 | 20 | $30.00",
      "bo | bo@example.com | 40 | 30 | 10 | $15.00",
    ]
    expect coverage(tab)
      == ["March 2027", "$45.00", "90 of 120 minutes at $0.50", "30 carried forward"]
    expect tab.is_visible("Another $14.80 in gifts would cover every minute in March's payout.")
    expect not tab.is_visible("Pay out March now")

    give(owner, 14.80)
    expect scenarios.becomes_true(
      15s,
      () => tab.is_visible("The fund covers every minute in March's payout so far."),
    )
    expect figures(tab) == ["$60.00", "$60.00", "$60.00", "$0.00"]
  })
}

test "the forecast lists the oldest month first, and prices each at its own rate" with test_tabs {
  play(() => {
    short_march()
    skip_to(day(4, 6))
    set_rate(2)
    log_minutes(signed_in("bo"), 50, day(4, 6))
    give(signed_in("owner"), 40)
    tab = signed_in("owner").open_tab("/")
    expect figures(tab) == ["$40.20", "$115.00", "$39.00", "$1.20"]
    expect rows_of(tab, "Pay by stylist") == [
      "ann | ann@example.com | 20 | 20 | 0 | $10.00",
      "bo | bo@example.com | 60 | 22 | 38 | $29.00",
    ]
    expect coverage(tab) == [
      "March 2027",
      "$15.00",
      "30 of 30 minutes at $0.50",
      "April 2027",
      "$24.00",
      "12 of 50 minutes at $2.00",
      "38 carried forward",
    ]
  })
}

test "before payday, the overview doesn't say that this month's minutes are covered"
    with test_tabs {
  play(() => {
    (owner, ann) = february_is_ready()
    log_minutes(ann, 240, day(3, 1))
    expect owner.open_tab("/overview").texts(css("main .alert"))
      == ["The fund covers every minute in February's payout so far."]
  })
}

// The overview may speak of February alone, but only if it says so.
test "what the overview says is waiting or covered is true while two months are open" (
  february: Minutes,
  is_set_aside: Bool,
  march: Minutes,
  dollars: u8,
) with test_tabs {
  set_time_limit(5m)
  play(() => {
    (owner, ann) = (open_fund(1), stylist("ann"))
    log_minutes(ann, february, day(2, 20))
    owner.send(Server.review.set_aside(Seen.of(newest_entry(ann)), is_set_aside))
    log_minutes(ann, march, day(3, 1))
    if dollars > 0 { give(owner, Money.units(Int(dollars) * 100)) }

    verdict = owner.open_tab("/overview").texts(css("main .alert, main .empty p")).join(" ")
    var owed: Int = if is_set_aside { 0 } else { february }
    if not verdict.contains("February") { owed += march }
    if owed == 0 {
      expect verdict.starts_with("No minutes are waiting")
    } else if owed <= dollars {
      expect verdict.starts_with("The fund covers every minute")
    } else {
      expect verdict.starts_with("Another ${owed - dollars}.00 in gifts")
    }
  })
}

test "a new owner is asked for a rate, and then sees an empty fund" with test_tabs {
  play(() => {
    tab = signed_in("owner").open_tab("/")
    tab.type("Dollars per extra minute", "1")
    tab.click("Start the fund")
    expect figures(tab) == ["$0.00", "$0.00", "$0.00", "$0.00"]
      and tab.is_visible("Invite a stylist")
  })
}

test "paying early closes the month" with test_tabs {
  play(() => {
    short_march()
    skip_to(day(4, 1))
    tab = signed_in("owner").open_tab("/overview")
    tab.click("Pay out March now")
    tab.click("Pay out")
    expect tab.is_visible("April's payout")
      and figures(tab) == ["$0.20", "$15.00", "$0.00", "$0.20"]

    ann = signed_in("ann")
    expect log_minutes(ann, 5, day(3, 31)) fails e and e.message.contains("March 2027 is closed")
    expect not ann.open_tab("/my-minutes").is_visible("Delete 50 minutes on Mar 1")
  })
}

test "a month isn't paid before it ends, on figures that have changed, by a stylist, or twice" {
  play(() => {
    short_march()
    stale = Server.payouts.pay_now(Seen.of(next_sheet(signed_in("owner"))))
    expect signed_in("owner").send(stale) fails e and e.message.contains("until it has ended")

    skip_to(day(4, 1))
    (owner, ann) = (signed_in("owner"), signed_in("ann"))
    log_minutes(ann, 5, day(3, 31))
    expect owner.send(stale) fails e and e.code == "changed_elsewhere"

    fresh = Server.payouts.pay_now(Seen.of(next_sheet(owner)))
    expect ann.send(fresh) fails e and e.kind is :forbidden
    owner.send(fresh)
    expect owner.send(fresh) fails e and e.message == "That month has already been paid out."
  })
}

test "two payouts race a late entry and a gift's deletion, and the books still add up" {
  play(() => {
    simulate(only: [], () => {
      (owner, ann) = february_is_ready()
      late_entry = entries.Details { day: day(2, 21), minutes: 9 }
      racers = [
        owner.new_call(paying(owner)),
        signed_in("owner").new_call(paying(owner)),
        ann.new_call(Server.entries.log(late_entry)),
        owner.new_call(Server.gifts.delete(Seen.of(newest_gift(owner)))),
      ]

      statuses = tasks.map_index(racers.size, i => racers[i].send().status())
      expect statuses.all(status => status < 500)
      won = statuses.map(status => status == 200)
      balance = owner.send(Server.gifts.list()).balance
      if won[0] or won[1] {
        expect won.count(it => it) == 1 and balance == 70
      } else {
        expect won[2] and won[3] and balance == 0
      }
    })
  })
}

test "a payout is saved once, even if the server crashes or its disk fails" {
  play(() => {
    (owner, ann) = february_is_ready()
    (same_key, call) = (owner.with_header("idempotency-key", "february"), paying(owner))
    _ = simulate(() => same_key.post_call(call))
    same_key.send(call)
    expect owner.send(Server.gifts.list()).balance == 70
    expect ann.send(Server.payslips.mine()).map(slip => slip.tally.paid) == [30]
  })
}
