import calls { Edit }
import test_tabs { css }
import server/scenarios
import ./gifts
import ./main { play }
import ./salon {
  day, february_is_ready, figures, gift_of, give, invited, log_minutes, newest_gift, open_fund,
  paying, rows_of, short_march, signed_in, skip_to, stylist, supporter, uninvited,
}

with scenarios

test "a supporter sees the totals of the months that have been paid out" with test_tabs {
  play(() => {
    short_march()
    skip_to(day(4, 5))
    log_minutes(signed_in("ann"), 12, day(4, 5))
    give(signed_in("owner"), 17.10)
    skip_to(day(5, 5))

    // Neither of these shows until May is paid out.
    log_minutes(signed_in("ann"), 77, day(5, 5))
    give(signed_in("owner"), 500)

    tab = supporter("sam").open_tab("/")
    expect tab.is_visible("The fund has covered 124 minutes of extra time")
    expect figures(tab) == ["$62.00", "8", "$0.30"]
    expect rows_of(tab, "Monthly totals") == [
      "April 2027 | 12 | 34 | 8 | $17.10 | $17.00 | $0.30",
      "March 2027 | 120 | 90 | 30 | $45.20 | $45.00 | $0.20",
    ]

    expect tab.texts(css(".clock-row p > *"))
      == ["April 2027", "34 minutes", "March 2027", "90 minutes"]
    expect tab.count(css(".slice")) == 3
    for minutes in [34, 60, 30] {
      expect tab.count(css(".slice[stroke-dasharray='{minutes} 60']")) == 1
    }
  })
}

test "the totals explain new gifts that a correction has lowered" with test_tabs {
  play(() => {
    (owner, _) = february_is_ready()
    owner.send(paying(owner))
    mistyped = newest_gift(owner)
    _ = owner.send(Server.gifts.correct(mistyped.id, Edit.of(mistyped.details, gift_of(40))))
    give(owner, 25)
    skip_to(day(4, 5))

    tab = supporter("sam").open_tab("/")
    expect rows_of(tab, "Monthly totals")[0] == "March 2027 | 0 | 0 | 0 | -$35.00 | $0.00 | $35.00"
    expect tab.screen().contains("any corrections to earlier gifts")
  })
}

test "a new supporter is told what will appear" with test_tabs {
  play(() => {
    tab = supporter("sam").open_tab("/")
    expect tab.has_text(css(".empty"), "Each month's totals will be here")
    tab.click("My gifts")
    expect tab.has_text(css(".empty"), "To give, speak to the salon's owner.")
  })
}

test "each giver sees their own gifts, but a stylist doesn't see the totals" with test_tabs {
  play(() => {
    (owner, (sam, sam_id), (ann, ann_id)) =
      (open_fund(0.75), invited("sam"), invited("ann", :stylist))
    give(owner, 40, sam_id)
    give(owner, 10, sam_id)
    give(owner, 7, ann_id)
    give(owner, 900)

    tab = sam.open_tab("/my-gifts")
    expect tab.texts(css(".large-figure, .card strong")) == ["$50.00", "66 minutes"]
    expect rows_of(tab, "My gifts") == ["Mar 1, 2027 | $40.00", "Mar 1, 2027 | $10.00"]
    expect rows_of(ann.open_tab("/my-gifts"), "My gifts") == ["Mar 1, 2027 | $7.00"]
    expect ann.send(Server.supporters.monthly_totals()) fails e and e.kind is :forbidden
  })
}

// Ann was paid $30, so March's total of $45 would tell her that Bo got $15.
test "a stylist can't read the totals from a second account of her own" {
  play(() => {
    short_march()
    skip_to(day(4, 5))
    expect uninvited("ann-at-home").send(Server.supporters.monthly_totals()) fails e
      and e.kind is :signed_out
  })
}

test "the table has every month, and the chart has the latest twelve" with test_tabs {
  set_time_limit(5m)
  play(() => {
    give(open_fund(1), 1000)
    log_minutes(stylist("ann"), 10)
    skip_to(Date { year: 2028, month: 4, day: 6 })
    tab = supporter("sam").open_tab("/")
    expect tab.is_visible("The fund has covered 10 minutes of extra time")
    expect rows_of(tab, "Monthly totals").size == 13
    charted = tab.texts(css(".clock-row strong"))
    expect charted.size == 12 and charted[0] == "March 2028" and charted[11] == "April 2027"
  })
}
