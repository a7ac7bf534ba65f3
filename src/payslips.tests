import test_tabs { css }
import server/scenarios
import ./main { play }
import ./salon {
  coverage, day, figures, give, log_minutes, short_march, signed_in, skip_to, supporter,
}

with scenarios

test "a stylist sees their own pay, and what's still owed" with test_tabs {
  play(() => {
    short_march()
    early = signed_in("ann").open_tab("/my-pay")
    expect figures(early) == ["$0.00", "0", "0"] and early.count(css(".payslip")) == 0
    early.close()

    // March's last 30 minutes cost $15, which leaves $2.20 for April.
    skip_to(day(4, 5))
    log_minutes(signed_in("ann"), 12, day(4, 5))
    give(signed_in("owner"), 17)
    skip_to(day(5, 5))
    tab = signed_in("ann").open_tab("/my-pay", browser: "later")
    expect figures(tab) == ["$42.00", "84", "8"]
    expect tab.texts(css(".payslip h2, .large-figure"))
      == ["April 2027 payout", "$12.00", "March 2027 payout", "$30.00"]
    expect coverage(tab).join(" | ")
      == [
        "March 2027 | $10.00 | 20 of 20 minutes at $0.50",
        "April 2027 | $2.00 | 4 of 12 minutes at $0.50 | 8 carried forward",
        "March 2027 | $30.00 | 60 of 80 minutes at $0.50 | 20 carried forward",
      ].join(" | ")
    april_bar = css("li:nth-child(2) progress")
    expect tab.attribute(april_bar, "value") == "4" and tab.attribute(april_bar, "max") == "12"
  })
}

test "a supporter has no pay to see" {
  play(() => {
    expect supporter("sam").send(Server.payslips.mine()) fails e and e.kind is :forbidden
  })
}
