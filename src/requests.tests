import tasks
import test_tabs { css }
import server/scenarios { TestClient }
import ./main { play }
import ./salon {
  ask_for, day, has_left, log_minutes, nearly_full_day, open_fund, paid_march, rows_of, signed_in,
  skip_to, stylist,
}

with scenarios

const too_old = "Late minutes have to be in one of the three latest months that have been paid out."

test "a stylist asks for late minutes, and withdraws them" with test_tabs {
  play(() => {
    paid_march(100)
    tab = signed_in("ann").open_tab("/")
    tab.click("Late minutes")
    expect tab.is_visible("You can ask for a day in March 2027.")
    tab.click("30 minutes")
    tab.click("A second try")
    tab.type("Day of the haircut", "2027-04-02")
    tab.click("Ask for these minutes")
    expect tab.is_visible("April 2027 is still open, so log these under My minutes.")

    tab.type("Day of the haircut", "2027-03-30")
    tab.click("Ask for these minutes")
    expect rows_of(tab, "My requests") == ["Mar 30, 2027 | A second try | 30 | Waiting | Withdraw"]
    expect tab.texts(css(".badge.warning")) == ["Waiting"]
    tab.click("Withdraw 30 minutes on Mar 30")
    tab.click("Withdraw it")
    expect rows_of(tab, "My requests") == ["Mar 30, 2027 | A second try | 30 | Withdrawn"]
    bos = signed_in("bo").open_tab("/my-late-minutes")
    expect bos.is_visible("The minutes that you ask for will be listed here.")
  })
}

test "a request is for one of the three latest months that have been paid out" {
  play(() => {
    log_minutes(stylist("ann"), 60)
    _ = open_fund(1)
    skip_to(day(4, 3))
    ann = signed_in("ann")
    expect ask_for(ann, 5, day(3, 30)) fails e
      and e.message == "March 2027 has closed, but hasn't been paid out. Ask after the payout."

    skip_to(day(4, 6))
    expect ask_for(ann, 5, day(2, 27)) fails e and e.message == too_old
    expect ask_for(ann, 5, day(4, 2)) fails e and e.message.contains("April 2027 is still open")
    expect ask_for(ann, 5, day(4, 7)) fails e and e.message == "That day hasn't come yet."

    skip_to(day(7, 4))
    later = signed_in("ann")
    expect ask_for(later, 5, day(3, 30)).status is :waiting
    expect ask_for(later, 5, day(6, 30)) fails e and e.message.ends_with("Ask after the payout.")

    skip_to(day(7, 6))
    expect ask_for(later, 5, day(3, 30)) fails e and e.message == too_old
    expect ask_for(later, 5, each(day(4, 1), day(6, 30))).status is :waiting
    expect later.send(Server.requests.months()).map(it => Int(it.month)) == [4, 5, 6]
  })
}

test "a waiting request counts with the day's entries, until it's withdrawn" {
  play(() => {
    nearly_full_day()
    ann = signed_in("ann")
    expect ask_for(ann, 41, day(3, 10)) fails e and e.message == has_left(40)
    request = ask_for(ann, 40, day(3, 10))
    expect ask_for(ann, 1, day(3, 10)) fails e and e.message == has_left(0)
    _ = (ask_for(ann, 240, day(3, 11)), ask_for(signed_in("bo"), 240, day(3, 10)))

    withdrawing = Server.requests.withdraw(Seen.of(request))
    ann.send(withdrawing)
    expect ann.send(withdrawing) fails e and e.message == "That request has been withdrawn."
    expect ask_for(ann, 41, day(3, 10)) fails e and e.message == has_left(40)
  })
}

test "requests that race for the end of a day don't overfill it" {
  play(() => {
    nearly_full_day()
    ann = signed_in("ann")
    simulate(only: [], () => {
      details = Details { day: day(3, 10), minutes: 15 }
      statuses = tasks.map_index(3, _ => ann.post_call(Server.requests.ask(details)).status())
      expect statuses.sorted() == [200, 200, 400]
    })
  })
}

test "nobody else can withdraw a request, and a supporter can't ask" {
  play(() => {
    paid_march(100)
    withdrawing = Server.requests.withdraw(Seen.of(ask_for(signed_in("ann"), 15)))
    for other in [signed_in("bo"), signed_in("owner")] {
      expect other.send(Server.requests.mine()).is_empty()
      expect other.send(withdrawing) fails e and e.kind is :not_found
    }

    expect ask_for(signed_in("sam"), 15) fails e and e.kind is :forbidden
    expect signed_in("sam").send(Server.requests.mine()) fails e and e.kind is :forbidden
  })
}

test "the form says which months can be asked for" with test_tabs {
  play(() => {
    (_, ann) = (open_fund(1), stylist("ann"))
    log_minutes(ann, 60)
    early = ann.open_tab("/my-late-minutes")
    expect early.is_visible("No month has been paid out yet.")
    early.close()

    skip_to(day(7, 6))
    later = signed_in("ann").open_tab("/my-late-minutes", browser: "later")
    expect later.is_visible("You can ask for a day from April 2027 to June 2027.")
  })
}
