import test_tabs { css }
import server/scenarios
import ./account { signed_in }
import ./main { play }
import ./requests { ask_for, has_left, nearly_full_day, paid_march }
import ./salon { day, rows_of }

with scenarios

test "the owner sees a request beside that day's entries, and declines it" with test_tabs {
  play(() => {
    nearly_full_day()
    ann = signed_in("ann")
    tab = signed_in("owner").open_tab("/overview")
    expect tab.is_visible("No requests for late minutes are waiting for you.")
    _ = ask_for(ann, 40, day(3, 10))
    tab.reload()
    expect tab.is_visible("1 request for late minutes is waiting for you.")
    tab.click("See the requests")
    expect rows_of(tab, "Waiting requests")[0]
      .starts_with("ann | ann@example.com | Mar 10, 2027 | Long breaks | 40 | ")
    expect tab.texts(css(".same-day li"))
      == ["240 logged: Long breaks", "200 logged: Long breaks Not counted"]
    expect ask_for(ann, 1, day(3, 10)) fails e and e.message == has_left(0)

    tab.click("Decline ann@example.com's 40 minutes on Mar 10")
    tab.click("Decline it")
    expect tab.is_visible("No requests are waiting.")
    expect rows_of(tab, "Earlier requests")
      == ["ann | ann@example.com | Mar 10, 2027 | Long breaks | 40 | Declined"]

    _ = ask_for(ann, 40, day(3, 10))
    tab.reload()
    expect tab.texts(css(".same-day li"))[2..] == ["40 asked for: Long breaks Declined"]
    expect ann.send(Server.requests.mine()).requests.map(it => it.status) == [:waiting, :declined]
  })
}

test "a request that has been withdrawn can't be declined, nor the other way round" {
  play(() => {
    paid_march(100)
    (owner, ann) = (signed_in("owner"), signed_in("ann"))
    (first, second) = (Seen.of(ask_for(ann, 10)), Seen.of(ask_for(ann, 20)))
    ann.send(Server.requests.withdraw(first))
    owner.send(Server.approvals.decline(second))
    expect owner.send(Server.approvals.decline(first)) fails e
      and e.message == "That request has been withdrawn."
    expect ann.send(Server.requests.withdraw(second)) fails e
      and e.message == "That request has been declined."
  })
}
