import calls { Edit }
import test_tabs { css }
import server/scenarios
import ./account { signed_in }
import ./entries { change_minutes, Details, newest_entry }
import ./main { play }
import ./payouts { february_is_ready, paying }
import ./salon {
  day, figures, give, log_minutes, open_fund, rows_of, short_march, skip_to, stylist,
}
import ./payslips

with scenarios

test "an entry that's set aside doesn't count until the owner counts it again" with test_tabs {
  play(() => {
    short_march()
    office = signed_in("owner").open_tab("/entries")
    expect figures(office) == ["120", "3"]
    office.click("Set aside: bo@example.com's 40 minutes")
    office.click("Count again: bo@example.com's 40 minutes")
    office.click("Set aside: ann@example.com's 50 minutes")
    expect figures(office) == ["70", "2"]
    expect rows_of(office, "Entries") == [
      "ann | ann@example.com | Mar 1, 2027 | Long breaks | 30 | Set aside",
      "ann | ann@example.com | Mar 1, 2027 | Long breaks Not counted | 50 | Count again",
      "bo | bo@example.com | Mar 1, 2027 | Long breaks | 40 | Set aside",
    ]

    office.click("February")
    expect figures(office) == ["0", "0"]
    office.click("Overview")
    expect figures(office)[1] == "$35.00"

    chair = signed_in("ann").open_tab("/my-minutes")
    expect figures(chair)[0] == "30"
    chair.click("Correct 50 minutes on Mar 1")
    chair.type(css("dialog [inputmode=numeric]"), "5")
    chair.click("Save")
    expect figures(chair)[0] == "30"

    office.visit("/entries")
    office.click("Count again: ann@example.com's 5 minutes")
    chair.reload()
    expect figures(chair)[0] == "35" and chair.count(css("td .badge")) == 0

    // That cleared the mark, so it doesn't come back.
    office.click("Set aside: ann@example.com's 5 minutes")
    expect office.texts(css("td .badge")) == ["Not counted"]
  })
}

test "an entry can't be set aside by a stylist, unseen, or once it has been paid" {
  play(() => {
    (owner, ann) = february_is_ready()
    seen = newest_entry(ann)
    stale = Server.review.set_aside(Seen.of(seen), true)
    expect ann.send(stale) fails e and e.kind is :forbidden
    expect ann.send(Server.review.month_log(none)) fails e and e.kind is :forbidden
    _ = ann.send(Server.entries.correct(seen.id, Edit.of(seen.details, Details {
      ..seen.details,
      minutes: 3,
    })))

    expect owner.send(stale) fails e and e.code == "changed_elsewhere"

    owner.send(paying(owner))
    expect owner.send(Server.review.set_aside(Seen.of(newest_entry(ann)), true)) fails e
      and e.message.contains("has been paid out")
  })
}

test "an entry that's set aside isn't paid, even if its stylist saves it as it was" {
  play(() => {
    (owner, ann) = february_is_ready()
    entry = newest_entry(ann)
    owner.send(Server.review.set_aside(Seen.of(entry), true))
    _ = ann.send(Server.entries.correct(entry.id, Edit.of(entry.details, entry.details)))
    expect not newest_entry(ann).is_waiting
    owner.send(paying(owner))
    expect ann.send(Server.payslips.mine()).is_empty()
  })
}

test "an entry that's set aside, changed and changed back waits, and isn't paid" with test_tabs {
  play(() => {
    (owner, ann) = (open_fund(1), stylist("ann"))
    give(owner, 500)
    skip_to(day(3, 12))
    log_minutes(ann, 150, day(3, 10))
    owner.send(Server.review.set_aside(Seen.of(newest_entry(ann)), true))
    change_minutes(ann, newest_entry(ann), 149)
    change_minutes(ann, newest_entry(ann), 150)

    office = owner.open_tab("/overview")
    expect office.is_visible("1 corrected entry is waiting for you.")
    office.click("See 1 in March 2027")
    for tab in [office, ann.open_tab("/my-minutes")] {
      expect tab.texts(css("td .badge")) == ["Not counted", "Corrected, waiting for the owner"]
      tab.close()
    }

    skip_to(day(4, 5))
    expect signed_in("ann").send(Server.payslips.mine()).map(slip => slip.tally.amount) == []
    expect signed_in("ann").open_tab("/my-minutes", browser: "chair").texts(css("td .badge"))
      == ["Not counted"]
    expect signed_in("owner")
      .open_tab("/overview", browser: "desk")
      .is_visible("No corrected entries are waiting for you.")
  })
}

test "the overview counts corrected entries in every unpaid month, even with no rate"
    with test_tabs {
  play(() => {
    (owner, ann) = (signed_in("owner"), stylist("ann"))
    for (on, is_set_aside, corrected) in [
      (day(2, 9), true, 15),
      (day(2, 9), false, 15),
      (day(3, 1), true, 15),
      (day(3, 1), true, 15),
      (day(3, 1), true, 20),
    ] {
      log_minutes(ann, 20, on)
      owner.send(Server.review.set_aside(Seen.of(newest_entry(ann)), is_set_aside))
      change_minutes(ann, newest_entry(ann), corrected)
      scenarios.wait(1s)
    }

    tab = owner.open_tab("/overview")
    expect tab.is_visible("3 corrected entries are waiting for you.")
    expect tab.texts(css(".reminder a")) == ["See 1 in February 2027", "See 2 in March 2027"]
    tab.click("See 2 in March 2027")
    expect tab.is_visible("Entries for March 2027")
  })
}
