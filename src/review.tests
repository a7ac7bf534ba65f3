import calls { Edit }
import tasks
import test_tabs { css }
import server/scenarios { TestClient }
import ./account
import ./entries { Details }
import ./main { play }
import ./payslips
import ./salon {
  change_entry, change_minutes, day, february_is_ready, figures, give, log_minutes, newest_entry,
  open_fund, paying, rows_of, short_march, signed_in, skip_to, stylist,
}
import ./terms { Terms }

with scenarios

test "an entry that's set aside doesn't count until the owner counts it again" with test_tabs {
  play(() => {
    short_march()
    office = signed_in("owner").open_tab("/entries")
    expect figures(office) == ["120", "3"]
    office.click("Set aside: bo@example.com's 40 minutes")
    office.click("Count again: bo@example.com's 40 minutes")
    office.click("Set aside: ann@example.com's 50 minutes")
    expect figures(office) == ["70", "2"]
    expect rows_of(office, "Entries") == [
      "ann | ann@example.com | Mar 1, 2027 | Long breaks | 30 | Set aside",
      "ann | ann@example.com | Mar 1, 2027 | Long breaks Not counted | 50 | Count again",
      "bo | bo@example.com | Mar 1, 2027 | Long breaks | 40 | Set aside",
    ]

    office.click("February")
    expect figures(office) == ["0", "0"]
    office.click("Overview")
    expect figures(office)[1] == "$35.00"

    chair = signed_in("ann").open_tab("/my-minutes")
    expect figures(chair)[0] == "30"
    chair.click("Correct 50 minutes on Mar 1")
    chair.type(css("dialog [inputmode=numeric]"), "5")
    chair.click("Save")
    expect figures(chair)[0] == "30"

    office.visit("/entries")
    office.click("Count again: ann@example.com's 5 minutes")
    chair.reload()
    expect figures(chair)[0] == "35" and chair.count(css("td .badge")) == 0

    // That cleared the mark, so it doesn't come back.
    office.click("Set aside: ann@example.com's 5 minutes")
    expect office.texts(css("td .badge")) == ["Not counted"]
  })
}

test "an entry can't be set aside by a stylist, unseen, or once it has been paid" {
  play(() => {
    (owner, ann) = february_is_ready()
    seen = newest_entry(ann)
    stale = Server.review.set_aside(Seen.of(seen), true)
    expect ann.send(stale) fails e and e.kind is :forbidden
    expect ann.send(Server.review.month_log(none)) fails e and e.kind is :forbidden
    _ = ann.send(Server.entries.correct(seen.id, Edit.of(seen.details, Details {
      ..seen.details,
      minutes: 3,
    })))

    expect owner.send(stale) fails e and e.code == "changed_elsewhere"

    owner.send(paying(owner))
    expect owner.send(Server.review.set_aside(Seen.of(newest_entry(ann)), true)) fails e
      and e.message.contains("has been paid out")
  })
}

test "an entry that's set aside isn't paid, even if its stylist saves it as it was" {
  play(() => {
    (owner, ann) = february_is_ready()
    entry = newest_entry(ann)
    owner.send(Server.review.set_aside(Seen.of(entry), true))
    _ = ann.send(Server.entries.correct(entry.id, Edit.of(entry.details, entry.details)))
    expect not newest_entry(ann).is_waiting
    owner.send(paying(owner))
    expect ann.send(Server.payslips.mine()).is_empty()
  })
}

test "an entry that's set aside, changed and changed back waits, and isn't paid" with test_tabs {
  play(() => {
    (owner, ann) = (open_fund(1), stylist("ann"))
    give(owner, 500)
    skip_to(day(3, 12))
    log_minutes(ann, 150, day(3, 10))
    owner.send(Server.review.set_aside(Seen.of(newest_entry(ann)), true))
    change_minutes(ann, newest_entry(ann), 149)
    change_minutes(ann, newest_entry(ann), 150)

    office = owner.open_tab("/overview")
    expect office.is_visible("1 corrected entry is waiting for you.")
    office.click("See 1 in March 2027")
    for tab in [office, ann.open_tab("/my-minutes")] {
      expect tab.texts(css("td .badge")) == ["Not counted", "Corrected, waiting for the owner"]
      tab.close()
    }

    skip_to(day(4, 5))
    expect pay_of("ann") == []
    expect signed_in("ann").open_tab("/my-minutes", browser: "chair").texts(css("td .badge"))
      == ["Not counted"]
    expect signed_in("owner")
      .open_tab("/overview", browser: "desk")
      .is_visible("No corrected entries are waiting for you.")
  })
}

test "the overview counts corrected entries in every unpaid month, even with no rate"
    with test_tabs {
  play(() => {
    (owner, ann) = (signed_in("owner"), stylist("ann"))
    for (on, is_set_aside, corrected) in [
      (day(2, 9), true, 15),
      (day(2, 9), false, 15),
      (day(3, 1), true, 15),
      (day(3, 1), true, 15),
      (day(3, 1), true, 20),
    ] {
      log_minutes(ann, 20, on)
      owner.send(Server.review.set_aside(Seen.of(newest_entry(ann)), is_set_aside))
      change_minutes(ann, newest_entry(ann), corrected)
      scenarios.wait(1s)
    }

    tab = owner.open_tab("/overview")
    expect tab.is_visible("3 corrected entries are waiting for you.")
    expect tab.texts(css(".reminder a")) == ["See 1 in February 2027", "See 2 in March 2027"]
    tab.click("See 2 in March 2027")
    expect tab.is_visible("Entries for March 2027")
  })
}

// ## The owner's days to check a month

fn pay_of(name: Str) -> List<Text> {
  signed_in(name).send(Server.payslips.mine()).map(slip => "{slip.tally.amount}")
}

const march_is_closed = "March 2027 is closed, so its minutes can't be changed."

test "a month closes as the salon's 3rd begins, and the owner is asked to check it" with test_tabs {
  set_time_limit(5m)
  play(() => {
    _ = stylist("ann")
    give(signed_in("owner"), 500)
    signed_in("owner").send(Server.terms.set_up(Terms { rate: 1, time_zone: "Pacific/Honolulu" }))

    // Honolulu is 10 hours behind, so its April 3 begins at 10:00 UTC.
    skip_to(day(4, 2))
    scenarios.wait(21h + 59m)
    ann = signed_in("ann")
    log_minutes(ann, 20, day(3, 31))
    march = newest_entry(ann)
    log_minutes(ann, 10, day(4, 1))
    april = newest_entry(ann)
    (office, chair) = (signed_in("owner").open_tab("/overview"), ann.open_tab("/my-minutes"))
    expect office.count(css(".reminder")) == 0 and chair.count(css(".reminder")) == 1

    scenarios.wait(day(4, 3).start_of_day() + 10h - Clock.now())
    expect log_minutes(ann, 5, day(3, 31)) fails e and e.message == march_is_closed
    expect change_minutes(ann, march, 15) fails e and e.message == march_is_closed
    expect ann.send(Server.entries.delete(Seen.of(march))) fails e and e.message == march_is_closed
    expect change_entry(ann, april, Details { ..april.details, day: day(3, 31) }) fails e
      and e.message == march_is_closed
    log_minutes(ann, 5, day(4, 3))

    scenarios.wait(2m)
    expect chair.count(css(".reminder")) == 0
      and not chair.is_visible("Correct 20 minutes on Mar 31")
    expect office.texts(css(".reminder p"))
      == ["March 2027 has closed to stylists. Please check it before it's paid out."]
    office.click("Check the entries for March 2027")
    expect rows_of(office, "Entries")
      == ["ann | ann@example.com | Mar 31, 2027 | Long breaks | 20 | Set aside"]
    office.close()
    chair.close()

    skip_to(day(4, 5))
    expect pay_of("ann") == ["20.00"]
    expect signed_in("owner").open_tab("/overview").texts(css(".reminder p"))
      == ["You have $20.00 to hand over from March 2027."]
  })
}

test "the owner is asked to check each closed month that's unpaid, even with no rate"
    with test_tabs {
  play(() => {
    log_minutes(stylist("ann"), 20, day(2, 9))
    skip_to(day(5, 2))
    expect signed_in("owner").open_tab("/overview").texts(css(".reminder a"))
      == ["Check the entries for February 2027", "Check the entries for March 2027"]
  })
}

test "a month stays closed when a change of time zone turns the salon's date back" {
  play(() => {
    (owner, ann) = february_is_ready()
    skip_to(day(3, 2))
    scenarios.wait(13h)
    for time_zone in ["Pacific/Honolulu", "Pacific/Pago_Pago"] {
      saved = owner.send(Server.terms.current()) else panic("the fund is open")
      _ = owner.send(Server.terms.update(Edit.of(saved, Terms { ..saved, time_zone })))
      expect ann.send(Server.account.me()).today == day(3, 2)
      expect log_minutes(ann, 240, day(2, 9)) fails e and e.message.contains("2027 is closed")
      expect owner.send(Server.review.unpaid_months())[0].has_closed
    }

    owner.send(Server.review.set_aside(Seen.of(newest_entry(ann)), true))
    change_minutes(ann, newest_entry(ann), 15)
    log_minutes(ann, 5, day(3, 2))
  })
}

// On April 3 the owner sets aside Ann's only entry, of 150 minutes on March 10.
fn set_aside_after_closing() -> (TestClient, TestClient) {
  give(open_fund(1), 500)
  skip_to(day(3, 10))
  log_minutes(stylist("ann"), 150, day(3, 10))
  skip_to(day(4, 3))
  (owner, ann) = (signed_in("owner"), signed_in("ann"))
  owner.send(Server.review.set_aside(Seen.of(newest_entry(ann)), true))
  (owner, ann)
}

test "after the close, an entry can be corrected within its month while it's set aside"
    with test_tabs {
  play(() => {
    (owner, ann) = set_aside_after_closing()
    skip_to(day(4, 4))
    entry = newest_entry(ann)
    expect ann.send(Server.entries.delete(Seen.of(entry))) fails e and e.message == march_is_closed
    expect change_entry(ann, entry, Details { ..entry.details, day: day(4, 1) }) fails e
      and e.message == "March 2027 is closed, so this entry has to stay in it."

    chair = ann.open_tab("/my-minutes")
    expect not chair.is_visible("Delete 150 minutes on Mar 10")
    chair.click("Correct 150 minutes on Mar 10")
    expect chair.has_text(css("dialog .alert"), "any correction that you make before Apr 5.")
    chair.type(css("dialog [inputmode=numeric]"), "15")
    chair.click("Save")
    chair.close()

    // The owner can't count a figure that they haven't seen.
    expect owner.send(Server.review.set_aside(Seen.of(entry), false)) fails e
      and e.code == "changed_elsewhere"
    owner.send(Server.review.set_aside(Seen.of(newest_entry(ann)), false))
    expect change_minutes(ann, newest_entry(ann), 150) fails e and e.message == march_is_closed
    skip_to(day(4, 5))
    expect pay_of("ann") == ["15.00"]
  })
}

test "a correction that races the owner's Count again is never paid unseen" {
  play(() => {
    (owner, ann) = set_aside_after_closing()
    change_minutes(ann, newest_entry(ann), 15)
    entry = newest_entry(ann)
    raised = Edit.of(entry.details, Details { ..entry.details, minutes: 150 })
    racers = [
      owner.new_call(Server.review.set_aside(Seen.of(entry), false)),
      ann.new_call(Server.entries.correct(entry.id, raised)),
    ]

    simulate(only: [], () => {
      statuses = tasks.map_index(racers.size, i => racers[i].send().status())
      expect statuses.all(it => it < 500) and statuses.count(it => it == 200) == 1
      owner.send(paying(owner))
      expect pay_of("ann") == if statuses[0] == 200 { ["15.00"] } else { [] }
    })
  })
}
