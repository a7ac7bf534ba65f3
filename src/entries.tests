import tasks
import test_tabs { css }
import server/scenarios { TestClient }
import ./main { play }
import ./payslips
import ./review
import ./salon {
  change_entry, change_minutes, day, figures, has_left, log_minutes, newest_entry, open_fund,
  restore_old_data, rows_of, signed_in, skip_to, stylist, supporter,
}
import ./terms { Terms }

with scenarios

test "a stylist can't see, correct or delete another's entry, and nor can the owner rewrite it" {
  play(() => {
    (ann, bo) = (stylist("ann"), stylist("bo"))
    log_minutes(ann, 20)
    entry = newest_entry(ann)
    change = Edit.of(entry.details, Details { day: day(3, 1), minutes: 1 })
    for other in [bo, open_fund(1)] {
      expect other.send(Server.entries.mine()).entries.is_empty()
      expect other.send(Server.entries.correct(entry.id, change)) fails e and e.kind is :not_found
      expect other.send(Server.entries.delete(Seen.of(entry))) fails e and e.kind is :not_found
    }

    expect newest_entry(ann) == entry
  })
}

test "a supporter has no log" {
  play(() => {
    sam = supporter("sam")
    expect log_minutes(sam, 20) fails e and e.kind is :forbidden
    expect sam.send(Server.entries.mine()) fails e and e.kind is :forbidden
  })
}

test "last month can be logged and changed until it closes" {
  play(() => {
    ann = stylist("ann")
    closed = "February 2027 is closed, so its minutes can't be changed."
    skip_to(day(3, 2))
    log_minutes(ann, 20, day(2, 27))
    february = newest_entry(ann)
    log_minutes(ann, 30, day(3, 2))
    march = newest_entry(ann)

    skip_to(day(3, each(3, 5)))
    expect log_minutes(ann, 20, day(2, 28)) fails e and e.message == closed
    expect ann.send(Server.entries.delete(Seen.of(february))) fails e and e.message == closed
    for (moved, target) in [(february, march), (march, february)] {
      moving = Server.entries.correct(moved.id, Edit.of(moved.details, target.details))
      expect ann.send(moving) fails e and e.message == closed
    }

    expect ann.send(Server.entries.mine()).entries.map(it => (it.may_correct, it.may_delete))
      == [(true, true), (false, false)]
  })
}

test "a day can't be logged before it has come in the salon's time zone" {
  play(() => {
    ann = stylist("ann")
    signed_in("owner").send(Server.terms.set_up(Terms { rate: 1, time_zone: "Pacific/Honolulu" }))
    log_minutes(ann, 20, day(2, 28))
    for later in [day(3, 1), Date { year: 9999, month: 12, day: 31 }] {
      expect log_minutes(ann, 20, later) fails e and e.message == "That day hasn't come yet."
    }
  })
}

test "a screen that's out of date can't correct or delete an entry" {
  play(() => {
    ann = stylist("ann")
    log_minutes(ann, 20)
    seen = newest_entry(ann)
    _ = ann.send(Server.entries.correct(seen.id, Edit.of(seen.details, Details {
      ..seen.details,
      minutes: 25,
    })))

    late = Edit.of(seen.details, Details { ..seen.details, minutes: 5 })
    expect ann.send(Server.entries.correct(seen.id, late)) fails e and e.code == "changed_elsewhere"
    expect ann.send(Server.entries.delete(Seen.of(seen))) fails e and e.code == "changed_elsewhere"
  })
}

test "a stylist's day holds 480 minutes at most, set aside or not" {
  play(() => {
    (owner, ann, bo) = (open_fund(1), stylist("ann"), stylist("bo"))
    skip_to(day(3, 11))
    log_minutes(ann, 240, day(3, 10))
    log_minutes(ann, 200, day(3, 10))
    long = newest_entry(ann)
    expect log_minutes(ann, 41, day(3, 10)) fails e and e.message == has_left(40)
    log_minutes(ann, 40, day(3, 10))
    log_minutes(bo, 240, day(3, 10))

    log_minutes(ann, 30, day(3, 11))
    short = newest_entry(ann)
    moved = Details { ..short.details, day: day(3, 10) }
    expect change_entry(ann, short, moved) fails e and e.message == has_left(0)
    expect change_minutes(ann, long, 201) fails e and e.message == has_left(0)
    owner.send(Server.review.set_aside(Seen.of(long), true))
    expect change_entry(ann, short, moved) fails e and e.message == has_left(0)
  })
}

test "a day that an earlier release saved with more is paid, and can only be lowered" {
  play(() => {
    restore_old_data()
    skip_to(day(3, 12))
    ann = signed_in("ann")
    expect log_minutes(ann, 1, day(3, 10)) fails e and e.message == has_left(0)
    change_minutes(ann, newest_entry(ann), 200)
    expect change_minutes(ann, newest_entry(ann), 201) fails e and e.message == has_left(0)
    entry = newest_entry(ann)
    change_entry(ann, entry, Details { ..entry.details, reason: :other })

    is_deleted = each(false, true)
    if is_deleted { ann.send(Server.entries.delete(Seen.of(newest_entry(ann)))) }
    skip_to(day(4, 5))
    expect ann.send(Server.payslips.mine()).map(slip => slip.tally.amount)
      == if is_deleted { [480] } else { [680] }
  })
}

test "entries that race for the end of a day don't overfill it" {
  play(() => {
    ann = stylist("ann")
    log_minutes(ann, 100)
    simulate(only: [], () => {
      details = Details { day: day(3, 1), minutes: 150 }
      statuses = tasks.map_index(3, _ => ann.post_call(Server.entries.log(details)).status())
      expect statuses.sorted() == [200, 200, 400]
    })
  })
}

// ## Through the page

test "a stylist is told how many minutes a day has left" with test_tabs {
  play(() => {
    ann = stylist("ann")
    log_minutes(ann, 240)
    log_minutes(ann, 200)
    tab = ann.open_tab("/my-minutes")
    tab.click("45 minutes")
    tab.click("Log these minutes")
    expect tab.is_visible(has_left(40))
    tab.type("Day of the haircut", "2027-02-28")
    tab.click("Log these minutes")
    expect rows_of(tab, "My entries").last() == "Feb 28, 2027 | Long breaks | 45"
  })
}

test "a stylist logs minutes, and sees what this month's are worth" with test_tabs {
  play(() => {
    _ = open_fund(0.75)
    log_minutes(stylist("bo"), 99)
    tab = stylist("ann").open_tab("/")
    expect tab.is_visible("The minutes that you log will be listed here.")
    tab.click("20 minutes")
    tab.click("Log these minutes")

    tab.type("Minutes beyond a normal appointment", "700")
    tab.click("A second try")
    tab.type("Day of the haircut", "2027-02-27")
    tab.click("Log these minutes")
    expect tab.is_visible("Enter from 1 to 240 minutes.")
    tab.type("Minutes beyond a normal appointment", "7")
    tab.click("Log these minutes")

    expect rows_of(tab, "My entries")
      == ["Mar 1, 2027 | Long breaks | 20", "Feb 27, 2027 | A second try | 7"]
    expect figures(tab) == ["20", "$15.00", "Apr 2", "Apr 5"]
    expect tab.texts(css(".reminder")) == [
      "You have 7 minutes in February. The last day to log any that you've missed is Mar 2, and payday is Mar 5, unless the owner pays sooner.",
    ]
    expect tab.value("Day of the haircut") == "2027-03-01"
  })
}

test "a stylist corrects an entry, and then deletes it" with test_tabs {
  play(() => {
    ann = stylist("ann")
    log_minutes(ann, 200)
    tab = ann.open_tab("/my-minutes")
    tab.click("Correct 200 minutes on Mar 1")
    tab.type(css("dialog [inputmode=numeric]"), "25")
    tab.click("Save")
    expect figures(tab) == ["25", "Apr 2"]
    tab.click("Delete 25 minutes on Mar 1")
    tab.click("Delete")
    expect figures(tab) == ["0", "Apr 2"]
  })
}

test "minutes are logged once, whatever the network does" with test_tabs {
  play(() => {
    tab = stylist("ann").open_tab("/my-minutes")
    tab.click("30 minutes")
    tab.set_network(each(:lost_request(1), :lost_reply(1), :repeat(5s)))
    tab.click("Log these minutes")
    scenarios.wait(45s)
    expect figures(tab) == ["30", "Apr 2"]
  })
}

test "a screen that's left open overnight moves on to the new day" with test_tabs {
  play(() => {
    ann = stylist("ann")
    scenarios.wait(14h + 50m)
    tab = ann.open_tab("/my-minutes")
    expect tab.value("Day of the haircut") == "2027-03-01"
    scenarios.wait(20m)
    expect tab.value("Day of the haircut") == "2027-03-02"
  })
}

test "a stylist's list gets controls for pages after ten entries, and the total counts them all"
    with test_tabs {
  play(() => {
    ann = stylist("ann")
    for _ in 0..10 { log_minutes(ann, 5) }
    tab = ann.open_tab("/my-minutes")
    expect rows_of(tab, "My entries").size == 10
    expect not tab.screen().contains(" of 10") and tab.count(css("main nav")) == 0

    log_minutes(ann, 5)
    tab.reload()
    expect tab.is_visible("1–11 of 11") and tab.count(css("main nav")) == 1

    for _ in 11..30 { log_minutes(ann, 5) }
    tab.reload()
    expect rows_of(tab, "My entries").size == 25 and figures(tab)[0] == "150"
  })
}
