import calls { Seen }
import test_tabs { BrowserTab, css }
import server/scenarios
import ./approvals
import ./entries
import ./main { play }
import ./review
import ./salon {
  approve_now, ask_for, change_entry, change_minutes, coverage, day, figures, give, log_minutes,
  newest_entry, next_sheet, open_fund, paid_march, paid_short_march, paying, refreshed, set_rate,
  short_march, signed_in, skip_to, striking, stylist, supporter, undoing_newest,
}

with scenarios

// The payout's month with its minutes and pay, and then each line.
fn in_short(estimate: Estimate) -> List<Text> {
  tally = estimate.tally else return ["{estimate.month}: no rate"]
  lines = estimate.lines.map(it => "{it.tally.paid} from {it.month} at {it.rate}")
  [Text("{estimate.month}: {tally.paid} for {tally.amount}")] + lines
}

fn estimate_for(name: Str) -> List<Text> { in_short(signed_in(name).send(Server.estimates.mine())) }

test "an estimate follows entries that are corrected, moved, set aside and deleted" {
  play(() => {
    (owner, ann) = (open_fund(1), stylist("ann"))
    log_minutes(ann, 60, day(2, 20))
    scenarios.wait(1s)
    log_minutes(ann, 30, day(2, 21))
    change_minutes(ann, newest_entry(ann), 35)
    expect estimate_for("ann") == ["2027-02: 95 for 95.00", "95 from 2027-02 at 1.00"]

    owner.send(Server.review.set_aside(Seen.of(newest_entry(ann)), true))
    change_minutes(ann, newest_entry(ann), 25)
    expect estimate_for("ann")[0] == "2027-02: 60 for 60.00"
    owner.send(Server.review.set_aside(Seen.of(newest_entry(ann)), false))
    expect estimate_for("ann")[0] == "2027-02: 85 for 85.00"

    change_entry(ann, newest_entry(ann), entries.Details { day: day(3, 1), minutes: 25 })
    expect estimate_for("ann")[0] == "2027-02: 60 for 60.00"
    ann.send(Server.entries.delete(Seen.of(ann.send(Server.entries.mine()).entries[1].entry)))
    expect estimate_for("ann") == ["2027-03: 25 for 25.00", "25 from 2027-03 at 1.00"]
  })
}

test "a stylist's estimate counts all that they're owed, however short the fund is" {
  play(() => {
    short_march()
    expect next_sheet(signed_in("owner")).slips.map(it => it.tally.paid) == [60, 30]
    expect estimate_for("ann") == ["2027-03: 80 for 40.00", "80 from 2027-03 at 0.50"]

    skip_to(day(4, 5))
    expect estimate_for("ann") == ["2027-04: 20 for 10.00", "20 from 2027-03 at 0.50"]
  })
}

test "until the first payout, an estimate's month goes by the stylist's own entries" {
  play(() => {
    (owner, ann, bo) = (open_fund(1), stylist("ann"), stylist("bo"))
    log_minutes(ann, 30, day(2, 20))
    owner.send(Server.review.set_aside(Seen.of(newest_entry(ann)), true))
    log_minutes(ann, 5)
    log_minutes(bo, 10)
    expect estimate_for("ann") == ["2027-02: 0 for 0.00"]
    expect estimate_for("bo")[0] == "2027-03: 10 for 10.00"

    // After that, everyone waits for last month, whether or not they have minutes in it.
    owner.send(paying(owner))
    _ = stylist("cy")
    skip_to(day(4, 2))
    log_minutes(signed_in("cy"), 20, day(4, 2))
    expect estimate_for("cy") == ["2027-03: 0 for 0.00"]
  })
}

test "late minutes in a month that had none are estimated at the rate that's set now" {
  play(() => {
    paid_march(500)
    skip_to(day(5, 10))
    approve_now(ask_for(signed_in("bo"), 10, day(4, 20)))
    approve_now(ask_for(signed_in("bo"), 5, day(3, 20)))
    set_rate(2)
    expect estimate_for("bo")
      == ["2027-05: 15 for 25.00", "5 from 2027-03 at 1.00", "10 from 2027-04 at 2.00"]

    skip_to(day(6, 5))
    expect estimate_for("bo") == ["2027-06: 0 for 0.00"]
  })
}

test "a supporter who asks for an estimate is refused" {
  play(() => {
    expect supporter("sam").send(Server.estimates.mine()) fails e and e.kind is :forbidden
  })
}

// ## The card

// What it says beside its lines. An open tab takes a moment to hear of someone else's change.
fn summary(tab: BrowserTab) -> List<Text> {
  scenarios.wait(5s)
  tab.texts(css(".estimate > :first-child p"))
}

fn lines(tab: BrowserTab) -> List<Text> {
  tab.texts(css(".estimate li :is(strong, small, .badge, .number)"))
}

fn my_pay(name: Str) -> BrowserTab { signed_in(name).open_tab("/my-pay") }

const for_march = "For March 2027. Payday is Apr 5."
const for_april = "For April 2027. Payday is May 5."
const nothing = "There's nothing so far."

fn covering(minutes: Int) -> Text { "for {minutes} minutes, if the fund has enough" }

test "the card follows the owner's setting an entry aside and changing the rate" with test_tabs {
  play(() => {
    (owner, ann, bo) = (open_fund(1), stylist("ann"), stylist("bo"))
    give(owner, 500)
    skip_to(day(3, 20))
    log_minutes(ann, 60, day(3, 20))
    scenarios.wait(1s)
    log_minutes(ann, 30, day(3, 20))
    log_minutes(bo, 50, day(3, 20))
    tab = my_pay("ann")
    expect tab.texts(css(".estimate h2")) == ["Next payout"]
    expect tab.screen().contains("This is an estimate, not a payslip")
    expect summary(tab) == [for_march, "About $90.00", covering(90)]
    expect lines(tab) == ["March 2027", "90 minutes at $1.00", "$90.00"]
    expect summary(my_pay("bo")) == [for_march, "About $50.00", covering(50)]

    owner.send(Server.review.set_aside(Seen.of(newest_entry(ann)), true))
    expect summary(tab) == [for_march, "About $60.00", covering(60)]
    set_rate(2)
    expect summary(tab) == [for_march, "About $120.00", covering(60)]
  })
}

test "the card stays with last month until that's paid out" with test_tabs {
  play(() => {
    log_minutes(stylist("ann"), 60)
    give(open_fund(1), 500)
    skip_to(day(4, 2))
    log_minutes(signed_in("ann"), 20, day(4, 2))
    tab = my_pay("ann")
    expect summary(tab) == [for_march, "About $60.00", covering(60)]

    owner = signed_in("owner")
    owner.send(paying(owner))
    expect summary(tab) == [for_april, "About $20.00", covering(20)]
    expect figures(tab) == ["$60.00", "60", "0"]
    expect tab.texts(css(".card h2")) == ["Next payout", "March 2027 payout"]
  })
}

// Ann is carrying 120 minutes from March at $1, and has 20 in April at $2. It's April 10.
fn two_months_owed() {
  paid_short_march()
  give(signed_in("owner"), 500)
  set_rate(2)
  log_minutes(signed_in("ann"), 20, day(4, 10))
}

test "the card has a line for each month worked, and the payslip then has the same" with test_tabs {
  play(() => {
    two_months_owed()
    tab = my_pay("ann")
    expect summary(tab) == [for_april, "About $160.00", covering(140)]
    expect lines(tab) == [
      "March 2027",
      "120 minutes at $1.00",
      "$120.00",
      "April 2027",
      "20 minutes at $2.00",
      "$40.00",
    ]

    tab.close()
    skip_to(day(5, 5))
    payday = signed_in("ann").open_tab("/my-pay", browser: "later")
    expect coverage(payday)[..3] == ["March 2027", "$120.00", "120 of 120 minutes at $1.00"]
    expect coverage(payday)[3..6] == ["April 2027", "$40.00", "20 of 20 minutes at $2.00"]
    expect summary(payday) == ["For May 2027. Payday is Jun 5.", nothing]
    expect lines(payday).is_empty()
  })
}

test "the card follows a strike and its undoing, and shows one that leaves nothing" with test_tabs {
  play(() => {
    two_months_owed()
    (owner, tab) = (signed_in("owner"), my_pay("ann"))
    owner.send(striking(owner, "ann", 100))
    expect summary(tab) == [for_april, "About $60.00", covering(40)]
    expect lines(tab)[..4] == ["March 2027", "20 minutes at $1.00", "100 minutes struck", "$20.00"]

    owner.send(undoing_newest(owner))
    expect summary(tab) == [for_april, "About $160.00", covering(140)]

    owner.send(striking(owner, "ann", 120))
    expect summary(tab) == [for_april, "About $40.00", covering(20)]
    expect lines(tab)[..4] == ["March 2027", "0 minutes at $1.00", "120 minutes struck", "$0.00"]
  })
}

test "the card counts late minutes only while they're approved, at their month's rate"
    with test_tabs {
  play(() => {
    paid_march(500)
    set_rate(2)
    (owner, tab) = (signed_in("owner"), my_pay("bo"))
    expect summary(tab) == [for_april, nothing]
    request = ask_for(signed_in("bo"), 30, day(3, 30))
    expect summary(tab) == [for_april, nothing]

    approve_now(request)
    expect summary(tab) == [for_april, "About $30.00", covering(30)]
    expect lines(tab) == ["March 2027", "30 minutes at $1.00", "30 late minutes", "$30.00"]

    owner.send(Server.approvals.undo(Seen.of(refreshed(owner, request))))
    expect summary(tab) == [for_april, nothing]
  })
}

test "the card has no amount until the rate is set, and an owner has one too" with test_tabs {
  play(() => {
    ann = stylist("ann")
    skip_to(day(3, 10))
    log_minutes(ann, 60, day(3, 10))
    tab = my_pay("ann")
    expect summary(tab) == [for_march, "No rate is set yet, so there's no amount to estimate."]
    expect not tab.texts(css(".estimate"))[0].contains("$")
    owners = my_pay("owner")
    expect summary(owners) == summary(tab)

    give(signed_in("owner"), 100)
    owner = open_fund(0.5)
    expect summary(tab) == [for_march, "About $30.00", covering(60)]
    expect summary(owners) == [for_march, nothing]
    log_minutes(owner, 40, day(3, 10))
    expect summary(owners)
      == [for_march, "About $20.00", "for 40 minutes, as the fund stands today"]
  })
}

test "when the fund is short, an owner's card is scaled, and a stylist's says that it may be"
    with test_tabs {
  play(() => {
    short_march()
    owner = signed_in("owner")
    log_minutes(owner, 60)
    tab = my_pay("owner")
    expect summary(tab) == [for_march, "About $15.00", "for 30 minutes, as the fund stands today"]
    expect lines(tab)
      == ["March 2027", "30 minutes at $0.50", "30 more would be carried forward", "$15.00"]

    anns = my_pay("ann")
    expect summary(anns) == [for_march, "About $40.00", covering(80)]
    expect anns.screen().contains("If the fund is short, you'll get less")

    give(owner, 50)
    expect summary(tab)[1] == "About $30.00"
    expect lines(tab) == ["March 2027", "60 minutes at $0.50", "$30.00"]
  })
}

test "an owner's card is scaled across carried, late and struck minutes, oldest first"
    with test_tabs {
  play(() => {
    log_minutes(signed_in("owner"), 150)
    log_minutes(stylist("bo"), 50)
    give(open_fund(1), 40)
    skip_to(day(4, 10))
    owner = signed_in("owner")
    approve_now(ask_for(owner, 30))
    owner.send(striking(owner, "Owner", 50))
    set_rate(2)
    log_minutes(owner, 20, day(4, 10))
    give(owner, 70)

    // March owes the owner 100 minutes and Bo 40, so the fund covers half of it.
    tab = my_pay("owner")
    expect summary(tab) == [for_april, "About $50.00", "for 50 minutes, as the fund stands today"]
    expect lines(tab) == [
      "March 2027",
      "50 minutes at $1.00",
      "50 more would be carried forward",
      "30 late minutes",
      "50 minutes struck",
      "$50.00",
      "April 2027",
      "0 minutes at $2.00",
      "20 more would be carried forward",
      "$0.00",
    ]

    give(owner, 500)
    expect summary(tab) == [for_april, "About $140.00", "for 120 minutes, as the fund stands today"]
    expect tab.texts(css(".estimate li :is(strong, .number)"))
      == ["March 2027", "$100.00", "April 2027", "$40.00"]
  })
}
