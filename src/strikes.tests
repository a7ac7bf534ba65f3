import tasks
import test_tabs { BrowserTab, css }
import server/scenarios { TestClient }
import ./approvals
import ./main { play }
import ./requests
import ./salon {
  approve_now, ask_for, coverage, day, download_payroll, figures, give, last_pay, log_minutes,
  newest_entry, next_sheet, paid_short_march, paying, refreshed, restore_old_data, rows_of,
  signed_in, skip_to, striking, undoing_newest,
}
import ./supporters

with scenarios

fn too_many(left: Int) -> Text { "That's more than is carried. {left} can be struck." }

// The minutes that each payout logged, covered and left waiting, newest first.
fn public_minutes() -> List<(Int, Int, Int)> {
  months = signed_in("sam").send(Server.supporters.monthly_totals())
  months.map(it => (it.minutes_logged, it.minutes_covered, it.minutes_carried))
}

fn strike_by_form(tab: BrowserTab, minutes: Int) {
  tab.type("Minutes to strike", "{minutes}")
  tab.click("Strike these minutes")
}

test "a typing mistake is struck, and the next payslip shows that with nothing to pay"
    with test_tabs {
  set_time_limit(5m)
  play(() => {
    paid_short_march()
    office = signed_in("owner").open_tab("/adjustments")
    office.click("Strike ann@example.com's minutes from March 2027")
    strike_by_form(office, 121)
    expect office.is_visible(too_many(120))
    strike_by_form(office, 120)
    expect rows_of(office, "Carried minutes") == [
      "ann | ann@example.com | March 2027 | 120 | 120 | 0 | Strike",
      "bo | bo@example.com | March 2027 | 40 | 0 | 40 | Strike",
    ]

    office.click("Strike ann@example.com's minutes from March 2027")
    strike_by_form(office, 1)
    expect office.is_visible(too_many(0))
    office.close()

    at_once = signed_in("ann").open_tab("/my-pay")
    expect rows_of(at_once, "Struck minutes")
      == ["March 2027 | 120 | Typing mistake | Apr 10, 2027 | For the April 2027 payout"]
    expect at_once.is_visible("of which 120 struck since")
    at_once.close()

    give(signed_in("owner"), 100)
    log_minutes(signed_in("bo"), 60, day(4, 10))
    skip_to(day(5, 5))
    expect last_pay("bo") == ["2027-03: 40 of 40 for 40.00", "2027-04: 60 of 60 for 60.00"]
    ann = signed_in("ann")
    tab = ann.open_tab("/my-pay", browser: "later")
    expect figures(tab) == ["$30.00", "30", "0"] and not tab.screen().contains("struck since")
    expect tab.texts(css(".payslip h2, .large-figure"))
      == ["April 2027 payout", "$0.00", "March 2027 payout", "$30.00"]
    expect coverage(tab)[..4]
      == ["March 2027", "$0.00", "0 of 0 minutes at $1.00", "120 minutes struck"]
    expect rows_of(tab, "Struck minutes")[0].ends_with("Final, in the April 2027 payout")
    expect newest_entry(ann).details.minutes == 150

    totals = signed_in("sam").open_tab("/months")
    expect rows_of(totals, "Monthly totals")[0].starts_with("April 2027 | -60 | 100 | 0 | ")
    expect totals.screen().contains("struck as mistakes, so they can be below zero")
  })
}

test "the next payout takes in strikes and approvals, which are then final" with test_tabs {
  set_time_limit(5m)
  play(() => {
    paid_short_march()
    owner = signed_in("owner")
    owner.send(striking(owner, "ann", 50))
    office = owner.open_tab("/adjustments")
    office.click("Undo striking ann@example.com's 50 minutes from March 2027")
    expect office.is_visible("No minutes have been struck.")
    office.click("Strike ann@example.com's minutes from March 2027")
    office.type("Why", "Logged twice")
    strike_by_form(office, 30)
    request = ask_for(signed_in("bo"), 20)
    approve_now(request)
    expect owner.send(striking(owner, "bo", 41)) fails e and e.message == too_many(40)
    give(owner, 100)
    office.visit("/overview")
    expect rows_of(office, "Pay by stylist") == [
      "ann | ann@example.com | 90 | 60 | 30 | $60.00",
      "bo | bo@example.com | 60 | 40 | 20 | $40.00",
    ]

    office.close()
    skip_to(day(5, 5))
    sheet = owner.open_tab("/payouts/2027-04")
    expect download_payroll(sheet) == [
      ["ann", "ann@example.com", "90", "60", "30", "60.00", "", "60.00"],
      ["bo", "bo@example.com", "60", "40", "20", "40.00", "", "40.00"],
    ]
    expect rows_of(sheet, "Adjustments in this payout") == [
      "ann | ann@example.com | March 2027 | 0 | 30",
      "bo | bo@example.com | March 2027 | 20 | 0",
    ]
    sheet.click("Adjustments")
    expect rows_of(sheet, "Struck minutes") == [
      "ann | ann@example.com | March 2027 | 30 | Logged twice | Apr 10, 2027 | Final, in the April 2027 payout",
    ]

    sheet.close()
    expect last_pay("ann") == ["2027-03: 60 of 90 for 60.00"]
    expect last_pay("bo") == ["2027-03: 40 of 60 for 40.00"]
    expect owner.send(undoing_newest(owner)) fails e
      and e.message == "A payout has taken in that strike, so it's final."
    expect owner.send(Server.approvals.undo(Seen.of(refreshed(owner, request)))) fails e
      and e.message == "A payout has taken in that approval, so it's final."

    give(owner, 500)
    skip_to(day(6, 5))
    expect last_pay("ann") == ["2027-03: 30 of 30 for 30.00"]
    expect last_pay("bo") == ["2027-03: 20 of 20 for 20.00"]
    skip_to(day(7, 5))
    expect public_minutes() == [(0, 0, 0), (0, 50, 0), (-10, 100, 50), (200, 40, 160)]
  })
}

test "a strike is for 1 minute up to what's carried, on the figures that the owner saw" {
  play(() => {
    paid_short_march()
    owner = signed_in("owner")
    expect owner.send(striking(owner, "ann", each(0, -5))) fails e
      and e.message == "Enter at least 1 minute. 120 can be struck."
    expect owner.send(striking(owner, "ann", Int.max_value())) fails e
      and e.message == too_many(120)

    (once, too_late) = (striking(owner, "ann", 50), striking(owner, "bo", 1))
    owner.send(once)
    expect owner.send(once) fails e and e.code == "changed_elsewhere"
    expect owner.send(striking(owner, "ann", 71)) fails e and e.message == too_many(70)

    // Pay is never taken back.
    give(owner, 500)
    skip_to(day(5, 5))
    expect owner.send(Server.strikes.carried()).is_empty()
    expect owner.send(too_late) fails e and e.message == too_many(0)
  })
}

test "the owner can put right a month that the second release paid out, and nobody else can" {
  play(() => {
    skip_to(day(4, 10))
    restore_old_data(:second)
    (owner, ann, bo, sam) =
      (signed_in("owner"), signed_in("ann"), signed_in("bo"), signed_in("sam"))
    as_they_were = sam.send(Server.supporters.monthly_totals())
    owner.send(striking(owner, "ann", 20))
    request = ask_for(ann, 15)
    expect ann.send(Server.strikes.mine()).map(it => it.minutes) == [20]
    expect bo.send(Server.strikes.mine()).is_empty()
    expect bo.send(Server.requests.mine()).is_empty()
    expect bo.send(Server.requests.withdraw(Seen.of(request))) fails e and e.kind is :not_found
    expect ask_for(sam, 15) fails e and e.kind is :forbidden

    for other in [ann, bo, sam] {
      for call in [
        Server.approvals.approve(Seen.of(request)),
        Server.approvals.decline(Seen.of(request)),
        Server.approvals.undo(Seen.of(request)),
        striking(owner, "ann", 1),
        undoing_newest(owner),
      ] {
        expect other.send(call) fails e and e.kind is :forbidden
      }
    }

    approve_now(request)
    skip_to(day(5, 4))
    expect sam.send(Server.supporters.monthly_totals()) == as_they_were
    skip_to(day(5, 5))
    expect public_minutes() == [(-5, 0, 155), (200, 40, 160)]
  })
}

test "strikes, a decision and a payout race, and every minute is still accounted for" {
  play(() => {
    paid_short_march()
    skip_to(day(5, 1))
    (owner, ann) = (signed_in("owner"), signed_in("ann"))
    request = Seen.of(ask_for(ann, 15))
    simulate(only: [], () => {
      racers = [
        owner.new_call(striking(owner, "ann", 100)),
        owner.new_call(striking(owner, "ann", 100)),
        owner.new_call(Server.approvals.approve(request)),
        ann.new_call(Server.requests.withdraw(request)),
        owner.new_call(paying(owner)),
      ]

      statuses = tasks.map_index(racers.size, i => racers[i].send().status())
      expect statuses.all(status => status < 500)
      won = statuses.map(status => status == 200)
      expect won[0] != won[1] and won[2] != won[3]
      expect next_sheet(owner).slips.map(it => it.tally.owed) == [if won[2] { 35 } else { 20 }, 40]
    })
  })
}
