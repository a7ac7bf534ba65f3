import calls { Edit }
import test_tabs { BrowserTab, css }
import server/scenarios { TestClient }
import ./account { UserName }
import ./main { play }
import ./payslips
import ./salon {
  coverage, day, download_payroll, february_is_ready, figures, give, log_minutes, paid_short_march,
  paying, restore_old_data, rows_of, set_rate, short_march, signed_in, skip_to, striking, stylist,
}

with scenarios

test "after payday the owner is reminded, downloads the sheet and ticks off each stylist"
    with test_tabs {
  play(() => {
    short_march()
    skip_to(day(4, 6))
    set_rate(3)  // This mustn't change a past sheet.
    tab = signed_in("owner").open_tab("/")
    expect tab.is_visible("You have $45.00 to hand over from March 2027.")
    tab.click("Open the pay sheet")
    expect figures(tab) == ["$45.20", "$45.00", "30"]
    expect coverage(tab)
      == ["March 2027", "$45.00", "90 of 120 minutes at $0.50", "30 carried forward"]

    expect download_payroll(tab) == [
      ["ann", "ann@example.com", "80", "60", "20", "30.00", "", "30.00"],
      ["bo", "bo@example.com", "40", "30", "10", "15.00", "", "15.00"],
    ]

    tab.click("Mark as handed over to ann@example.com")
    tab.click("Mark as handed over to bo@example.com")
    tab.click("Undo for bo@example.com")
    expect rows_of(tab, "Pay by stylist") == [
      "ann | ann@example.com | 80 | 60 | 20 | $30.00 | Handed over Apr 6",
      "bo | bo@example.com | 40 | 30 | 10 | $15.00 | Mark as handed over",
    ]

    tab.click("Payouts")
    expect rows_of(tab, "Past payouts") == ["March 2027 | Apr 5, 2027 | 90 | $45.00 | $15.00"]
    expect signed_in("ann").open_tab("/my-pay").texts(css(".badge")) == ["Handed over Apr 6"]
    expect signed_in("bo").open_tab("/my-pay").texts(css(".badge")) == ["Not handed over yet"]
    tab.visit("/payouts/2027-04")
    expect tab.is_visible("That month hasn't been paid out.")
  })
}

test "the payroll file shows who has been paid by hand, and what's still to pay" with test_tabs {
  play(() => {
    short_march()
    skip_to(day(4, 6))
    tab = signed_in("owner").open_tab("/payouts/2027-03")
    tab.click("Mark as handed over to ann@example.com")
    expect download_payroll(tab) == [
      ["ann", "ann@example.com", "80", "60", "20", "30.00", "2027-04-06", "0.00"],
      ["bo", "bo@example.com", "40", "30", "10", "15.00", "", "15.00"],
    ]
  })
}

type Payee = ann | bo
type Ticks = List<Payee> where it.size <= 4

// Each press ticks someone off, or undoes that. The file comes from a screen that may have missed
// them all.
test "paying what the payroll file says is still to pay gives each stylist their pay once" (
  presses: Ticks,
  is_behind: Bool,
) with test_tabs {
  set_time_limit(5m)
  play(() => {
    (owner, _) = february_is_ready()
    log_minutes(stylist("bo"), 47, day(2, 9))
    owner.send(paying(owner))
    laptop = owner.open_tab("/payouts/2027-02")
    for payee in presses {
      slip = february_slip(owner, payee.name)
      if slip.handed_over_on is none {
        owner.send(Server.history.hand_over(slip.month, slip.stylist_id))
      } else {
        owner.send(Server.history.undo_handover(Seen.of(slip)))
      }
    }

    if not is_behind { laptop.reload() }
    rows = download_payroll(laptop)
    for (payee, pay) in [(Payee.ann, "30.00"), (:bo, "47.00")] {
      is_paid = presses.count(it => it == payee) % 2 == 1
      ending: List<Text> = if is_paid { [pay, "2027-03-01", "0.00"] } else { [pay, "", pay] }
      expect rows[Int(payee)][5..] == ending
    }
  })
}

fn february_slip(owner: TestClient, name: Str) -> Payslip {
  slips = owner.send(Server.history.sheet(day(2, 1).year_month())).slips
  slips.first_where(it => it.name == name) else panic("they have no pay")
}

test "the payroll sheet tells apart two stylists who have the same name" with test_tabs {
  play(() => {
    short_march()
    _ = signed_in("bo").send(Server.account.rename(Edit.of("bo", "ann")))
    skip_to(day(4, 6))
    tab = signed_in("owner").open_tab("/payouts/2027-03")
    payees = download_payroll(tab).map(cells => (cells[0], cells[1]))  // The rest are about pay.
    expect payees.size == 2 and payees[0] != payees[1]
  })
}

// Only an address is one person's for good. Bo takes Ann's name unless he's given another.
test "whatever stylists call themselves, the owner can tell whose minutes and pay are whose" (
  anns_name: UserName,
  bos_name: UserName?,
) with test_tabs {
  set_time_limit(5m)
  play(() => expect_each_as_their_own(anns_name, bos_name else anns_name))
}

test "a stylist who takes a colleague's address as her name is still listed under her own"
    with test_tabs {
  play(
    () => expect_each_as_their_own(
      "bo@example.com",
      each("bo", "bo@example.com", "ann@example.com"),
    )
  )
}

fn expect_each_as_their_own(anns_name: UserName, bos_name: UserName) {
  (owner, ann) = february_is_ready()
  bo = stylist("bo")
  log_minutes(bo, 47, day(2, 9))
  _ = ann.send(Server.account.rename(Edit.of("ann", anns_name)))
  _ = bo.send(Server.account.rename(Edit.of("bo", bos_name)))

  theirs: List<Text> = ["ann@example.com: 30", "bo@example.com: 47"]
  tab = owner.open_tab("/entries")
  expect minutes_by_address(tab, "Entries", 5) == theirs
  tab.click("Overview")
  expect minutes_by_address(tab, "Pay by stylist", 3) == theirs
  owner.send(paying(owner))
  tab.visit("/payouts/2027-02")
  expect minutes_by_address(tab, "Pay by stylist", 3) == theirs
  expect download_payroll(tab).map(cells => "{cells[1]}: {cells[2]}").sorted() == theirs
}

// This reads the address from its own column, the second, since a name can look like one too.
fn minutes_by_address(tab: BrowserTab, label: Str, minutes_column: Int) -> List<Text> {
  cells: Text = "table[aria-label='{label}'] tbody tr > "
  emails = tab.texts(css("{cells}:nth-child(2)"))
  minutes = tab.texts(css("{cells}:nth-child({minutes_column})"))
  List.filled_by(emails.size, i => "{emails[i]}: {minutes[i]}").sorted()
}

test "pay is handed over once, by the owner, to someone who earned it" {
  play(() => {
    (owner, ann) = february_is_ready()
    owner.send(paying(owner))
    slip = copy ann.send(Server.payslips.mine())[0]
    handing_over = Server.history.hand_over(slip.month, slip.stylist_id)
    expect ann.send(handing_over) fails e and e.kind is :forbidden
    expect ann.send(Server.history.sheet(slip.month)) fails e and e.kind is :forbidden
    expect owner.send(Server.history.hand_over(slip.month, "nobody")) fails e
      and e.message == "That payout has no pay for them."
    owner.send(handing_over)
    expect owner.send(handing_over) fails e
      and e.message == "That pay has already been handed over."
  })
}

test "an Undo from a screen that's out of date leaves a later handover alone" with test_tabs {
  play(() => {
    (owner, _) = february_is_ready()
    owner.send(paying(owner))
    scenarios.wait(14h + 55m)
    laptop = owner.open_tab("/payouts/2027-02", browser: "laptop")
    laptop.click("Mark as handed over to ann@example.com")
    laptop.set_network(:offline)

    // That tick was a mistake, and Ann gets her pay after midnight.
    scenarios.wait(10m)
    desk = owner.open_tab("/payouts/2027-02")
    desk.click("Undo for ann@example.com")
    desk.click("Mark as handed over to ann@example.com")

    laptop.set_network(:ok)
    laptop.click("Undo for ann@example.com")
    scenarios.wait(1m)
    expect rows_of(desk, "Pay by stylist")
      == ["ann | ann@example.com | 30 | 30 | 0 | $30.00 | Handed over Mar 2"]
  })
}

test "an old Undo leaves alone a later handover from the same day" with test_tabs {
  set_time_limit(5m)
  play(() => {
    short_march()
    skip_to(day(4, 6))
    owner = signed_in("owner")
    laptop = owner.open_tab("/payouts/2027-03", browser: "laptop")
    laptop.click("Mark as handed over to ann@example.com")
    laptop.set_network(:offline)

    scenarios.wait(10m)
    desk = owner.open_tab("/payouts/2027-03")
    desk.click("Undo for ann@example.com")
    desk.click("Mark as handed over to ann@example.com")

    laptop.set_network(:ok)
    laptop.click("Undo for ann@example.com")
    scenarios.wait(1m)
    expect rows_of(desk, "Pay by stylist")[0].ends_with("$30.00 | Handed over Apr 6")
    desk.click("Undo for ann@example.com")
    expect rows_of(desk, "Pay by stylist")[0].ends_with("$30.00 | Mark as handed over")
  })
}

type Press = tick | undo_now | undo_as_seen(presses_ago: u8) | wait_a_day | restart
type Presses = List<Press> where it.size <= 12

test "an Undo erases only the handover that its screen showed" (presses: Presses) {
  set_time_limit(5m)
  play(() => {
    (owner, _) = february_is_ready()
    owner.send(paying(owner))

    // Handovers are numbered here. Each screen is a payslip, and the handover that it showed.
    var current: Int? = none, screens = List<(Payslip, Int?)>()
    for number, press in [Press.tick] + presses {
      slip = february_slip(owner, "ann")
      screens.push((slip, current))
      match press {
        :tick => if current is none {
          owner.send(Server.history.hand_over(slip.month, slip.stylist_id))
          current = number
        }
        :undo_now => {
          owner.send(Server.history.undo_handover(Seen.of(slip)))
          current = none
        }
        :undo_as_seen(ago) => {
          (seen, shown) = screens[screens.size - 1 - ago % screens.size]
          undoing = Server.history.undo_handover(Seen.of(seen))
          if shown == current {
            owner.send(undoing)
            current = none
          } else {
            expect owner.send(undoing) fails e and e.code == "changed_elsewhere"
          }
        }
        :wait_a_day => scenarios.move_clock(24h)
        :restart => {
          scenarios.kill()
          scenarios.start([])
        }
      }

      expect (february_slip(owner, "ann").handed_over_on is none) == (current is none)
    }
  })
}

test "a handover that an earlier release saved stands, and is told apart from a later one" {
  play(() => {
    restore_old_data()
    owner = signed_in("owner")
    slip = february_slip(owner, "bo")
    expect slip.handed_over_on == day(3, 1) and slip.still_to_pay() == 0

    undoing = Server.history.undo_handover(Seen.of(slip))
    owner.send(undoing)
    owner.send(Server.history.hand_over(slip.month, slip.stylist_id))
    expect february_slip(owner, "bo").handed_over_on == day(3, 1)
    expect owner.send(undoing) fails e and e.code == "changed_elsewhere"
  })
}

test "paying early says that adjustments become final, and each month is ticked off by itself"
    with test_tabs {
  set_time_limit(5m)
  play(() => {
    paid_short_march()
    owner = signed_in("owner")
    owner.send(striking(owner, "ann", 20))
    give(owner, 500)
    skip_to(day(5, 1))
    tab = owner.open_tab("/overview")
    tab.click("Pay out April now")
    expect tab.is_visible("Pay out $140.00 now?")
    expect tab.has_text(css("dialog"), "Your adjustments become final.")
    tab.click("Pay out")

    tab.visit("/payouts/2027-04")
    tab.click("Mark as handed over to ann@example.com")
    tab.click("Mark as handed over to bo@example.com")
    expect rows_of(tab, "Pay by stylist") == [
      "ann | ann@example.com | 100 | 100 | 0 | $100.00 | Handed over May 1",
      "bo | bo@example.com | 40 | 40 | 0 | $40.00 | Handed over May 1",
    ]

    tab.click("Payouts")
    expect rows_of(tab, "Past payouts") == [
      "April 2027 | May 1, 2027 | 140 | $140.00 | All done",
      "March 2027 | Apr 5, 2027 | 40 | $40.00 | $40.00",
    ]
  })
}

test "a name can't run as a formula in the payroll file, or spill into the next cell"
    with test_tabs {
  play(() => {
    short_march()
    _ = signed_in("ann").send(Server.account.rename(Edit.of("ann", "=1+1")))
    _ = signed_in("bo").send(Server.account.rename(Edit.of("bo", `Zoë "Bo", Jr`)))
    skip_to(day(4, 6))
    tab = signed_in("owner").open_tab("/payouts/2027-03")
    expect download_payroll(tab) == [
      ["'=1+1", "ann@example.com", "80", "60", "20", "30.00", "", "30.00"],
      [`Zoë "Bo", Jr`, "bo@example.com", "40", "30", "10", "15.00", "", "15.00"],
    ]
  })
}
