import test_tabs { open_tab }
import server/scenarios { TestClient, anonymous, checkpoint }
import ./main { play }
import ./payslips
import ./reset
import ./salon {
  day, figures, gift_of, give, id_of, invited, log_minutes, mailed_code, newest_gift, open_fund,
  rows_of, signed_in, skip_to,
}
import ./supporters

test "an owner invites someone as an owner, demotes them, and disables them"
    with scenarios, test_tabs {
  play(() => {
    (office, since) = (signed_in("owner").open_tab("/account"), checkpoint())
    office.click("People")
    office.click("Invite someone")
    office.type("Their name", "ann")
    office.type("Their email", "ann@example.com")
    office.type("Their role", "owner")
    office.click("Invite")
    anonymous().send(Server.reset.set_password(mailed_code("ann", since), "a-password"))

    ann = signed_in("ann")
    expect ann.send(Server.people.list()).size == 2
    office.click("Change ann@example.com")
    office.click("Make supporter")
    expect ann.send(Server.people.list()) fails e and e.kind is :forbidden
    office.click("Change ann@example.com")
    office.click("Disable")
    expect rows_of(office, "Accounts")
      == ["Owner | owner@example.com | Owner", "ann Disabled | ann@example.com | Supporter"]
    expect ann.send(Server.people.list()) fails e and e.kind is :signed_out
  })
}

test "a stylist can't invite anyone, give a role or disable an account" with scenarios {
  play(() => {
    ((ann, ann_id), (_, sam_id)) = (invited("ann", :stylist), invited("sam"))
    for call in [
      Server.people.invite("cy", "cy@example.com", :supporter),
      Server.people.set_role(ann_id, :owner),
      Server.people.set_disabled(sam_id, true),
    ] {
      expect ann.send(call) fails e and e.kind is :forbidden
    }
  })
}

test "an owner can disable another, even the first, but not themselves" with scenarios {
  play(() => {
    ((ann, ann_id), first) = (invited("ann", :owner), signed_in("owner"))
    ann.send(Server.people.set_disabled(id_of(ann, "owner"), true))
    expect first.send(Server.people.list()) fails e and e.kind is :signed_out
    expect ann.send(Server.people.set_disabled(ann_id, true)) fails e and e.kind is :forbidden
  })
}

test "a gift stays in the fund if its giver's invitation is withdrawn" with scenarios {
  play(() => {
    owner = signed_in("owner")
    owner.send(Server.people.invite("sam", "sam@example.com", :supporter))
    give(owner, 10, id_of(owner, "sam"))
    owner.send(Server.people.withdraw(id_of(owner, "sam")))
    expect newest_gift(owner).details == gift_of(10, none)
  })
}

test "a stylist who is made a supporter is still paid, and sees what each role may see"
    with scenarios, test_tabs {
  play(() => {
    (first_day, ann_id) = invited("ann", :stylist)
    give(open_fund(1), 50)
    log_minutes(first_day, 20)
    signed_in("owner").send(Server.people.set_role(ann_id, :supporter))
    skip_to(day(4, 6))
    (owner, ann) = (signed_in("owner"), signed_in("ann"))
    expect rows_of(owner.open_tab("/payouts/2027-03"), "Pay by stylist")
      == ["ann | ann@example.com | 20 | 20 | 0 | $20.00 | Mark as handed over"]
    expect ann.send(Server.payslips.mine()) fails e and e.kind is :forbidden
    tab = ann.open_tab("/months")
    expect rows_of(tab, "Monthly totals") == ["March 2027 | 20 | 20 | 0 | $50.00 | $20.00 | $30.00"]

    owner.send(Server.people.set_role(ann_id, :stylist))
    tab.visit("/my-pay")
    expect figures(tab) == ["$20.00", "20", "0"]
    expect ann.send(Server.supporters.monthly_totals()) fails e and e.kind is :forbidden
  })
}
