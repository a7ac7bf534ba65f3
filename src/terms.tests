import test_tabs
import server/scenarios
import ./main { play }
import ./salon { invited, signed_in, supporter }

test "the owner sets the rate, and changes it" with scenarios, test_tabs {
  play(() => {
    owner = signed_in("owner")
    tab = owner.open_tab("/settings")
    tab.type("Dollars per extra minute", "45")
    tab.type("The salon's time zone", "America/Chicago")
    tab.click("Start the fund")
    expect tab.is_visible("Enter a rate from $0.01 to $10.00 a minute.")
    tab.type("Dollars per extra minute", "0.75")
    expect tab.is_visible("That's $45.00 an hour.")
    tab.click("Start the fund")
    expect owner.send(Server.terms.current()) == Terms { rate: 0.75, time_zone: "America/Chicago" }

    tab.type("Dollars per extra minute", "0.8")
    tab.type("The salon's time zone", "Narnia")
    tab.click("Save")
    expect tab.is_visible("Choose a time zone from the list.")
    tab.type("The salon's time zone", "new york")
    tab.click("America/New_York")
    tab.click("Save")
    expect owner.send(Server.terms.current()) == Terms { rate: 0.80, time_zone: "America/New_York" }
  })
}

test "a screen that's out of date can't overwrite the rate" with scenarios {
  play(() => {
    owner = signed_in("owner")
    first = Terms { rate: 1, time_zone: "UTC" }
    owner.send(Server.terms.set_up(first))
    _ = owner.send(Server.terms.update(Edit.of(first, Terms { ..first, rate: 2 })))

    late = Terms { ..first, rate: 3 }
    expect owner.send(Server.terms.set_up(late)) fails e and e.message.contains("already been set")
    expect owner.send(Server.terms.update(Edit.of(first, late))) fails e
      and e.code == "changed_elsewhere"
    expect owner.send(Server.terms.current())?.rate == 2
  })
}

test "nobody else can set the rate" with scenarios {
  play(() => {
    for caller in [invited("ann", :stylist).0, supporter("sam")] {
      setting = Server.terms.set_up(Terms { rate: 10, time_zone: "UTC" })
      expect caller.send(setting) fails e and e.kind is :forbidden
    }
  })
}
