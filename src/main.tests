// Scenes run the real main on a simulated network, disk and clock.
import test_tabs { css, open_tab }
import server/scenarios
import ./salon { figures, mailed_code, rows_of, sign_in_by_form }

// Starts the server and runs a scene.
pub fn play(scene: fn()) {
  settings: [Str] = [
    "OWNER_EMAIL=owner@example.com",
    "OWNER_PASSWORD=a-password",
    "SMTP={scenarios.mail_relay_address("smtp")}",
    "MAIL_FROM=app@example.com",
    "SITE_URL=https://app.example",
  ]

  scenarios.run(main, settings: settings, scene)
}

test "README.md's example leads to the forecast that it shows" with scenarios, test_tabs {
  set_time_limit(5m)
  play(() => {
    (office, since) = (open_tab("/"), scenarios.checkpoint())
    sign_in_by_form(office, "owner", "a-password")
    office.type("Dollars per extra minute", "1")
    office.click("Start the fund")
    office.click("People")
    office.click("Invite someone")
    office.type("Their name", "Ann")
    office.type("Their email", "ann@example.com")
    office.click("Invite")

    chair = open_tab("/reset#{mailed_code("ann", since)}", browser: "private")
    chair.type("Password", "long-breaks-welcome")
    chair.click("Set password")
    chair.click("Sign in with it")
    sign_in_by_form(chair, "ann", "long-breaks-welcome")
    chair.click("60 minutes")
    chair.click("Log these minutes")

    office.click("Overview")
    office.click("Record a gift")
    office.type("Who gave it", "Tip jar")
    office.type("Amount in dollars", "45")
    office.click("Add to the fund")
    expect figures(office) == ["$45.00", "$60.00", "$45.00", "$0.00"]
    expect rows_of(office, "Pay by stylist") == ["Ann | ann@example.com | 60 | 45 | 15 | $45.00"]
    chair.click("My pay")
    expect chair.texts(css(".estimated-pay")) == ["About $60.00"]
  })
}
