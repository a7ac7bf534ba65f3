import tasks
import test_tabs { css }
import server/scenarios { TestClient, anonymous, checkpoint, kill, start, wait }
import ./account
import ./main { play }
import ./people
import ./roles { Role }
import ./salon {
  ask_for_link, day, gets_in, give, id_of, invited, log_minutes, mailed_code, restore_old_data,
  rows_of, send_invitation, signed_in, skip_to,
}
import ./supporters

with scenarios

test "disabling an owner ends their invitations, until an owner sends them again" with test_tabs {
  set_time_limit(5m)
  play(() => {
    (owner, (kim, kim_id), (lee, _)) =
      (signed_in("owner"), invited("kim", :owner), invited("lee", :owner))
    kim2s = send_invitation(kim, "kim2", :owner)
    sams = send_invitation(kim, "sam", :supporter)
    bos = send_invitation(lee, "bo", :stylist)
    expect gets_in("ann", send_invitation(kim, "ann", :stylist))
    give(owner, 100, id_of(owner, "sam"))

    owner.send(Server.people.set_disabled(kim_id, true))
    expect not gets_in("kim2", kim2s) and not gets_in("sam", sams)
    expect ask_for_link("kim2") is none and ask_for_link("SAM") is none
    office = owner.open_tab("/people")
    expect rows_of(office, "Accounts") == [
      "kim Disabled | kim@example.com | Owner",
      "kim2 Invitation ended | kim2@example.com | Owner",
      "lee | lee@example.com | Owner",
      "Owner | owner@example.com | Owner",
      "ann | ann@example.com | Stylist",
      "bo Invited | bo@example.com | Stylist",
      "sam Invitation ended | sam@example.com | Supporter",
    ]

    office.close()
    expect gets_in("bo", bos)
    expect signed_in("ann").send(Server.account.me()).role is :stylist

    owner.send(Server.people.set_disabled(kim_id, false))
    expect not gets_in("kim2", kim2s) and not gets_in("sam", sams)
    kill()
    start([])
    expect not gets_in("kim2", kim2s) and not gets_in("sam", sams)
    expect ask_for_link("kim2") is none

    new_link = send_invitation(owner, "sam", :supporter)
    owner.send(Server.people.set_disabled(kim_id, true))
    expect not gets_in("sam", sams)
    expect gets_in("sam", new_link)
    expect signed_in("sam").send(Server.supporters.my_gifts()).gifts.map(it => it.amount) == [100]
  })
}

test "giving an owner another role ends their invitations for good" {
  play(() => {
    (owner, (kim, kim_id)) = (signed_in("owner"), invited("kim", :owner))
    link = send_invitation(kim, "kim2", :owner)
    owner.send(Server.people.set_role(kim_id, each(Role.stylist, :supporter)))
    expect not gets_in("kim2", link)
    owner.send(Server.people.set_role(kim_id, :owner))
    expect not gets_in("kim2", link)
  })
}

test "disabling a stylist ends no invitation, and nor does making an owner an owner" {
  play(() => {
    (owner, (kim, kim_id), (_, ann_id)) =
      (signed_in("owner"), invited("kim", :owner), invited("ann", :stylist))
    link = send_invitation(kim, "kim2", :owner)
    owner.send(Server.people.set_disabled(ann_id, true))
    owner.send(Server.people.set_role(kim_id, :owner))
    expect gets_in("kim2", link)
  })
}

test "an invitation that races its sender's removal is refused or ends" {
  play(() => {
    (owner, (kim, kim_id), since) = (signed_in("owner"), invited("kim", :owner), checkpoint())
    removal =
      each(Server.people.set_disabled(kim_id, true), Server.people.set_role(kim_id, :stylist))
    simulate(only: [], () => {
      var racers = [
        owner.new_call(removal),
        kim.new_call(Server.people.invite("kim2", "kim2@example.com", :owner)),
      ]
      if each(false, true) { racers.reverse() }
      statuses = tasks.map_index(racers.size, i => racers[i].send().status())
      expect statuses.all(status => status is 200 | 401 | 403)
      expect owner.send(Server.people.list()).all(it => it.has_invitation_ended == it.is_invited)
      if statuses.all(status => status == 200) {
        expect not gets_in("kim2", mailed_code("kim2", since))
      }
    })
  })
}

test "the page says why an ended link is refused" with test_tabs {
  play(() => {
    (kim, kim_id) = invited("kim", :owner)
    link = send_invitation(kim, "sam", :supporter)
    tab = test_tabs.open_tab("/reset#{link}")
    signed_in("owner").send(Server.people.set_disabled(kim_id, true))
    tab.type("Password", "a-password")
    tab.click("Set password")
    expect tab.is_visible("This invitation has ended. Ask the owner to invite you again.")
  })
}

test "inviting someone again with another role is refused, and changes and sends nothing"
    with test_tabs {
  play(() => {
    _ = send_invitation(signed_in("owner"), "sam", :supporter)
    skip_to(day(3, 20))
    (office, since) = (signed_in("owner").open_tab("/people"), checkpoint())
    office.click("Invite someone")
    office.type("Their name", "Samuel")
    office.type("Their email", each("sam@example.com", "Sam@Example.com"))
    office.click("Invite")
    wait(1m)
    expect rows_of(office, "Accounts")[1] == "sam Invited | sam@example.com | Supporter"
    expect office.has_text(css("dialog"), "They're already invited as a supporter.")
    expect since.outgoing_calls("MAIL").is_empty()

    office.type("Their role", "supporter")
    office.click("Invite")
    expect gets_in("sam", mailed_code("sam", since))
    sam = signed_in("sam")
    expect sam.send(Server.supporters.monthly_totals()).is_empty()
    expect log_minutes(sam, 60) fails e and e.kind is :forbidden
  })
}

// The links that the third release mailed.
const kim2s_old_link = "cc4629ed833d4c8aad6068183bf81edn"
const sams_old_link = "ff80f81c40ececfd27913a13907ed93n"

// A scene's calls have the same keys as those that made the data, so this waits until the server
// has forgotten them. The links last a week.
fn upgrade_from(release: salon.Release) {
  wait(1h)
  restore_old_data(release)
  skip_to(day(3, 4))
}

test "an earlier release's invitations end when any owner is disabled or given another role" {
  play(() => {
    upgrade_from(:third)
    (owner, (_, lee_id)) = (signed_in("owner"), invited("lee", :owner))
    id = if each(false, true) { lee_id } else { id_of(owner, "kim") }
    owner.send(each(Server.people.set_disabled(id, true), Server.people.set_role(id, :stylist)))
    expect not gets_in("kim2", kim2s_old_link) and not gets_in("sam", sams_old_link)
    expect ask_for_link("kim2") is none
    expect gets_in("sam", send_invitation(owner, "sam", :supporter))
  })
}

test "an earlier release's invitations work until then" {
  play(() => {
    upgrade_from(:third)
    owner = signed_in("owner")
    owner.send(Server.people.set_disabled(id_of(owner, "ann"), true))
    owner.send(Server.people.set_role(id_of(owner, "kim2"), :stylist))  // She has sent none.
    expect gets_in("kim2", kim2s_old_link) and gets_in("sam", sams_old_link)
  })
}

test "an earlier release's invitations end at once if it had disabled an owner" {
  play(() => {
    upgrade_from(:third_without_kim)
    expect not gets_in("kim2", kim2s_old_link)

    owner = signed_in("owner")
    new_link = send_invitation(owner, "sam", :supporter)
    kill()
    start([])
    owner.send(Server.people.set_disabled(id_of(owner, "kim"), false))
    expect not gets_in("kim2", kim2s_old_link)
    expect gets_in("sam", new_link)
  })
}
