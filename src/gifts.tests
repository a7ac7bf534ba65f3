import test_tabs { BrowserTab, css }
import server/scenarios { TestClient, kill, start, wait }
import ./main { play }
import ./people
import ./salon {
  figures, gift_of, give, id_of, invited, newest_gift, rows_of, signed_in, supporter,
}
import ./supporters

with scenarios

test "the owner records gifts, with an account and without" with test_tabs {
  play(() => {
    (owner, (_, sam_id)) = (signed_in("owner"), invited("sam"))
    tab = owner.open_tab("/gifts")
    expect figures(tab) == ["$0.00", "$0.00", "$0.00"]

    tab.click("Record a gift")
    tab.type("Who gave it", "sa")
    tab.click("sam (sam@example.com)")
    tab.type("Amount in dollars", "1200")
    tab.click("Add to the fund")
    expect newest_gift(owner).details.giver.account_id() == sam_id

    // Typing over an account that was picked unlinks it.
    tab.click("Record a gift")
    tab.type("Who gave it", "sa")
    tab.click("sam (sam@example.com)")
    tab.type("Who gave it", "")
    tab.type("Who gave it", "Tip jar")
    tab.type("Amount in dollars", "18.35")
    tab.type("Received on", "2027-03-02")
    tab.click("Add to the fund")
    expect tab.has_text(css("dialog"), "That day hasn't come yet.")
    tab.type("Received on", "2027-02-26")
    tab.click("Add to the fund")

    expect rows_of(tab, "Gifts")
      == ["sam | Mar 1, 2027 | $1,200.00", "Tip jar No account | Feb 26, 2027 | $18.35"]
    expect figures(tab) == ["$1,218.35", "$0.00", "$1,218.35"]
  })
}

test "a gift needs a giver's name, of up to 100 characters" with test_tabs {
  play(() => {
    owner = signed_in("owner")
    tab = owner.open_tab("/gifts")
    tab.click("Record a gift")
    tab.type("Amount in dollars", "5")
    for name in ["", " ", "é".repeat(101)] {
      tab.type("Who gave it", name)
      tab.click("Add to the fund")
      expect tab.texts(css(".field-error")) == ["Enter a name of up to 100 characters."]
    }

    tab.type("Who gave it", "é".repeat(100))
    tab.click("Add to the fund")
    expect owner.send(Server.gifts.list()).balance == 5
  })
}

test "correcting or deleting a gift changes the fund to match" with test_tabs {
  play(() => {
    owner = signed_in("owner")
    give(owner, 500)
    give(owner, 20)
    tab = owner.open_tab("/gifts")
    tab.click("Correct $500.00 from A friend")
    tab.type("Amount in dollars", "0")
    tab.click("Save")
    expect tab.is_visible("Enter an amount from $0.01 to $1,000,000.")
    tab.type("Amount in dollars", "50")
    tab.click("Save")
    expect figures(tab) == ["$70.00", "$0.00", "$70.00"]
    tab.click("Delete $20.00 from A friend")
    tab.click("Delete")
    expect figures(tab) == ["$50.00", "$0.00", "$50.00"]
  })
}

test "a gift counts once, whatever the network does, and lasts through a restart" with test_tabs {
  play(() => {
    owner = signed_in("owner")
    tab = owner.open_tab("/gifts")
    tab.click("Record a gift")
    tab.type("Who gave it", "Tip jar")
    tab.type("Amount in dollars", "25")
    tab.set_network(each(:lost_request(1), :lost_reply(1), :repeat(5s)))
    tab.click("Add to the fund")
    wait(45s)
    kill()
    start([])
    expect owner.send(Server.gifts.list()).balance == 25
  })
}

test "a screen that's out of date can't correct or delete a gift" {
  play(() => {
    owner = signed_in("owner")
    give(owner, 10)
    seen = newest_gift(owner)
    _ = owner.send(Server.gifts.correct(seen.id, Edit.of(seen.details, gift_of(100))))
    late = Server.gifts.correct(seen.id, Edit.of(seen.details, gift_of(15)))
    expect owner.send(late) fails e and e.code == "changed_elsewhere"
    expect owner.send(Server.gifts.delete(Seen.of(seen))) fails e and e.code == "changed_elsewhere"

    owner.send(Server.gifts.delete(Seen.of(newest_gift(owner))))
    expect owner.send(late) fails e and e.message == "That gift has been deleted."
    expect owner.send(Server.gifts.list()).balance == 0
  })
}

test "nobody else can record a gift or read the book" {
  play(() => {
    for caller in [invited("ann", :stylist).0, supporter("sam")] {
      expect give(caller, 10) fails e and e.kind is :forbidden
      expect caller.send(Server.gifts.list()) fails e and e.kind is :forbidden
    }
  })
}

// Returns the first owner's tab and Kim's, each with the form for this gift open.
fn open_twice(gift: Str) -> (BrowserTab, BrowserTab) {
  (mine, kims) =
    (signed_in("owner").open_tab("/gifts"), invited("kim", :owner).0.open_tab("/gifts"))
  mine.click("Correct {gift}")
  kims.click("Correct {gift}")
  (mine, kims)
}

fn pick_account(tab: BrowserTab, name: Str) {
  tab.type("Who gave it", "{name}@")
  tab.click("{name} ({name}@example.com)")
}

fn amounts_seen_by(giver: TestClient) -> List<GiftAmount> {
  giver.send(Server.supporters.my_gifts()).gifts.map(it => it.amount)
}

test "if two owners change who gave a gift, the second chooses a name with its account"
    with test_tabs {
  set_time_limit(5m)
  play(() => {
    (sam, first_name) = (invited("sam").0, each("A friend", "sam"))
    signed_in("owner")
      .send(Server.gifts.record(Details { ..gift_of(100), giver: Giver(first_name) }))
    (mine, kims) = open_twice("$100.00 from {first_name}")
    pick_account(mine, "sam")
    mine.click("Save")
    kims.type("Who gave it", "Acme Ltd")
    if each(false, true) { wait(5s) }  // By then, her page has heard of the other save.
    kims.click("Save")

    expect kims.is_visible("This is now saved as from sam, on the account sam@example.com.")

    keeps_hers = each(true, false)
    kims.click(if keeps_hers { "Keep mine" } else { "Use theirs" })
    kims.click("Save")
    expect kims.count(css("dialog")) == 0
    shown = if keeps_hers { "Acme Ltd No account" } else { "sam" }
    expect rows_of(kims, "Gifts") == ["{shown} | Mar 1, 2027 | $100.00"]
    expect amounts_seen_by(sam) == if keeps_hers { [] } else { [100] }
    expect figures(kims) == ["$100.00", "$0.00", "$100.00"]
  })
}

// What an owner can enter as the giver. Two of them differ only in the account.
table Choice  | typed: Str | is_picked: Bool {
  friend      | "A friend" | false
  sam_by_name | "sam"      | false
  sam         | "sam"      | true
  tia         | "tia"      | true
}

fn enter_giver(tab: BrowserTab, choice: Choice) {
  tab.type("Who gave it", "")
  if choice.is_picked {
    pick_account(tab, choice.typed)
  } else {
    tab.type("Who gave it", choice.typed)
  }
}

// Kim also changes the amount, so she has something to save even if she leaves the giver alone.
test "a gift's name and account are saved as one owner entered them" (
  recorded: Choice,
  first: Choice,
  second: Choice,
  keeps_hers: Bool,
) with test_tabs {
  set_time_limit(5m)
  play(() => {
    (sam, tia) = (invited("sam").0, invited("tia").0)
    office = signed_in("owner").open_tab("/gifts")
    office.click("Record a gift")
    enter_giver(office, recorded)
    office.type("Amount in dollars", "100")
    office.press("enter")
    office.close()

    (mine, kims) = open_twice("$100.00 from {recorded.typed}")
    if second != recorded { enter_giver(kims, second) }
    kims.type("Amount in dollars", "70")
    if first != recorded { enter_giver(mine, first) }
    mine.press_in("Amount in dollars", "enter")
    kims.press("enter")

    is_asked = first != recorded and second != recorded and first != second
    expect kims.is_visible("Keep mine") == is_asked
    if is_asked {
      kims.press_in(if keeps_hers { "Keep mine" } else { "Use theirs" }, "enter")
    }

    if kims.count(css("dialog")) > 0 { kims.press_in("Amount in dollars", "enter") }

    saved = if second == recorded or (is_asked and not keeps_hers) { first } else { second }
    badge = if saved.is_picked { "" } else { " No account" }
    expect rows_of(kims, "Gifts") == ["{saved.typed}{badge} | Mar 1, 2027 | $70.00"]
    expect amounts_seen_by(sam) == if saved is :sam { [70] } else { [] }
    expect amounts_seen_by(tia) == if saved is :tia { [70] } else { [] }
  })
}

test "a gift is refused if its account has gone since it was picked" with test_tabs {
  play(() => {
    owner = signed_in("owner")
    owner.send(Server.people.invite("sam", "sam@example.com", :supporter))
    tab = owner.open_tab("/gifts")
    tab.click("Record a gift")
    pick_account(tab, "sam")
    tab.type("Amount in dollars", "25")
    owner.send(Server.people.withdraw(id_of(owner, "sam")))
    tab.click("Add to the fund")
    expect tab.is_visible("That account no longer exists. Type the name again.")
    expect owner.send(Server.gifts.list()).balance == 0

    tab.type("Who gave it", "Sam")
    tab.press("enter")
    expect rows_of(tab, "Gifts") == ["Sam No account | Mar 1, 2027 | $25.00"]
    expect figures(tab) == ["$25.00", "$0.00", "$25.00"]
  })
}
