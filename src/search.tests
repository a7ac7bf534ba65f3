// The Search box on Entries, Gifts and People.
import calls { Seen }
import test_tabs { BrowserTab, css }
import server/scenarios { TestClient, wait }
import ../share/extra_time { Minutes, Reason }
import ../share/giver { Giver }
import ./entries
import ./gifts
import ./main { play }
import ./people
import ./review
import ./salon {
  change_minutes, day, figures, gift_of, give, id_of, invited, newest_entry, rows_of,
  send_invitation, sign_in_by_form, signed_in, stylist,
}

with scenarios, test_tabs

fn search(tab: BrowserTab, table_label: Str, words: Str) -> List<Text> {
  tab.type("Search", words)
  wait(1s)
  if tab.is_visible("No results") { [] } else { rows_of(tab, table_label) }
}

fn log_for(by: TestClient, reason: Reason, minutes: Minutes) {
  by.send(Server.entries.log(entries.Details { day: day(3, 1), minutes, reason }))
}

test "Entries is searched by reason and badge, and its totals follow" {
  play(() => {
    (owner, ann) = (signed_in("owner"), stylist("ann"))
    log_for(ann, :breaks, 137)
    log_for(ann, :other, 20)
    log_for(ann, :second_try, 15)
    log_for(ann, :settling_in, 11)
    owner.send(Server.review.set_aside(Seen.of(newest_entry(ann)), true))

    tab = owner.open_tab("/entries")
    for (words, row, totals) in [
      ("Long breaks", "Long breaks | 137 | Set aside", "137 in 1"),
      ("long", "Long breaks | 137 | Set aside", "137 in 1"),
      ("Something else", "Something else | 20 | Set aside", "20 in 1"),
      ("A second try", "A second try | 15 | Set aside", "15 in 1"),
      ("Not counted", "Settling in Not counted | 11 | Count again", "0 in 0"),
    ] {
      expect search(tab, "Entries", words) == ["ann | ann@example.com | Mar 1, 2027 | {row}"]
      expect figures(tab).join(" in ") == totals
    }
  })
}

test "Gifts is searched by badge, and by amount however it's written" {
  play(() => {
    (owner, (_, ann_id)) = (signed_in("owner"), invited("ann", :stylist))
    give(owner, 1200)
    owner.send(Server.gifts.record(gifts.Details { ..gift_of(18.35), giver: Giver("ann", ann_id) }))

    tab = owner.open_tab("/gifts")
    for words in ["No account", "$1,200.00", "1200"] {
      expect search(tab, "Gifts", words) == ["A friend No account | Mar 1, 2027 | $1,200.00"]
    }

    expect search(tab, "Gifts", "$18.35") == ["ann | Mar 1, 2027 | $18.35"]
  })
}

test "People is searched by badge" {
  play(() => {
    (owner, (_, ann_id)) = (signed_in("owner"), invited("ann", :stylist))
    _ = send_invitation(owner, "sam", :supporter)

    tab = owner.open_tab("/people")
    expect search(tab, "Accounts", "Invited") == ["sam Invited | sam@example.com | Supporter"]
    expect search(tab, "Accounts", "Disabled").is_empty()
    owner.send(Server.people.set_disabled(ann_id, true))
    wait(2s)  // The page asks for this list that often.
    expect search(tab, "Accounts", "Disabled") == ["ann Disabled | ann@example.com | Stylist"]
  })
}

// This reads each row from the screen, so it also covers a column or a badge that's added later.
// The last cell has the buttons.
fn expect_each_row_to_be_found(tab: BrowserTab, table_label: Str) {
  rows = rows_of(tab, table_label)
  expect not rows.is_empty()
  for i, row in rows {
    expect search(tab, table_label, "") == rows
    cells = tab.texts(css("table[aria-label='{table_label}'] tbody tr:nth-child({i + 1}) > *"))
    shown = cells[..cells.size - 1]
    for words in shown { expect search(tab, table_label, words).has(row) }
    expect search(tab, table_label, shown.join(" ")).has(row)
  }
}

type Standing = counted | set_aside | corrected

test "any entry is found by all that it shows" {
  play(() => {
    (owner, ann) = (signed_in("owner"), stylist("ann"))
    log_for(ann, each(Reason.all), 137)
    standing = each(Standing.all)
    if standing is not :counted {
      owner.send(Server.review.set_aside(Seen.of(newest_entry(ann)), true))
    }

    if standing is :corrected { change_minutes(ann, newest_entry(ann), 104) }
    expect_each_row_to_be_found(owner.open_tab("/entries"), "Entries")
  })
}

test "any gift is found by all that it shows, however the browser writes money and dates" {
  play(() => {
    (owner, (_, sam_id)) = (signed_in("owner"), invited("sam"))
    give(owner, 0.01)
    give(owner, 1234.5, sam_id)
    give(owner, 1_000_000)
    tab = test_tabs.open_blank_tab()
    tab.set_language(each("en-US", "de-DE", "fr-FR"))
    tab.visit("/gifts")
    sign_in_by_form(tab, "owner", "a-password")
    expect_each_row_to_be_found(tab, "Gifts")
  })
}

test "anyone in People is found by all that their row shows" {
  play(() => {
    (owner, (kim, kim_id), _) = (signed_in("owner"), invited("kim", :owner), stylist("ann"))
    _ = send_invitation(kim, "sam", :supporter)
    _ = send_invitation(owner, "bo", :stylist)
    _ = send_invitation(owner, "cy", :owner)
    for id in [kim_id, id_of(owner, "cy")] { owner.send(Server.people.set_disabled(id, true)) }

    expect_each_row_to_be_found(owner.open_tab("/people"), "Accounts")
  })
}
