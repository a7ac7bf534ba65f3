// Forms that are left open while the salon's date moves on.
import test_tabs { BrowserTab, css }
import time { Date }
import server/scenarios { wait }
import ./entries
import ./gifts
import ./main { play }
import ./salon { day, log_minutes, newest_entry, newest_gift, signed_in, skip_to, stylist }

with scenarios, test_tabs

// Waits until 23:00 on March 31.
fn skip_to_the_evening() {
  skip_to(day(3, 31))
  wait(11h)
}

test "an entry's day follows the salon's date, unless the stylist has chosen one" {
  set_time_limit(5m)
  play(() => {
    _ = stylist("ann")
    skip_to_the_evening()
    ann = signed_in("ann")
    tab = ann.open_tab("/my-minutes")
    tab.click("Settling in")
    has_chosen = each(false, true)
    if has_chosen { tab.type("Day of the haircut", "2027-03-30") }

    wait(3h)
    expected = if has_chosen { day(3, 30) } else { day(4, 1) }
    expect tab.value("Day of the haircut") == "{expected}" and tab.is_checked("Settling in")
    tab.click("30 minutes")
    tab.click("Log these minutes")
    expect newest_entry(ann).details
      == entries.Details { day: expected, minutes: 30, reason: :settling_in }
    expect tab.value("Day of the haircut") == "2027-04-01"
  })
}

test "a new gift's day follows the salon's date, unless the owner has chosen one" {
  set_time_limit(5m)
  play(() => {
    skip_to_the_evening()
    owner = signed_in("owner")
    tab = owner.open_tab("/gifts")
    tab.click("Record a gift")
    tab.type("Amount in dollars", "10.00")
    has_chosen = each(false, true)
    if has_chosen { tab.type("Received on", "2027-03-30") }

    wait(3h)
    expected = if has_chosen { day(3, 30) } else { day(4, 1) }
    expect tab.value("Received on") == "{expected}" and tab.value("Amount in dollars") == "10.00"
    tab.type("Who gave it", "Tip jar")
    tab.press("enter")
    expect (newest_gift(owner).details.day, newest_gift(owner).details.amount) == (expected, 10)
  })
}

test "a refusal is shown at its field, and leaves a chosen day as it is" {
  play(() => {
    ann = stylist("ann")
    for _ in 0..2 { log_minutes(ann, 240) }
    tab = ann.open_tab("/my-minutes")
    tab.type("Minutes beyond a normal appointment", "5")
    tab.press("enter")
    expect tab.attribute("Minutes beyond a normal appointment", "aria-invalid") == "true"
    tab.type("Day of the haircut", "2027-03-02")
    tab.press("enter")
    expect tab.texts(css(".field-error")) == ["That day hasn't come yet."]
    expect tab.attribute("Day of the haircut", "aria-invalid") == "true"
    expect tab.value("Day of the haircut") == "2027-03-02"
  })
}

test "a correction keeps its saved day" {
  set_time_limit(5m)
  play(() => {
    skip_to_the_evening()
    owner = signed_in("owner")
    log_minutes(owner, 20, day(3, 31))
    owner.send(Server.gifts.record(gifts.Details { ..salon.gift_of(10), day: day(3, 31) }))
    (chair, office) = (owner.open_tab("/my-minutes"), owner.open_tab("/gifts"))
    chair.click("Correct 20 minutes on Mar 31")
    chair.type(css("dialog [inputmode=numeric]"), "25")
    office.click("Correct $10.00 from A friend")
    office.type("Amount in dollars", "15")

    wait(3h)
    chair.click("Save")
    office.click("Save")
    expect newest_entry(owner).details == entries.Details { day: day(3, 31), minutes: 25 }
    expect (newest_gift(owner).details.day, newest_gift(owner).details.amount) == (day(3, 31), 15)
  })
}

// Typing today's date chooses it too.
type Step =
  | tap_reason
  | tap_minutes
  | type_minutes
  | choose_yesterday
  | choose_today
  | midnight
  | reload
  | log

type Steps = List<Step> where it.size <= 8

test "whatever else a stylist does, the form's day is the one she chose, or else today" (
  steps: Steps,
) {
  set_time_limit(5m)
  play(() => {
    ann = stylist("ann")
    tab = ann.open_tab("/my-minutes")
    var today = 1, chosen: Date? = none
    for step in steps + [Step.midnight, :log] {
      match step {
        :tap_reason => tab.click("Settling in")
        :tap_minutes => tab.click("30 minutes")
        :type_minutes => tab.type("Minutes beyond a normal appointment", "7")
        :choose_yesterday | :choose_today => {
          date = day(3, if step is :choose_today { today } else { max(today - 1, 1) })
          tab.type("Day of the haircut", "2027-01-01")
          tab.type("Day of the haircut", "{date}")
          chosen = date
        }
        :midnight => {
          today += 1
          scenarios.move_clock(24h)
          wait(5s)
        }
        :reload => {
          // The page doesn't always put back what was typed, and the day then starts afresh.
          tab.reload()
          if tab.value("Day of the haircut") == "{day(3, today)}" { chosen = none }
        }
        :log => {
          tab.type("Minutes beyond a normal appointment", "5")
          tab.press("enter")
          expect newest_entry(ann).details.day == (chosen else day(3, today))
          chosen = none
        }
      }

      expect tab.value("Day of the haircut") == "{chosen else day(3, today)}"
    }
  })
}
