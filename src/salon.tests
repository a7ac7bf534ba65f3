// What the scenes share. Each scene starts on the morning of March 1, 2027.
import calls { Edit }
import test_tabs { BrowserTab, css }
import time { Date }
import server/scenarios { TestClient, kill, start, wait }
import ../share/extra_time { Minutes }
import ../share/giver { Giver }
import ../share/money { GiftAmount, Rate }
import ./account { signed_in }
import ./entries
import ./gifts
import ./people { invited }
import ./terms { Terms }

pub fn day(month: Int, day_of_month: Int) -> Date {
  Date.of(2027, month, day_of_month) else panic("there's no such day")
}

// Waits until noon on that day. A session lasts 30 days, so people may have to sign in again.
pub fn skip_to(date: Date) { wait(date.start_of_day() + 12h - Clock.now()) }

// Sets the rate, and returns the owner.
pub fn open_fund(rate: Rate) -> TestClient {
  owner = signed_in("owner")
  owner.send(Server.terms.set_up(Terms { rate, time_zone: "UTC" }))
  owner
}

pub fn set_rate(rate: Rate) {
  owner = signed_in("owner")
  saved = owner.send(Server.terms.current()) else panic("the fund isn't open")
  _ = owner.send(Server.terms.update(Edit.of(saved, Terms { ..saved, rate })))
}

pub fn stylist(name: Str) -> TestClient { invited(name, :stylist).0 }
pub fn supporter(name: Str) -> TestClient { invited(name, :supporter).0 }

pub fn log_minutes(by: TestClient, minutes: Minutes, on: Date = day(3, 1)) {
  by.send(Server.entries.log(entries.Details { day: on, minutes }))
}

pub fn gift_of(amount: GiftAmount, account_id: Text? = none) -> gifts.Details {
  gifts.Details { giver: Giver("A friend", account_id), amount, day: day(3, 1) }
}

pub fn give(owner: TestClient, amount: GiftAmount, account_id: Text? = none) {
  owner.send(Server.gifts.record(gift_of(amount, account_id)))
}

// Ann has 80 minutes and Bo has 40, at 50 cents each. The fund's $45.20 covers three quarters.
pub fn short_march() {
  (ann, bo) = (stylist("ann"), stylist("bo"))
  log_minutes(ann, 50)
  log_minutes(ann, 30)
  log_minutes(bo, 40)
  give(open_fund(0.5), 45.20)
}

// The first release saved these files in a scene, on March 10. Bo's $30 for February was handed
// over on March 1, Ann has three entries of 240 minutes on March 10, and the fund has $1,000.
const first_store = embed "first_release/"

// The second release saved these on April 5, after it had paid out $40 for Ann's 150 minutes and
// Bo's 50, at a dollar each. Sam is a supporter.
const second_store = embed "second_release/"

// The third release saved these on March 1. Kim, an owner, had invited kim2 as an owner, and the
// first owner had invited Sam as a supporter. Ann is a stylist. In the second, Kim is disabled.
const third_store = embed "third_release/kim_enabled/"
const third_store_without_kim = embed "third_release/kim_disabled/"

pub type Release = first | second | third | third_without_kim

// Restarts the server on the data that it saved.
pub fn restore_old_data(release: Release = :first) {
  kill()
  scenarios.remove_file("data/state.end")
  files = match release {
    :first => first_store
    :second => second_store
    :third => third_store
    :third_without_kim => third_store_without_kim
  }

  for (name, contents) in files { scenarios.write_file("data/{name}", contents) }
  start([])
}

pub fn figures(tab: BrowserTab) -> List<Text> { tab.texts(css(".stats .figure")) }

// Each row of the table that has this label, with bars between the cells that have any text.
pub fn rows_of(tab: BrowserTab, label: Str) -> List<Text> {
  rows: Text = "table[aria-label='{label}'] tbody tr"
  List.filled_by(tab.count(css(rows)), i => {
    tab.texts(css("{rows}:nth-child({i + 1}) > *")).filter(cell => not cell.is_empty()).join(" | ")
  })
}

pub fn coverage(tab: BrowserTab) -> List<Text> { tab.texts(css(".coverage .row > *")) }
