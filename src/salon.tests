// What the scenes share, apart from `play`, which has to be in main.tests to run main. No other
// file of tests exports anything. Each scene starts on the morning of March 1, 2027.
//
// `Server.FILE.NAME(…)` makes the call that the page would. A client's `send` sends it and returns
// the result, or fails as it would on the page. `post_call` returns the whole reply.
import calls { Edit, Seen }
import csv
import test_tabs { BrowserTab, css }
import time { Date }
import server/scenarios {
  Checkpoint, TestClient, anonymous, as_user, becomes_true, checkpoint, kill, last_as_reply, start,
  wait,
}
import ../share/extra_time { Minutes }
import ../share/giver { Giver }
import ../share/money { GiftAmount, Rate }
import ./account
import ./approvals
import ./entries { Entry }
import ./gifts { Gift }
import ./payouts { PaySheet }
import ./payslips
import ./people
import ./requests { Request }
import ./reset
import ./review
import ./roles { Role }
import ./strikes
import ./terms { Terms }

// ## Dates

pub fn day(month: Int, day_of_month: Int) -> Date {
  Date.of(2027, month, day_of_month) else panic("there's no such day")
}

// Waits until noon on that day. A session lasts 30 days, so people may have to sign in again.
pub fn skip_to(date: Date) { wait(date.start_of_day() + 12h - Clock.now()) }

// ## Accounts

// The settings in `play` add the owner, who is `signed_in("owner")`.
pub fn signed_in(name: Str) -> TestClient {
  signing_in = Server.account.sign_in("{name}@example.com", "a-password")
  as_user(name).with_login(anonymous().post_call(signing_in))
}

pub fn sign_in_by_form(tab: BrowserTab, name: Str, password: Str) {
  tab.type("Email", "{name}@example.com")
  tab.type("Password", password)
  tab.click("Sign in")
}

pub fn stylist(name: Str) -> TestClient { invited(name, :stylist).0 }
pub fn supporter(name: Str) -> TestClient { invited(name, :supporter).0 }

// Returns someone whom the owner has invited and who has signed in, and their account's id.
pub fn invited(name: Str, role: Role = :supporter) -> (TestClient, Text) {
  owner = signed_in("owner")
  anonymous().send(Server.reset.set_password(send_invitation(owner, name, role), "a-password"))
  (signed_in(name), id_of(owner, name))
}

// Tries to join with no help from the owner, and returns the visitor that they still are.
pub fn uninvited(name: Str) -> TestClient {
  joining = Server.account.join(name, "{name}@example.com", "a-password", none)
  expect anonymous().send(joining) fails e and e.kind is :forbidden
  anonymous()
}

pub fn id_of(owner: TestClient, name: Str) -> Text {
  everyone = owner.send(Server.people.list())
  copy (everyone.first_where(it => it.email == "{name}@example.com") else panic("not listed")).id
}

// Returns the code in their link.
pub fn send_invitation(by: TestClient, name: Str, role: Role) -> Text {
  since = checkpoint()
  by.send(Server.people.invite(name, "{name}@example.com", role))
  mailed_code(name, since)
}

// Uses the link. A refusal has to be the mutation's own, and not a broken rule or a panic.
pub fn gets_in(name: Str, code: Str) -> Bool {
  anonymous().send(Server.reset.set_password(code, "a-password")) catch e {
    expect e.kind is :invalid | :forbidden
    expect anonymous().send(Server.account.sign_in("{name}@example.com", "a-password")) fails _
    return false
  }

  _ = signed_in(name).send(Server.account.me())
  true
}

// Asks to reset their password, and returns the code if one is mailed. It waits first, since they
// get one mail in ten minutes at most.
pub fn ask_for_link(name: Str) -> Text? {
  wait(11m)
  since = checkpoint()
  anonymous().send(Server.reset.send_link("{name}@example.com"))
  wait(20s)
  if since.outgoing_calls("MAIL").is_empty() { none } else { mailed_code(name, since) }
}

// Returns the code in the newest mail to them, which starts with a link that ends in it.
pub fn mailed_code(name: Str, since: Checkpoint) -> Text {
  to_them: Text = "MAIL {name.lower_ascii()}@example.com"
  expect becomes_true(20s, () => not since.outgoing_calls(to_them).is_empty())
  line = copy last_as_reply(since.outgoing_calls(to_them)).body.lines()[0]
  Text(line.cut('#').1 else panic("that mail has no link"))
}

// ## The rate, and gifts

// Sets the rate, and returns the owner.
pub fn open_fund(rate: Rate) -> TestClient {
  owner = signed_in("owner")
  owner.send(Server.terms.set_up(Terms { rate, time_zone: "UTC" }))
  owner
}

pub fn set_rate(rate: Rate) {
  owner = signed_in("owner")
  saved = owner.send(Server.terms.current()) else panic("the fund isn't open")
  _ = owner.send(Server.terms.update(Edit.of(saved, Terms { ..saved, rate })))
}

pub fn gift_of(amount: GiftAmount, account_id: Text? = none) -> gifts.Details {
  gifts.Details { giver: Giver("A friend", account_id), amount, day: day(3, 1) }
}

pub fn give(owner: TestClient, amount: GiftAmount, account_id: Text? = none) {
  owner.send(Server.gifts.record(gift_of(amount, account_id)))
}

pub fn newest_gift(owner: TestClient) -> Gift { copy owner.send(Server.gifts.list()).gifts[0] }

// ## Entries

pub fn log_minutes(by: TestClient, minutes: Minutes, on: Date = day(3, 1)) {
  by.send(Server.entries.log(entries.Details { day: on, minutes }))
}

pub fn newest_entry(by: TestClient) -> Entry {
  copy by.send(Server.entries.mine()).entries[0].entry
}

pub fn change_minutes(by: TestClient, entry: Entry, minutes: Minutes) {
  change_entry(by, entry, entries.Details { ..entry.details, minutes })
}

pub fn change_entry(by: TestClient, entry: Entry, details: entries.Details) {
  _ = by.send(Server.entries.correct(entry.id, Edit.of(entry.details, details)))
}

pub fn has_left(minutes: Int) -> Text {
  "A day can hold 480 minutes at most, and that day has {minutes} left."
}

// ## Late and struck minutes

// Returns the request as its stylist's screen then shows it.
pub fn ask_for(by: TestClient, minutes: Minutes, on: Date = day(3, 12)) -> Request {
  wait(1s)
  by.send(Server.requests.ask(entries.Details { day: on, minutes }))
  copy by.send(Server.requests.mine())[0]
}

pub fn approve_now(request: Request) {
  signed_in("owner").send(Server.approvals.approve(Seen.of(request)))
}

// The request as the owner's screen shows it now.
pub fn refreshed(owner: TestClient, request: Request) -> Request {
  all = owner.send(Server.approvals.list()).flat_map(it => it.requests)
  all.first_where(it => it.id == request.id) else panic("every request stays listed")
}

// Strikes from the oldest month that they have carried.
pub fn striking(owner: TestClient, name: Str, minutes: Int) -> calls.ExportCall<()> {
  rows = owner.send(Server.strikes.carried())
  row = rows.first_where(it => it.stylist == name) else panic("they have nothing carried")
  Server.strikes.strike(Seen.of(row.carried), minutes, :typing_mistake)
}

pub fn undoing_newest(owner: TestClient) -> calls.ExportCall<()> {
  Server.strikes.undo(owner.send(Server.strikes.list())[0].strike.id)
}

// ## Payouts

pub fn next_sheet(owner: TestClient) -> PaySheet {
  owner.send(Server.payouts.next()) else panic("the fund isn't open")
}

pub fn paying(owner: TestClient) -> calls.ExportCall<()> {
  Server.payouts.pay_now(Seen.of(next_sheet(owner)))
}

// The lines of someone's latest payslip.
pub fn last_pay(name: Str) -> List<Text> {
  slips = signed_in(name).send(Server.payslips.mine())
  latest = slips.first() else return []
  latest.lines.map(it => "{it.month}: {it.tally.paid} of {it.tally.owed} for {it.tally.amount}")
}

// ## Where a scene can begin

// Ann has 30 minutes in February, which can be paid out at once, and the fund has $100.
pub fn february_is_ready() -> (TestClient, TestClient) {
  (owner, ann) = (open_fund(1), stylist("ann"))
  log_minutes(ann, 30, day(2, 20))
  give(owner, 100)
  (owner, ann)
}

// Ann has 80 minutes and Bo has 40, at 50 cents each. The fund's $45.20 covers three quarters.
pub fn short_march() {
  (ann, bo) = (stylist("ann"), stylist("bo"))
  log_minutes(ann, 50)
  log_minutes(ann, 30)
  log_minutes(bo, 40)
  give(open_fund(0.5), 45.20)
}

// Ann is paid for 60 minutes in March, at a dollar each, and Bo has none. It's then April 10.
pub fn paid_march(fund: GiftAmount) {
  log_minutes(stylist("ann"), 60)
  _ = (stylist("bo"), supporter("sam"))
  give(open_fund(1), fund)
  skip_to(day(4, 10))
}

// Ann is paid for 30 of her 150 minutes, and Bo for 10 of his 50. It's then April 10.
pub fn paid_short_march() {
  log_minutes(stylist("ann"), 150)
  log_minutes(stylist("bo"), 50)
  _ = supporter("sam")
  give(open_fund(1), 40)
  skip_to(day(4, 10))
}

// Ann has 240 minutes on March 10, and 200 more that were set aside. It's then April 10.
pub fn nearly_full_day() {
  (owner, ann) = (open_fund(1), stylist("ann"))
  skip_to(day(3, 10))
  log_minutes(ann, 240, day(3, 10))
  wait(1s)
  log_minutes(ann, 200, day(3, 10))
  owner.send(Server.review.set_aside(Seen.of(newest_entry(ann)), true))
  log_minutes(ann, 7, day(3, 9))
  log_minutes(stylist("bo"), 9, day(3, 10))
  skip_to(day(4, 10))
}

// The first release saved these files in a scene, on March 10. Bo's $30 for February was handed
// over on March 1, Ann has three entries of 240 minutes on March 10, and the fund has $1,000.
const first_store = embed "first_release/"

// The second release saved these on April 5, after it had paid out $40 for Ann's 150 minutes and
// Bo's 50, at a dollar each. Sam is a supporter.
const second_store = embed "second_release/"

// The third release saved these on March 1. Kim, an owner, had invited kim2 as an owner, and the
// first owner had invited Sam as a supporter. Ann is a stylist. In the second, Kim is disabled.
const third_store = embed "third_release/kim_enabled/"
const third_store_without_kim = embed "third_release/kim_disabled/"

pub type Release = first | second | third | third_without_kim

// Restarts the server on the data that it saved.
pub fn restore_old_data(release: Release = :first) {
  kill()
  scenarios.remove_file("data/state.end")
  files = match release {
    :first => first_store
    :second => second_store
    :third => third_store
    :third_without_kim => third_store_without_kim
  }

  for (name, contents) in files { scenarios.write_file("data/{name}", contents) }
  start([])
}

// ## Reading a screen

pub fn figures(tab: BrowserTab) -> List<Text> { tab.texts(css(".stats .figure")) }

// Each row of the table that has this label, with bars between the cells that have any text.
pub fn rows_of(tab: BrowserTab, label: Str) -> List<Text> {
  rows: Text = "table[aria-label='{label}'] tbody tr"
  List.filled_by(tab.count(css(rows)), i => {
    tab.texts(css("{rows}:nth-child({i + 1}) > *")).filter(cell => not cell.is_empty()).join(" | ")
  })
}

pub fn coverage(tab: BrowserTab) -> List<Text> { tab.texts(css(".coverage .row > *")) }

// Each stylist's cells. A blank line, or a row that doesn't fit the headings, fails the test.
pub fn download_payroll(tab: BrowserTab) -> List<List<Text>> {
  tab.click("Download for payroll")
  file = tab.downloads().last() else panic("nothing was downloaded")
  text = file.text()
  var reader = csv.reader_with_blank_lines(text.strip_prefix("\u{feff}") else text, ',')
  rows = reader.read_all()
  expect rows[0].join(",")
    == "Stylist,Email,Minutes owed,Minutes covered,Minutes carried,Pay,Handed over,Still to pay"
  expect rows.all(cells => cells.size == 8)
  rows[1..]
}
