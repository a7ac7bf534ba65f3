// The owner's first screen, which shows how the next payout is shaping up.
import calls
import icons { Icon }
import locale
import widgets/dialog
import widgets/toasts
import ../../share/calendar
import ../../src/account
import ../../src/approvals
import ../../src/history { PastPayout }
import ../../src/payouts { PaySheet }
import ../../src/people { Person }
import ../../src/review { UnpaidMonth }
import ./coverage { Coverage }
import ./gift_forms { NewGiftDialog }
import ./layout { Heading, Shell }
import ./parts { Stat }
import ./settings_screen { SetUpForm }
import ./slip_table { SlipTable }
import ./words { dollars, minutes, month_and_year, short_date }

view OverviewScreen() at "/overview" in Shell {
  live me = await Server.account.me()
  live next = await Server.payouts.next()
  live past = await Server.history.list()
  live everyone = await Server.people.list()
  live unpaid = await Server.review.unpaid_months()
  live requests_waiting = await Server.approvals.count_waiting()
  var is_adding_gift = false

  if @next is some(sheet) {
    <Heading
      title="{locale.month_name(sheet.month.month)}'s payout"
      detail="This is how it stands today. It will be paid out on {short_date(calendar.payday(sheet.month))}."
    >
      if sheet.month < @me.today.year_month() { <PayNowButton sheet={sheet}/> }
      <button class="primary" on.click={@is_adding_gift = true}>
        <Icon name={icons.plus}/>"Record a gift"
      </button>
    </Heading>
    <EntriesToCheck months={@unpaid}/>
    <RequestsToDecide waiting={@requests_waiting}/>
    for payout in @past if payout.to_hand_over > 0 key payout.month { <Reminder payout={payout}/> }
    <Forecast sheet={sheet} everyone={@everyone}/>
    if @is_adding_gift {
      <NewGiftDialog today={@me.today} on.close={@is_adding_gift = false}/>
    }
  } else {
    <Heading title="Welcome" detail="Set a rate, invite your stylists, and record the first gift."/>
    <SetUpForm/>
    <EntriesToCheck months={@unpaid}/>
  }
}

view EntriesToCheck(months: List<UnpaidMonth>) {
  live waiting = months.sum(it => it.waiting)

  for unpaid in months if unpaid.has_closed key unpaid.month {
    name = month_and_year(unpaid.month)
    <div class="reminder row">
      <p>"{name} has closed to stylists. Please check it before it's paid out."</p>
      <a class="end" href="/entries?month={unpaid.month}">"Check the entries for {name}"</a>
    </div>
  }
  if @waiting == 0 {
    <p class="muted">"No corrected entries are waiting for you."</p>
  } else {
    <div class="reminder row">
      <p>"{@waiting.with_noun("corrected entry is", "corrected entries are")} waiting for you."</p>
      <div class="end row">
        for unpaid in months if unpaid.waiting > 0 key unpaid.month {
          <a href="/entries?month={unpaid.month}">
            "See {unpaid.waiting} in {month_and_year(unpaid.month)}"
          </a>
        }
      </div>
    </div>
  }
}

view RequestsToDecide(waiting: Int) {
  if waiting == 0 {
    <p class="muted">"No requests for late minutes are waiting for you."</p>
  } else {
    <div class="reminder row">
      <p>
        "{waiting.with_noun("request for late minutes is", "requests for late minutes are")} waiting for you."
      </p>
      <a class="end" href="/adjustments">"See the requests"</a>
    </div>
  }
}

view Reminder(payout: PastPayout) {
  <div class="reminder row">
    <p>
      "You have {dollars(payout.to_hand_over)} to hand over from {month_and_year(payout.month)}."
    </p>
    <a class="end" href="/payouts/{payout.month}">"Open the pay sheet"</a>
  </div>
}

view Forecast(sheet: PaySheet, everyone: List<Person>) {
  live cost = sheet.lines.sum(line => line.rate * line.tally.owed)

  // Until payday there may be newer minutes too, which this payout leaves for the next.
  live month = locale.month_name(sheet.month.month)

  <dl class="stats">
    <Stat label="In the fund" figure={dollars(sheet.fund)}/>
    <Stat label="Owed to stylists" figure={dollars(@cost)} note="for {minutes(sheet.tally.owed)}"/>
    <Stat
      label="To be paid"
      figure={dollars(sheet.tally.amount)}
      note="for {minutes(sheet.tally.paid)}"
    />
    <Stat label="Left afterward" figure={dollars(sheet.fund - sheet.tally.amount)}/>
  </dl>
  if sheet.slips.is_empty() {
    <div class="empty">
      <p>
        "No minutes are waiting for {@month}'s payout. They'll show here as your stylists log them."
      </p>
      <a href="/people">"Invite a stylist"</a>
    </div>
  } else {
    <div class="card stack">
      <h2>"The oldest minutes come first"</h2>
      <Coverage lines={sheet.lines}/>
      if @cost > sheet.fund {
        <p class="alert warning">
          "Another {dollars(@cost - sheet.fund)} in gifts would cover every minute in {@month}'s payout."
        </p>
      } else {
        <p class="alert success">"The fund covers every minute in {@month}'s payout so far."</p>
      }
    </div>
    <SlipTable slips={sheet.slips} everyone={everyone}/>
  }
}

view PayNowButton(sheet: PaySheet) {
  live decision = calls.deciding_on(sheet)
  live month = locale.month_name(sheet.month.month)

  <button
    on.click={
      question: Text = "Pay out {dollars(sheet.tally.amount)} now?"
      final = if sheet.tally.is_adjusted() { " Your adjustments become final." } else { "" }
      detail: Text = "Nobody can then log or change entries for {@month}, and any that are set aside won't be paid.{final} It can't be undone."
      if await dialog.confirm(question, detail: detail, accept: "Pay out") {
        await Server.payouts.pay_now(@decision.seen)
        toasts.show("The month has been paid out.", kind: :success)
      }
    }
  >
    "Pay out {@month} now"
  </button>
}
