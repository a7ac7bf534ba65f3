// The owner's list of past payouts, and the pay sheet of one.
import browser
import csv
import icons { Icon }
import locale
import time { YearMonth }
import extra/data_table { column }
import ../../src/history
import ../../src/payouts { PaySheet }
import ../../src/people { Person }
import ./addresses { email_of }
import ./coverage { Coverage }
import ./layout { Heading, Shell }
import ./paged_table { PagedTable }
import ./parts { Stat }
import ./slip_table { SlipTable }
import ./words { dollars, minutes, month_and_year }

view HistoryScreen() at "/payouts" in Shell {
  live past = await Server.history.list()
  live columns = [
    column("month", "Month"),
    column("paid_on", "Paid out on"),
    column("minutes", "Minutes covered"),
    column("amount", "Pay"),
    column("to_hand_over", "To hand over"),
  ]
  live table = data_table.table(@past, payout => "{payout.month}", @columns, default_sort: "-month")

  <Heading title="Payouts" detail="Open a month to see each stylist's pay, and to tick it off.">
    <a class="button" href="/months">"See what supporters see"</a>
  </Heading>
  <PagedTable table={@table} label="Past payouts" empty="No month has been paid out yet.">
    view cell(payout, field) {
      match field {
        "month" => <a class="row-link" href="/payouts/{payout.month}">
          {month_and_year(payout.month)}
        </a>
        "paid_on" => "{locale.date(payout.paid_on)}"
        "minutes" => "{payout.minutes.with_commas()}"
        "amount" => "{dollars(payout.amount)}"
        else => {
          if payout.to_hand_over > 0 {
            <span class="badge warning">{dollars(payout.to_hand_over)}</span>
          } else {
            <span class="badge success">"All done"</span>
          }
        }
      }
    }
  </PagedTable>
}

view SheetScreen(month: YearMonth) at "/payouts/{month}" in Shell {
  live sheet = await Server.history.sheet(month)
  live everyone = await Server.people.list()
  live tally = @sheet.tally

  <Heading
    title="{month_and_year(month)} payout"
    detail="The app moves no money. Pay each stylist your usual way, and tick them off here."
  >
    <button
      on.click={
        // The screen may have missed a handover, and payroll would then pay it again.
        latest = await Server.history.sheet(month)
        Files.download(File([spreadsheet(latest, @everyone)], "extra-time-{month}.csv"))
      }
    >
      <Icon name={icons.download}/>"Download for payroll"
    </button>
  </Heading>
  <dl class="stats">
    <Stat label="In the fund" figure={dollars(@sheet.fund)} note="before this payout"/>
    <Stat label="Paid" figure={dollars(@tally.amount)} note="for {minutes(@tally.paid)}"/>
    <Stat label="Minutes carried forward" figure={@tally.carried.with_commas()}/>
  </dl>
  <SlipTable slips={@sheet.slips} everyone={@everyone} is_paid_out={true}/>
  if not @sheet.lines.is_empty() {
    <div class="card stack"><h2>"What it covered"</h2><Coverage lines={@sheet.lines}/></div>
  }
}

fn spreadsheet(sheet: PaySheet, everyone: [Person]) -> Text {
  var writer = csv.Writer.for_people(',')
  writer.write_row([
    "Stylist", "Email", "Minutes owed", "Minutes covered", "Minutes carried", "Pay", "Handed over",
    "Still to pay",
  ])
  for slip in sheet.slips {
    tally = slip.tally
    writer.write_row([
      slip.name,
      email_of(everyone, slip.stylist_id),
      "{tally.owed}",
      "{tally.paid}",
      "{tally.carried}",
      "{tally.amount}",
      slip.handed_over_on.map(day => "{day}") else "",
      "{slip.still_to_pay()}",
    ])
  }

  "\u{feff}{writer.take_text()}"  // Excel needs that mark to read accents.
}
