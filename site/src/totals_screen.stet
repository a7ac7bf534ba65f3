// What the fund has covered, month by month. It's a supporter's first screen.
import extra/data_table { column }
import ../../src/supporters { MonthTotals }
import ./clocks { Clocks }
import ./layout { Shell }
import ./paged_table { PagedTable }
import ./parts { Stat }
import ./words { dollars, minutes, month_and_year }

view TotalsScreen() at "/months" in Shell {
  live months = await Server.supporters.monthly_totals()
  live covered = @months.sum(it => it.minutes_covered)

  <title>"What the fund has covered · The Extra Time Fund"</title>
  <div class="hero">
    <h1>
      if @covered == 0 {
        "Every gift buys a child more time"
      } else {
        "The fund has covered " <strong>{minutes(@covered)}</strong> " of extra time"
      }
    </h1>
    <p>"That's time for a long break or a second try, while every family pays the same price."</p>
  </div>
  if @months.first() is some(latest) {
    <dl class="stats">
      <Stat
        label="Paid to stylists"
        figure={dollars(@months.sum(it => it.paid))}
        note="since the fund began"
      />
      <Stat
        label="Minutes still waiting"
        figure={latest.minutes_carried.with_commas()}
        note="after the last payout"
      />
      <Stat label="Left in the fund" figure={dollars(latest.left)} note="after the last payout"/>
    </dl>
    <ClockChart months={@months[..min(12, @months.size)]}/>
    <TotalsTable months={@months}/>
  } else {
    <p class="empty">
      "Each month's totals will be here once it has been paid out, by the 5th of the next."
    </p>
  }
}

view ClockChart(months: [MonthTotals]) {
  live per_clock = clocks.minutes_per_clock(months.map(it => it.minutes_covered).max() else 0)

  <div class="card stack">
    <div class="row">
      <h2>"Minutes covered"</h2>
      <small class="end muted">{clocks.legend(@per_clock)}</small>
    </div>
    for totals in months key totals.month {
      <div class="clock-row">
        <p>
          <strong>{month_and_year(totals.month)}</strong>
          <span class="muted">{minutes(totals.minutes_covered)}</span>
        </p>
        <Clocks minutes={totals.minutes_covered} per_clock={@per_clock}/>
      </div>
    }
  </div>
}

view TotalsTable(months: List<MonthTotals>) {
  live columns = [
    column("month", "Month"),
    column("minutes_logged", "Minutes logged"),
    column("minutes_covered", "Covered"),
    column("minutes_carried", "Still waiting"),
    column("given", "New gifts"),
    column("paid", "Paid"),
    column("left", "Left"),
  ]
  live table = data_table.table(months, it => "{it.month}", @columns, default_sort: "-month")

  <PagedTable table={@table} label="Monthly totals">
    view cell(totals, field) {
      match field {
        "month" => "{month_and_year(totals.month)}"
        "given" => "{dollars(totals.given)}"
        "paid" => "{dollars(totals.paid)}"
        "left" => "{dollars(totals.left)}"
        else => "{@table.cell_text(totals, field)}"
      }
    }
  </PagedTable>
  <small class="muted">
    "A payout covers the oldest minutes first, so it can cover more than its own month logged. Minutes logged include any that were added late to earlier months, less any unpaid ones that were struck as mistakes, so they can be below zero. New gifts are those recorded since the payout before, with any corrections to earlier gifts, so they can be below zero."
  </small>
}
