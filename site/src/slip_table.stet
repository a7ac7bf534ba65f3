// Every stylist's part of one payout.
import calls
import fields
import icons { Icon }
import time { YearMonth }
import extra/data_table { column }
import ../../share/payslip { Payslip, Tally }
import ../../src/history
import ../../src/people { Person }
import ./addresses { email_of, stylist_columns }
import ./paged_table { PagedTable }
import ./parts { IconButton }
import ./words { dollars, month_and_year, short_date }

data SlipRow { slip: Payslip, stylist: Text, email: Text }
SlipRow is fields.Fields

pub view SlipTable(slips: List<Payslip>, everyone: List<Person>, is_paid_out: Bool = false) {
  live rows = slips.map(slip => SlipRow {
    slip,
    stylist: slip.name,
    email: email_of(everyone, slip.stylist_id),
  })

  live figures = stylist_columns() + [
    column("slip.tally.owed", "Minutes owed"),
    column("slip.tally.paid", "Covered"),
    column("slip.tally.carried", "Carried"),
    column("slip.tally.amount", "Pay"),
  ]
  live status = column("status", "Status", numeric: true, has_data: false)
  live columns = if is_paid_out { @figures + [@status] } else { @figures }
  live table =
    data_table.table(@rows, row => row.slip.stylist_id, @columns, default_sort: "stylist")

  <PagedTable table={@table} label="Pay by stylist" empty="Nobody has minutes in this payout.">
    view cell(row, field) {
      match field {
        "slip.tally.amount" => <strong>{dollars(row.slip.tally.amount)}</strong>
        "status" => <Handover slip={row.slip} email={row.email}/>
        else => "{@table.cell_text(row, field)}"
      }
    }
  </PagedTable>
  if slips.any(slip => slip.tally.is_adjusted()) {
    <AdjustedLines slips={slips} everyone={everyone}/>
  }
}

data LineRow { stylist_id: Text, stylist: Text, email: Text, month: YearMonth, tally: Tally }
LineRow is fields.Fields

view AdjustedLines(slips: List<Payslip>, everyone: List<Person>) {
  live rows = slips.flat_map(slip => {
    slip.lines.filter(line => line.tally.is_adjusted()).map(line => LineRow {
      stylist_id: slip.stylist_id,
      stylist: slip.name,
      email: email_of(everyone, slip.stylist_id),
      month: line.month,
      tally: line.tally,
    })
  })

  live columns = stylist_columns() + [
    column("month", "Month worked"),
    column("tally.late", "Late minutes"),
    column("tally.struck", "Struck minutes"),
  ]
  live table = data_table.table(@rows, row => "{row.stylist_id} {row.month}", @columns)

  <section class="stack">
    <h2>"Adjustments in this payout"</h2>
    <PagedTable table={@table} label="Adjustments in this payout">
      view cell(row, field) {
        if field == "month" {
          {month_and_year(row.month)}
        } else {
          "{@table.cell_text(row, field)}"
        }
      }
    </PagedTable>
  </section>
}

view Handover(slip: Payslip, email: Str) {
  live decision = calls.deciding_on(slip)

  if slip.handed_over_on is some(day) {
    <span class="handed-over">
      <span class="badge success">"Handed over {short_date(day)}"</span>
      <IconButton
        label="Undo for {email}"
        on.click={await Server.history.undo_handover(@decision.seen)}
      >
        <Icon name={icons.undo_2}/>
      </IconButton>
    </span>
  } else if slip.tally.amount > 0 {
    <button
      class="small"
      aria-label="Mark as handed over to {email}"
      on.click={await Server.history.hand_over(slip.month, slip.stylist_id)}
    >
      "Mark as handed over"
    </button>
  }
}
