// Every stylist's part of one payout.
import icons { Icon }
import extra/data_table { column }
import ../../share/payslip { Payslip }
import ../../src/history
import ./parts { IconButton }
import ./words { dollars, short_date }

pub view SlipTable(slips: List<Payslip>, is_paid_out: Bool = false) {
  live figures: List<data_table.Column> = [
    column("name", "Stylist"),
    column("tally.owed", "Minutes owed"),
    column("tally.paid", "Covered"),
    column("tally.carried", "Carried"),
    column("tally.amount", "Pay"),
  ]
  live status = column("status", "Status", numeric: true, has_data: false)
  live columns = if is_paid_out { @figures + [@status] } else { @figures }
  live table = data_table.table(slips, slip => slip.stylist_id, @columns, default_sort: "name")

  <data_table.Table
    table={@table}
    label="Pay by stylist"
    empty="Nobody has minutes in this payout."
  >
    view cell(slip, field) {
      match field {
        "tally.amount" => <strong>{dollars(slip.tally.amount)}</strong>
        "status" => <Handover slip={slip}/>
        else => "{@table.cell_text(slip, field)}"
      }
    }
  </data_table.Table>
  if slips.size > 10 { <data_table.Footer table={@table}/> }
}

view Handover(slip: Payslip) {
  if slip.handed_over_on is some(day) {
    <span class="handed-over">
      <span class="badge success">"Handed over {short_date(day)}"</span>
      <IconButton
        label="Undo for {slip.name}"
        on.click={await Server.history.undo_handover(slip.month, slip.stylist_id)}
      >
        <Icon name={icons.undo_2}/>
      </IconButton>
    </span>
  } else if slip.tally.amount > 0 {
    <button
      class="small"
      aria-label="Mark as handed over to {slip.name}"
      on.click={await Server.history.hand_over(slip.month, slip.stylist_id)}
    >
      "Mark as handed over"
    </button>
  }
}
