// Every stylist's part of one payout.
import extra/data_table { column }
import ../../share/payslip { Payslip }
import ./words { dollars }

pub view SlipTable(slips: List<Payslip>) {
  live columns = [
    column("name", "Stylist"),
    column("tally.owed", "Minutes owed"),
    column("tally.paid", "Covered"),
    column("tally.carried", "Carried"),
    column("tally.amount", "Pay"),
  ]
  live table = data_table.table(slips, slip => slip.stylist_id, @columns, default_sort: "name")

  <data_table.Table
    table={@table}
    label="Pay by stylist"
    empty="Nobody has minutes in this payout."
  >
    view cell(slip, field) {
      match field {
        "tally.amount" => <strong>{dollars(slip.tally.amount)}</strong>
        else => "{@table.cell_text(slip, field)}"
      }
    }
  </data_table.Table>
  if slips.size > 10 { <data_table.Footer table={@table}/> }
}
