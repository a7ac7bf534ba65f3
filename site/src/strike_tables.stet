// The minutes that the owner can strike, and the strikes that have been made.
import calls
import fields
import locale
import extra/data_table { column }
import widgets/dialog
import ../../share/extra_time { StrikeReason }
import ../../src/people { Person }
import ../../src/strikes { Carried, SalonCarried, SalonStrike, Strike }
import ./addresses { email_of, stylist_columns }
import ./paged_table { PagedTable }
import ./parts { DialogButtons, Field, TakenIn }
import ./words { month_and_year }

data CarriedRow { id: Text, carried: Carried, left: Int, stylist: Text, email: Text }
CarriedRow is fields.Fields

pub view CarriedTable(carried: List<SalonCarried>, everyone: List<Person>) {
  var striking_id: Text? = none
  live rows = carried.map(it => CarriedRow {
    id: "{it.carried.stylist_id} {it.carried.month}",
    carried: it.carried,
    left: it.carried.minutes - it.carried.struck,
    stylist: it.stylist,
    email: email_of(everyone, it.carried.stylist_id),
  })

  live columns = stylist_columns() + [
    column("carried.month", "Month worked"),
    column("carried.minutes", "Carried"),
    column("carried.struck", "Struck since"),
    column("left", "Left"),
    data_table.actions_column("Actions", width: 100),
  ]
  live table = data_table.table(@rows, row => row.id, @columns, default_sort: "stylist")

  <PagedTable table={@table} label="Carried minutes" empty="No minutes were carried forward.">
    view cell(row, field) {
      month = month_and_year(row.carried.month)
      match field {
        "carried.month" => "{month}"
        "actions" => <button
          class="small"
          aria-label="Strike {row.email}'s minutes from {month}"
          on.click={@striking_id = row.id}
        >
          "Strike"
        </button>
        else => "{@table.cell_text(row, field)}"
      }
    }
  </PagedTable>
  if @rows.first_where(it => it.id == @striking_id) is some(row) {
    <StrikeDialog row={row} key={row.id} on.close={@striking_id = none}/>
  }
}

view StrikeDialog(row: CarriedRow, on.close) {
  live decision = calls.deciding_on(row.carried)

  <dialog.Dialog aria-label="Strike minutes" on.close={on.close()}>
    <form
      key={row.id}
      on.submit={
        await Server.strikes.strike(@decision.seen, form)
        on.close()
      }
    >
      <h2>"Strike minutes"</h2>
      <p>
        "{row.stylist} ({row.email}) has {words.minutes(row.left)} still carried from {month_and_year(row.carried.month)}. They'll see this at once."
      </p>
      <Field label="Minutes to strike" name="minutes" inputmode="numeric" required/>
      <label>
        "Why"
        <select name="reason">
          for reason in StrikeReason.all { <option value={reason.name}>{reason.label}</option> }
        </select>
      </label>
      <DialogButtons accept="Strike these minutes" on.cancel={on.close()}/>
    </form>
  </dialog.Dialog>
}

// A stylist's own rows have no name or address.
data StrikeRow { strike: Strike, stylist: Text = "", email: Text = "" }
StrikeRow is fields.Fields

pub view SalonStrikes(all: List<SalonStrike>, everyone: List<Person>) {
  live rows = all.map(it => StrikeRow {
    strike: it.strike,
    stylist: it.stylist,
    email: email_of(everyone, it.stylist_id),
  })

  <StrikeTable rows={@rows} is_for_owner={true}/>
}

pub view OwnStrikes(own: List<Strike>) {
  <StrikeTable rows={own.map(strike => StrikeRow { strike })} is_for_owner={false}/>
}

view StrikeTable(rows: List<StrikeRow>, is_for_owner: Bool) {
  live details: List<data_table.Column> = [
    column("strike.month", "Month worked"),
    column("strike.minutes", "Minutes"),
    column("strike.reason", "Why", cell_class: "wrap"),
    column("strike.struck_on", "Struck on"),
    column("strike.payout", "Status", cell_class: "wrap"),
  ]
  live actions = data_table.actions_column("Actions", width: 100)
  live columns = if is_for_owner { stylist_columns() + @details + [@actions] } else { @details }
  live table = data_table.table(rows, row => row.strike.id, @columns)

  <PagedTable table={@table} label="Struck minutes" empty="No minutes have been struck.">
    view cell(row, field) {
      strike = row.strike
      match field {
        "strike.month" => "{month_and_year(strike.month)}"
        "strike.reason" => "{strike.reason.label}"
        "strike.struck_on" => "{locale.date(strike.struck_on)}"
        "strike.payout" => <TakenIn payout={strike.payout} is_final={strike.is_final}/>
        "actions" => {
          if not strike.is_final { <UndoButton strike={strike} email={row.email}/> }
        }
        else => "{@table.cell_text(row, field)}"
      }
    }
  </PagedTable>
}

view UndoButton(strike: Strike, email: Str) {
  <button
    class="small"
    aria-label="Undo striking {email}'s {words.minutes(strike.minutes)} from {month_and_year(strike.month)}"
    on.click={await Server.strikes.undo(strike.id)}
  >
    "Undo"
  </button>
}
