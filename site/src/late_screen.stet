// Where a stylist asks for minutes that they missed, and sees where each request stands.
import calls
import locale
import extra/data_table { column }
import widgets/dialog
import ../../src/requests { Request }
import ./entry_forms { NewRequestForm }
import ./layout { Heading, Shell }
import ./paged_table { PagedTable }
import ./parts { RequestStatus }
import ./words { short_date }

view LateScreen() at "/my-late-minutes" in Shell {
  live mine = await Server.requests.mine()
  live months = await Server.requests.months()

  <Heading
    title="Late minutes"
    detail="Ask for minutes that you missed in a month that's been paid out. If the owner approves, the next payout takes them in."
  />
  <div class="with-aside">
    <NewRequestForm months={@months}/>
    <div class="stack"><RequestTable rows={@mine}/></div>
  </div>
}

view RequestTable(rows: List<Request>) {
  live columns = [
    column("details.day", "Day"),
    column("details.reason", "For", cell_class: "wrap"),
    column("details.minutes", "Minutes"),
    column("status", "Status", cell_class: "wrap"),
    data_table.actions_column("Actions", width: 120),
  ]
  live table = data_table.table(rows, row => row.id, @columns)

  <PagedTable
    table={@table}
    label="My requests"
    empty="The minutes that you ask for will be listed here."
  >
    view cell(request, field) {
      match field {
        "details.day" => "{locale.date(request.details.day)}"
        "details.reason" => "{request.details.reason.label}"
        "details.minutes" => "{request.details.minutes}"
        "status" => <RequestStatus request={request}/>
        else => {
          if request.status is :waiting { <WithdrawButton request={request}/> }
        }
      }
    }
  </PagedTable>
}

view WithdrawButton(request: Request) {
  live decision = calls.deciding_on(request)
  live name = "{words.minutes(request.details.minutes)} on {short_date(request.details.day)}"

  <button
    class="small"
    aria-label="Withdraw {@name}"
    on.click={
      if await dialog.confirm("Withdraw your request for {@name}?", accept: "Withdraw it") {
        await Server.requests.withdraw(@decision.seen)
      }
    }
  >
    "Withdraw"
  </button>
}
