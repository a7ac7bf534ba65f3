// The owner's lists of requests for late minutes.
import calls
import fields
import locale
import extra/data_table { column }
import widgets/dialog
import ../../src/approvals { Workday }
import ../../src/people { Person }
import ../../src/requests { Request }
import ./addresses { email_of, stylist_columns }
import ./paged_table { PagedTable }
import ./parts { ReasonFor, RequestStatus }
import ./words { short_date }

// `workday` is a position in the list of days.
data RequestRow { request: Request, stylist: Text, email: Text, workday: Int }
RequestRow is fields.Fields

fn rows_for(days: [Workday], everyone: [Person]) -> List<RequestRow> {
  var rows = List<RequestRow>()
  for workday, day in days {
    email = email_of(everyone, day.stylist_id)
    for request in day.requests {
      rows.push(RequestRow { request, stylist: day.stylist, email, workday })
    }
  }

  rows
}

fn request_columns() -> List<data_table.Column> {
  stylist_columns() + [
    column("request.details.day", "Day"),
    column("request.details.reason", "For", cell_class: "wrap"),
    column("request.details.minutes", "Minutes"),
  ]
}

pub view WaitingRequests(days: List<Workday>, everyone: List<Person>) {
  live rows = rows_for(days, everyone).filter(row => row.request.status is :waiting)
  live columns = request_columns() + [
    column("others", "Also on that day", cell_class: "wrap", has_data: false),
    data_table.actions_column("Actions", width: 190),
  ]
  live table = data_table.table(@rows, row => row.request.id, @columns)

  <PagedTable table={@table} label="Waiting requests" empty="No requests are waiting.">
    view cell(row, field) {
      match field {
        "request.details.day" => "{locale.date(row.request.details.day)}"
        "request.details.reason" => "{row.request.details.reason.label}"
        "others" => {
          if days.get(row.workday) is some(day) { <SameDay day={day} besides={row.request.id}/> }
        }
        "actions" => <DecisionButtons request={row.request} email={row.email}/>
        else => "{@table.cell_text(row, field)}"
      }
    }
  </PagedTable>
}

// A request may repeat an entry, or another request.
view SameDay(day: Workday, besides: Str) {
  <ul class="same-day">
    if day.entries.is_empty() { <li class="muted">"No entries"</li> }
    for entry in day.entries {
      <li>"{entry.details.minutes} logged: " <ReasonFor entry={entry}/></li>
    }
    for other in day.requests if other.id != besides and other.status is not :withdrawn {
      <li>
        "{other.details.minutes} asked for: {other.details.reason.label} "
        <RequestStatus request={other}/>
      </li>
    }
  </ul>
}

fn describe(request: Request, email: Str) -> Text {
  "{email}'s {words.minutes(request.details.minutes)} on {short_date(request.details.day)}"
}

view DecisionButtons(request: Request, email: Str) {
  live decision = calls.deciding_on(request)
  live name = describe(request, email)

  <button
    class="small"
    aria-label="Approve {@name}"
    on.click={await Server.approvals.approve(@decision.seen)}
  >
    "Approve"
  </button>
  " "
  <button
    class="small"
    aria-label="Decline {@name}"
    on.click={
      detail = "That's final, though they can ask again."
      if await dialog.confirm("Decline {@name}?", detail: detail, accept: "Decline it") {
        await Server.approvals.decline(@decision.seen)
      }
    }
  >
    "Decline"
  </button>
}

pub view DecidedRequests(days: List<Workday>, everyone: List<Person>) {
  live rows = rows_for(days, everyone).filter(row => row.request.status is not :waiting)
  live columns = request_columns() + [
    column("request.status", "Status", cell_class: "wrap"),
    data_table.actions_column("Actions", width: 100),
  ]
  live table =
    data_table.table(@rows, row => row.request.id, @columns, default_sort: "-request.details.day")

  <PagedTable
    table={@table}
    label="Earlier requests"
    empty="Requests will be listed here once they're decided or withdrawn."
  >
    view cell(row, field) {
      match field {
        "request.details.day" => "{locale.date(row.request.details.day)}"
        "request.details.reason" => "{row.request.details.reason.label}"
        "request.status" => <RequestStatus request={row.request}/>
        "actions" => {
          if row.request.status is :approved {
            <UndoButton request={row.request} email={row.email}/>
          }
        }
        else => "{@table.cell_text(row, field)}"
      }
    }
  </PagedTable>
}

view UndoButton(request: Request, email: Str) {
  live decision = calls.deciding_on(request)

  <button
    class="small"
    aria-label="Undo approving {describe(request, email)}"
    on.click={await Server.approvals.undo(@decision.seen)}
  >
    "Undo"
  </button>
}
