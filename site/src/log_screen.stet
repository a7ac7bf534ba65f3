// A stylist's own log.
import calls
import icons { Icon }
import locale
import time { YearMonth }
import extra/data_table { column }
import widgets/dialog
import ../../share/calendar
import ../../src/account
import ../../src/entries { Entry, OwnEntry }
import ./entry_forms { EntryEditor, NewEntryForm }
import ./layout { Heading, Shell }
import ./paged_table { PagedTable }
import ./parts { IconButton, ReasonFor, Stat }
import ./words { dollars, short_date }

view LogScreen() at "/my-minutes" in Shell {
  live me = await Server.account.me()
  live log = await Server.entries.mine()
  live month = @me.today.year_month()
  live total = unpaid_minutes(@log.entries, @month)
  live last_month = calendar.previous(@month)
  live last_total = unpaid_minutes(@log.entries, @last_month)
  var editing_id: Text? = none

  <Heading
    title="My minutes"
    detail="Take the time that each child needs. Only you and the owner see this."
  />
  <div class="with-aside">
    <NewEntryForm today={@me.today}/>
    <div class="stack">
      if @log.is_last_month_open {
        <p class="reminder">
          "You have {words.minutes(@last_total)} in {locale.month_name(@last_month.month)}. The last day to log any that you've missed is {short_date(calendar.last_day_to_log(@last_month))}, and payday is {short_date(calendar.payday(@last_month))}, unless the owner pays sooner."
        </p>
      }
      <dl class="stats">
        <Stat label="Minutes in {locale.month_name(@month.month)}" figure={@total.with_commas()}/>
        if @log.rate is some(rate) {
          <Stat label="Worth" figure={dollars(rate * @total)} note="at {dollars(rate)} a minute"/>
        }
        <Stat
          label="Last day to log"
          figure={short_date(calendar.last_day_to_log(@month))}
          note="or sooner"
        />
        if @log.rate is not none {
          <Stat label="Payday" figure={short_date(calendar.payday(@month))} note="or sooner"/>
        }
      </dl>
      <EntryTable rows={@log.entries} on.correct={@editing_id = value}/>
    </div>
  </div>
  if @log.entries.first_where(it => it.entry.id == @editing_id) is some(row) {
    <EntryEditor entry={row.entry} on.close={@editing_id = none}/>
  }
}

fn unpaid_minutes(rows: [OwnEntry], month: YearMonth) -> Int {
  rows
    .filter(it => it.may_correct and not it.entry.is_set_aside)
    .filter(it => it.entry.details.day.year_month() == month)
    .sum(it => it.entry.details.minutes)
}

view EntryTable(rows: List<OwnEntry>, on.correct: Text) {
  live columns = [
    column("entry.details.day", "Day"),
    column("entry.details.reason", "For", cell_class: "wrap"),
    column("entry.details.minutes", "Minutes"),
    data_table.actions_column("Actions", width: 104),
  ]
  live table =
    data_table.table(rows, row => row.entry.id, @columns, default_sort: "-entry.details.day")

  <PagedTable
    table={@table}
    label="My entries"
    empty="The minutes that you log will be listed here."
  >
    view cell(row, field) {
      details = row.entry.details
      match field {
        "entry.details.day" => "{locale.date(details.day)}"
        "entry.details.reason" => <ReasonFor entry={row.entry}/>
        "entry.details.minutes" => "{details.minutes}"
        else => {
          if row.may_correct {
            <EntryButtons
              entry={row.entry}
              may_delete={row.may_delete}
              on.correct={on.correct(row.entry.id)}
            />
          }
        }
      }
    }
  </PagedTable>
}

view EntryButtons(entry: Entry, may_delete: Bool, on.correct) {
  live decision = calls.deciding_on(entry)
  live name = "{words.minutes(entry.details.minutes)} on {short_date(entry.details.day)}"

  <IconButton label="Correct {@name}" on.click={on.correct()}>
    <Icon name={icons.pencil}/>
  </IconButton>
  if may_delete {
    <IconButton
      label="Delete {@name}"
      on.click={
        if await dialog.confirm("Delete {@name}?", accept: "Delete", is_destructive: true) {
          await Server.entries.delete(@decision.seen)
        }
      }
    >
      <Icon name={icons.trash_2}/>
    </IconButton>
  }
}
