// Where the owner looks over a month's entries before it's paid.
import calls
import fields
import icons { Icon }
import locale
import time { YearMonth }
import extra/data_table { column }
import ../../share/calendar
import ../../src/account
import ../../src/entries { Entry }
import ../../src/people { Person }
import ../../src/review { MonthLog }
import ./addresses { email_of, stylist_columns }
import ./badges
import ./layout { Heading, Shell }
import ./parts { ReasonFor, Stat }
import ./words { month_and_year }

view ReviewScreen(month: YearMonth? = none) at "/entries" in Shell {
  live me = await Server.account.me()
  live log = await Server.review.month_log(month)
  live everyone = await Server.people.list()
  live detail = if @log.is_paid_out {
    "This month has been paid out, so its entries are final."
  } else {
    "If one looks like a mistake, set it aside. Its stylist can correct it, but only you can count it again."
  }

  <Heading title="Entries for {month_and_year(@log.month)}" detail={@detail}>
    <nav class="row" aria-label="Months">
      if @log.month.plus_months(-1) is some(earlier) {
        <a class="button" href="/entries?month={earlier}">
          <Icon name={icons.chevron_left}/>{locale.month_name(earlier.month)}
        </a>
      }
      if @log.month < @me.today.year_month() {
        later = calendar.next(@log.month)
        <a class="button" href="/entries?month={later}">
          {locale.month_name(later.month)}<Icon name={icons.chevron_right}/>
        </a>
      }
    </nav>
  </Heading>
  <MonthEntries log={@log} everyone={@everyone} key={@log.month}/>
}

// `reason` and `badges` are the words in the "For" column, for Search.
data EntryRow { entry: Entry, stylist: Text, email: Text, reason: Text, badges: Text }
EntryRow is fields.Fields

view MonthEntries(log: MonthLog, everyone: List<Person>) {
  live rows = log.rows.map(it => EntryRow {
    entry: it.entry,
    stylist: it.stylist,
    email: email_of(everyone, it.stylist_id),
    reason: it.entry.details.reason.label,
    badges: badges.words(badges.of_entry(it.entry)),
  })

  live columns = stylist_columns(filter_by_email: true) + [
    column("entry.details.day", "Day"),
    column("entry.details.reason", "For", cell_class: "wrap", also_shows: ["reason", "badges"]),
    column("entry.details.minutes", "Minutes"),
    data_table.actions_column("Actions", width: 140),
  ]
  live table =
    data_table.table(@rows, row => row.entry.id, @columns, default_sort: "-entry.details.day")
  live counted = @table.matching_rows().filter(row => not row.entry.is_set_aside)

  <dl class="stats">
    <Stat
      label="Extra minutes"
      figure={@counted.sum(row => row.entry.details.minutes).with_commas()}
    />
    <Stat label="Haircuts" figure={@counted.size.with_commas()}/>
  </dl>
  <data_table.DataTable
    table={@table}
    label="Entries"
    empty="Nobody has logged minutes in this month."
  >
    view cell(row, field) {
      match field {
        "entry.details.day" => "{locale.date(row.entry.details.day)}"
        "entry.details.reason" => <ReasonFor entry={row.entry}/>
        "actions" => {
          if not log.is_paid_out {
            <SetAsideButton entry={row.entry} email={row.email}/>
          }
        }
        else => "{@table.cell_text(row, field)}"
      }
    }
  </data_table.DataTable>
}

view SetAsideButton(entry: Entry, email: Str) {
  live decision = calls.deciding_on(entry)
  live verb = if entry.is_set_aside { "Count again" } else { "Set aside" }

  <button
    class="small"
    aria-label="{@verb}: {email}'s {words.minutes(entry.details.minutes)}"
    on.click={await Server.review.set_aside(@decision.seen, not entry.is_set_aside)}
  >
    {@verb}
  </button>
}
