// The forms that log extra minutes, correct them and ask for late ones.
import editing { Draft }
import time { Date, YearMonth }
import widgets/dialog
import widgets/toasts
import ../../share/calendar
import ../../share/extra_time { Minutes, Reason }
import ../../src/entries { Details, Entry }
import ../../src/requests
import ./parts { DialogButtons, Field }
import ./words

const usual_minutes: List<Minutes> = [10, 15, 20, 30, 45, 60]

// The day is a named field, which follows `today` until it's typed in. As a draft's preset, it
// would stop at the first touch of any field.
data Undated { minutes: Minutes, reason: Reason = :breaks }

fn log(entry: Undated, day: Date) {
  await Server.entries.log(Details { day, minutes: entry.minutes, reason: entry.reason })
}

pub view NewEntryForm(today: Date) {
  var draft = Draft<Undated>.blank()

  <form
    class="card"
    edits={edit @draft}
    key={1}
    on.submit={
      logged = @draft.minutes.value() else 0
      await log(form)
      form.reset()
      toasts.show("{words.minutes(logged)} logged. Thank you.", kind: :success)
    }
  >
    <h2>"Log extra time"</h2>
    <TimeFields minutes={edit @draft.minutes} reason={edit @draft.reason}/>
    <Field label="Day of the haircut" type="date" name="day" value={today} required/>
    <button class="primary">"Log these minutes"</button>
    <small class="muted">
      "There's no place for a name or a note, so the family stays private."
    </small>
  </form>
}

// `months` are those that can be asked for, oldest first.
pub view NewRequestForm(months: List<YearMonth>) {
  var draft = Draft<Details>.blank()

  <form
    class="card"
    edits={edit @draft}
    key={1}
    on.submit={
      await Server.requests.ask(form)
      form.reset()
      toasts.show("Your request is waiting for the owner.", kind: :success)
    }
  >
    <h2>"Ask for late minutes"</h2>
    <p class="muted">
      match months.map(words.month_and_year)[..] {
        [] => "No month has been paid out yet."
        [only] => "You can ask for a day in {only}."
        [first, .., last] => "You can ask for a day from {first} to {last}."
      }
    </p>
    <EntryFields draft={edit @draft}/>
    <button class="primary">"Ask for these minutes"</button>
  </form>
}

pub view EntryEditor(entry: Entry, on.close) {
  var draft = Draft.of(entry.details)

  <dialog.Dialog aria-label="Correct an entry" on.close={on.close()}>
    <form
      edits={edit @draft}
      key={entry.id}
      on.submit={
        await Server.entries.correct(entry.id, form)
        on.close()
      }
    >
      <h2>"Correct an entry"</h2>
      if entry.is_set_aside {
        payday = calendar.payday(entry.details.day.year_month())
        <p class="alert warning">
          "The owner has set this aside, so it won't be paid unless they count it again. They'll see any correction that you make before {words.short_date(payday)}."
        </p>
      }
      <EntryFields draft={edit @draft}/>
      <DialogButtons accept="Save" on.cancel={on.close()}/>
    </form>
  </dialog.Dialog>
}

view EntryFields(edit draft: Draft<Details>) {
  <TimeFields minutes={edit @draft.minutes} reason={edit @draft.reason}/>
  <Field label="Day of the haircut" type="date" value={edit @draft.day} required/>
}

view TimeFields(edit minutes: Draft<Minutes>, edit reason: Draft<Reason>) {
  <div class="stack tight">
    <Field
      label="Minutes beyond a normal appointment"
      value={edit @minutes}
      inputmode="numeric"
      required
    />
    <div class="usual-minutes" role="group" aria-label="Usual lengths">
      for usual in usual_minutes {
        <button
          type="button"
          aria-label="{usual} minutes"
          aria-pressed={@minutes.value() == usual}
          on.click={@minutes.set(usual)}
        >
          "{usual}"
        </button>
      }
    </div>
  </div>
  <fieldset class="reasons">
    <legend>"What was the time for?"</legend>
    for choice in Reason.all {
      <label><input type="radio" value={choice} checked={edit @reason}/>{choice.label}</label>
    }
  </fieldset>
}
