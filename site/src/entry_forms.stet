// The forms that log extra minutes, correct them and ask for late ones.
import editing { Draft }
import time { Date, YearMonth }
import widgets/dialog
import widgets/toasts
import ../../share/calendar
import ../../share/extra_time { Minutes, Reason }
import ../../src/entries { Details, Entry }
import ../../src/requests
import ./parts { DialogButtons, Field }
import ./words

const usual_minutes: List<Minutes> = [10, 15, 20, 30, 45, 60]

pub view NewEntryForm(today: Date) {
  var draft = Draft<Details>.blank().preset((edit new) => new.day.set(today))

  <form
    class="card"
    edits={edit @draft}
    key={1}
    on.submit={
      logged = @draft.minutes.value() else 0
      await Server.entries.log(form)
      form.reset()
      toasts.show("{words.minutes(logged)} logged. Thank you.", kind: :success)
    }
  >
    <h2>"Log extra time"</h2>
    <EntryFields draft={edit @draft}/>
    <button class="primary">"Log these minutes"</button>
    <small class="muted">
      "There's no place for a name or a note, so the family stays private."
    </small>
  </form>
}

// `months` are those that can be asked for, oldest first.
pub view NewRequestForm(months: List<YearMonth>) {
  var draft = Draft<Details>.blank()

  <form
    class="card"
    edits={edit @draft}
    key={1}
    on.submit={
      await Server.requests.ask(form)
      form.reset()
      toasts.show("Your request is waiting for the owner.", kind: :success)
    }
  >
    <h2>"Ask for late minutes"</h2>
    <p class="muted">
      match months.map(words.month_and_year)[..] {
        [] => "No month has been paid out yet."
        [only] => "You can ask for a day in {only}."
        [first, .., last] => "You can ask for a day from {first} to {last}."
      }
    </p>
    <EntryFields draft={edit @draft}/>
    <button class="primary">"Ask for these minutes"</button>
  </form>
}

pub view EntryEditor(entry: Entry, on.close) {
  var draft = Draft.of(entry.details)

  <dialog.Dialog aria-label="Correct an entry" on.close={on.close()}>
    <form
      edits={edit @draft}
      key={entry.id}
      on.submit={
        await Server.entries.correct(entry.id, form)
        on.close()
      }
    >
      <h2>"Correct an entry"</h2>
      if entry.is_set_aside {
        payday = calendar.payday(entry.details.day.year_month())
        <p class="alert warning">
          "The owner has set this aside, so it won't be paid unless they count it again. They'll see any correction that you make before {words.short_date(payday)}."
        </p>
      }
      <EntryFields draft={edit @draft}/>
      <DialogButtons accept="Save" on.cancel={on.close()}/>
    </form>
  </dialog.Dialog>
}

view EntryFields(edit draft: Draft<Details>) {
  <div class="stack tight">
    <Field
      label="Minutes beyond a normal appointment"
      value={edit @draft.minutes}
      inputmode="numeric"
      required
    />
    <div class="usual-minutes" role="group" aria-label="Usual lengths">
      for minutes in usual_minutes {
        <button
          type="button"
          aria-label="{minutes} minutes"
          aria-pressed={@draft.minutes.value() == minutes}
          on.click={@draft.minutes.set(minutes)}
        >
          "{minutes}"
        </button>
      }
    </div>
  </div>
  <fieldset class="reasons">
    <legend>"What was the time for?"</legend>
    for reason in Reason.all {
      <label><input type="radio" value={reason} checked={edit @draft.reason}/>{reason.label}</label>
    }
  </fieldset>
  <Field label="Day of the haircut" type="date" value={edit @draft.day} required/>
}
