// The dialogs that record a gift and correct one.
import editing { Draft }
import text_search
import time { Date }
import widgets/combobox
import widgets/dialog
import widgets/toasts
import ../../src/gifts { Details, Gift }
import ../../src/people
import ./parts { DialogButtons, Field }

pub view NewGiftDialog(today: Date, on.close) {
  var draft = Draft<Details>.blank().preset((edit new) => new.day.set(today))

  <dialog.Dialog aria-label="New gift" on.close={on.close()}>
    <form
      edits={edit @draft}
      key={1}
      on.submit={
        await Server.gifts.record(form)
        toasts.show("The gift has been added to the fund.", kind: :success)
        on.close()
      }
    >
      <h2>"New gift"</h2>
      <GiftFields draft={edit @draft}/>
      <DialogButtons accept="Add to the fund" on.cancel={on.close()}/>
    </form>
  </dialog.Dialog>
}

pub view GiftEditor(gift: Gift, on.close) {
  var draft = Draft.of(gift.details)

  <dialog.Dialog aria-label="Correct a gift" on.close={on.close()}>
    <form
      edits={edit @draft}
      key={gift.id}
      on.submit={
        await Server.gifts.correct(gift.id, form)
        on.close()
      }
    >
      <h2>"Correct a gift"</h2>
      <GiftFields draft={edit @draft}/>
      <DialogButtons accept="Save" on.cancel={on.close()}/>
    </form>
  </dialog.Dialog>
}

view GiftFields(edit draft: Draft<Details>) {
  <GiverField draft={edit @draft}/>
  <Field label="Amount in dollars" value={edit @draft.amount} inputmode="decimal" required/>
  <Field label="Received on" type="date" value={edit @draft.day} required/>
}

// Two people can have the same name, so only picking an account links the gift to it.
view GiverField(edit draft: Draft<Details>) {
  live loaded = Server.people.list()
  live accounts = @loaded else []
  live typed = @draft.giver.text()
  live matches = @accounts.filter(it => text_search.contains("{it.name} {it.email}", @typed))
  live account_id = @draft.account_id.text()

  <div>
    <label>
      "Who gave it"
      <combobox.Combobox
        text={@typed}
        options={@matches}
        no_options=""
        form-part={edit @draft.giver}
        on.input={
          editing.enter(edit @draft.giver, value)
          @draft.account_id.set(none)
        }
        on.pick={
          editing.enter(edit @draft.giver, value.name)
          @draft.account_id.set(value.id)
        }
      >
        view row(person) { "{person.name} ({person.email})" }
      </combobox.Combobox>
    </label>
    <small class="muted">
      if @accounts.first_where(it => it.id == @account_id) is some(person) {
        "{person.email} will see this gift."
      } else {
        "If they have an account, pick it, so that they can see their gift."
      }
    </small>
  </div>
}
