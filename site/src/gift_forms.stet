// The dialogs that record a gift and correct one.
import editing { Draft }
import text_search
import time { Date }
import widgets/combobox
import widgets/dialog
import widgets/toasts
import ../../share/giver { Giver }
import ../../src/gifts { Details, Gift }
import ../../src/people
import ./addresses { email_of }
import ./parts { DialogButtons, Field }

pub view NewGiftDialog(today: Date, on.close) {
  var draft = Draft<Details>.blank().preset((edit new) => {
    new.giver.set(Giver(""))
    new.day.set(today)
  })

  <dialog.Dialog aria-label="New gift" on.close={on.close()}>
    <form
      edits={edit @draft}
      key={1}
      on.submit={
        await Server.gifts.record(form)
        toasts.show("The gift has been added to the fund.", kind: :success)
        on.close()
      }
    >
      <h2>"New gift"</h2>
      <GiftFields draft={edit @draft}/>
      <DialogButtons accept="Add to the fund" on.cancel={on.close()}/>
    </form>
  </dialog.Dialog>
}

pub view GiftEditor(gift: Gift, on.close) {
  var draft = Draft.of(gift.details)
  var giver_at_first = gift.details.giver
  live changed_to = if gift.details.giver != @giver_at_first {
    some(gift.details.giver)
  } else {
    none
  }

  <dialog.Dialog aria-label="Correct a gift" on.close={on.close()}>
    <form
      edits={edit @draft}
      key={gift.id}
      on.submit={
        await Server.gifts.correct(gift.id, form)
        on.close()
      }
    >
      <h2>"Correct a gift"</h2>
      <GiftFields draft={edit @draft} changed_to={@changed_to}/>
      <DialogButtons accept="Save" on.cancel={on.close()}/>
    </form>
  </dialog.Dialog>
}

view GiftFields(edit draft: Draft<Details>, changed_to: Giver? = none) {
  <GiverField draft={edit @draft} changed_to={changed_to}/>
  <Field label="Amount in dollars" value={edit @draft.amount} inputmode="decimal" required/>
  <Field label="Received on" type="date" value={edit @draft.day} required/>
}

// Two people can have the same name, so only picking an account links the gift to it.
// `changed_to` is what another owner has saved meanwhile, which the form's own question can't show.
view GiverField(edit draft: Draft<Details>, changed_to: Giver?) {
  live loaded = Server.people.list()
  live accounts = @loaded else []
  live typed = @draft.giver.value()?.name() else ""
  live matches = @accounts.filter(it => text_search.contains("{it.name} {it.email}", @typed))
  live account_id = @draft.giver.value()?.account_id()

  <div>
    <label>
      "Who gave it"
      <combobox.Combobox
        text={@typed}
        options={@matches}
        no_options=""
        form-part={edit @draft.giver}
        on.input={@draft.giver.set(Giver(value))}
        on.pick={@draft.giver.set(Giver(value.name, value.id))}
      >
        view row(person) { "{person.name} ({person.email})" }
      </combobox.Combobox>
    </label>
    <small class="muted">
      if @accounts.first_where(it => it.id == @account_id) is some(person) {
        "{person.email} will see this gift."
      } else {
        "If they have an account, pick it, so that they can see their gift."
      }
    </small>
  </div>
  if changed_to is some(theirs) {
    <p class="alert warning" role="status">
      "This is now saved as from {theirs.name()}, "
      if theirs.account_id() is some(id) {
        "on the account {email_of(@accounts, id)}."
      } else {
        "with no account."
      }
    </p>
  }
}
