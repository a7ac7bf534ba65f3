// The dialogs that record a gift and correct one.
import editing { Draft }
import text_search
import time { Date }
import widgets/combobox
import widgets/dialog
import widgets/toasts
import ../../share/giver { Giver }
import ../../share/money { GiftAmount }
import ../../src/gifts { Details, Gift }
import ../../src/people
import ./addresses { email_of }
import ./parts { DialogButtons, Field }

// The day is a named field, which follows `today` until it's typed in. As a draft's preset, it
// would stop at the first touch of any field.
data Undated { giver: Giver = Giver(""), amount: GiftAmount }

fn record(gift: Undated, day: Date) {
  await Server.gifts.record(Details { giver: gift.giver, amount: gift.amount, day })
}

pub view NewGiftDialog(today: Date, on.close) {
  var draft = Draft<Undated>.blank()

  <dialog.Dialog aria-label="New gift" on.close={on.close()}>
    <form
      edits={edit @draft}
      key={1}
      on.submit={
        await record(form)
        toasts.show("The gift has been added to the fund.", kind: :success)
        on.close()
      }
    >
      <h2>"New gift"</h2>
      <GiftFields giver={edit @draft.giver} amount={edit @draft.amount}/>
      <Field label="Received on" type="date" name="day" value={today} required/>
      <DialogButtons accept="Add to the fund" on.cancel={on.close()}/>
    </form>
  </dialog.Dialog>
}

pub view GiftEditor(gift: Gift, on.close) {
  var draft = Draft.of(gift.details)
  var giver_at_first = gift.details.giver
  live changed_to = if gift.details.giver != @giver_at_first {
    some(gift.details.giver)
  } else {
    none
  }

  <dialog.Dialog aria-label="Correct a gift" on.close={on.close()}>
    <form
      edits={edit @draft}
      key={gift.id}
      on.submit={
        await Server.gifts.correct(gift.id, form)
        on.close()
      }
    >
      <h2>"Correct a gift"</h2>
      <GiftFields giver={edit @draft.giver} amount={edit @draft.amount} changed_to={@changed_to}/>
      <Field label="Received on" type="date" value={edit @draft.day} required/>
      <DialogButtons accept="Save" on.cancel={on.close()}/>
    </form>
  </dialog.Dialog>
}

view GiftFields(
  edit giver: Draft<Giver>,
  edit amount: Draft<GiftAmount>,
  changed_to: Giver? = none,
) {
  <GiverField giver={edit @giver} changed_to={changed_to}/>
  <Field label="Amount in dollars" value={edit @amount} inputmode="decimal" required/>
}

// Two people can have the same name, so only picking an account links the gift to it.
// `changed_to` is what another owner has saved meanwhile, which the form's own question can't show.
view GiverField(edit giver: Draft<Giver>, changed_to: Giver?) {
  live loaded = Server.people.list()
  live accounts = @loaded else []
  live typed = @giver.value()?.name() else ""
  live matches = @accounts.filter(it => text_search.contains("{it.name} {it.email}", @typed))
  live account_id = @giver.value()?.account_id()

  <div>
    <label>
      "Who gave it"
      <combobox.Combobox
        text={@typed}
        options={@matches}
        no_options=""
        form-part={edit @giver}
        on.input={@giver.set(Giver(value))}
        on.pick={@giver.set(Giver(value.name, value.id))}
      >
        view row(person) { "{person.name} ({person.email})" }
      </combobox.Combobox>
    </label>
    <small class="muted">
      if @accounts.first_where(it => it.id == @account_id) is some(person) {
        "{person.email} will see this gift."
      } else {
        "If they have an account, pick it, so that they can see their gift."
      }
    </small>
  </div>
  if changed_to is some(theirs) {
    <p class="alert warning" role="status">
      "This is now saved as from {theirs.name()}, "
      if theirs.account_id() is some(id) {
        "on the account {email_of(@accounts, id)}."
      } else {
        "with no account."
      }
    </p>
  }
}
