// Where the owner sets the rate and the salon's time zone.
import editing { Draft }
import locale
import text_search
import widgets/combobox
import widgets/toasts
import ../../src/terms { Terms }
import ./layout { Heading, Shell }
import ./parts { Field }
import ./words { dollars }

view SettingsScreen() at "/settings" in Shell {
  live saved = await Server.terms.current()

  <Heading title="Settings" detail="Every stylist's extra minutes are paid at the same rate."/>
  if @saved is some(saved) { <TermsEditor saved={saved}/> } else { <SetUpForm/> }
}

pub view SetUpForm() {
  var draft =
    Draft<Terms>.blank().preset((edit new) => new.time_zone.set(locale.zone_name() else "UTC"))

  <form
    class="card short-form"
    edits={edit @draft}
    key={1}
    on.submit={await Server.terms.set_up(form)}
  >
    <h2>"What should an extra minute pay?"</h2>
    <TermsFields draft={edit @draft}/>
    <p class="muted">"Nothing is paid out until you've set a rate. You can change it later."</p>
    <footer><button class="primary">"Start the fund"</button></footer>
  </form>
}

view TermsEditor(saved: Terms) {
  var draft = Draft.of(saved)

  <form
    class="card short-form"
    edits={edit @draft}
    key={1}
    on.submit={
      await Server.terms.update(form)
      toasts.show("Your settings have been saved.", kind: :success)
    }
  >
    <TermsFields draft={edit @draft}/>
    <p class="muted">
      "A new rate applies to each month that hasn't been paid out. Minutes that were carried forward keep their old rate, and late ones get their month's."
    </p>
    <footer><button class="primary">"Save"</button></footer>
  </form>
}

view TermsFields(edit draft: Draft<Terms>) {
  live zones = Server.terms.time_zones()
  live typed = @draft.time_zone.text()
  live matches =
    (@zones else []).filter(zone => text_search.contains(zone, @typed.replace(" ", "_")))

  <div>
    <Field label="Dollars per extra minute" value={edit @draft.rate} inputmode="decimal" required/>
    if @draft.rate.value() is some(rate) {
      <small class="muted">"That's {dollars(rate * 60)} an hour."</small>
    }
  </div>
  <div>
    <label>
      "The salon's time zone"
      <combobox.Combobox
        text={@typed}
        options={@matches}
        form-part={edit @draft.time_zone}
        on.input={@draft.time_zone.set(value)}
        on.pick={@draft.time_zone.set(value)}
      >
        view row(zone) { {zone} }
      </combobox.Combobox>
    </label>
  </div>
}
