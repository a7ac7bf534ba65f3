// The owner's list of accounts. For anyone else the query is refused, and they get the error page.
import fields
import icons { Icon }
import extra/data_table { column, DataTable }
import widgets/dialog
import widgets/menus
import widgets/toasts
import ../../src/people { Person }
import ../../src/roles { Role }
import ./badges { Badges }
import ./layout { Heading, Shell }
import ./parts { DialogButtons, Field }

const about_owners = "An owner sees everything, and can demote or disable any other owner."

// `badges` has their words, for Search.
data PersonRow { person: Person, badges: Text }
PersonRow is fields.Fields

view PeopleScreen() at "/people" in Shell {
  live everyone = await Server.people.list()
  live rows =
    @everyone.map(person => PersonRow { person, badges: badges.words(badges.of_person(person)) })
  live columns = [
    column("person.name", "Name", cell_class: "wrap", also_shows: ["badges"]),
    column("person.email", "Email"),
    column("person.role", "Role", filter: true),
    data_table.actions_column("Actions"),
  ]
  live table = data_table.table(
    @rows,
    row => row.person.id,
    @columns,
    default_sort: "-person.role,person.name",
  )
  var is_inviting = false

  <Heading title="People" detail="Everyone who can sign in, and what they can do.">
    <button class="primary" on.click={@is_inviting = true}>
      <Icon name={icons.plus}/>"Invite someone"
    </button>
  </Heading>
  <DataTable table={@table} label="Accounts">
    view cell(row, field) {
      person = row.person
      match field {
        "person.name" => {
          {person.name}
          <Badges badges={badges.of_person(person)}/>
        }
        "actions" => {
          if person.may_change { <PersonMenu person={person}/> }
        }
        else => "{@table.cell_text(row, field)}"
      }
    }
  </DataTable>
  if @is_inviting { <InviteDialog on.close={@is_inviting = false}/> }
}

view PersonMenu(person: Person) {
  action give_role(role: Role) {
    skip if running

    if role is :owner {
      question: Text = "Make {person.email} an owner?"
      if not await dialog.confirm(question, detail: about_owners, accept: "Yes") { return }
    }

    await Server.people.set_role(person.id, role)
  }

  <menus.Menu aria-label="Change {person.email}" class="ghost icon small">
    view label() { <Icon name={icons.ellipsis}/> }
    for role in Role.all if role != person.role key role {
      <menus.MenuItem on.click={give_role(role)}>"Make {role.name}"</menus.MenuItem>
    }
    <menus.MenuItem on.click={await Server.people.set_disabled(person.id, not person.is_disabled)}>
      if person.is_disabled { "Enable" } else { "Disable" }
    </menus.MenuItem>
    if person.is_invited {
      <menus.MenuItem on.click={await Server.people.withdraw(person.id)}>
        "Withdraw the invitation"
      </menus.MenuItem>
    }
  </menus.Menu>
}

view InviteDialog(on.close) {
  <dialog.Dialog aria-label="New invitation" on.close={on.close()}>
    <form
      on.submit={
        await Server.people.invite(form)
        toasts.show("They'll get an email with a link to choose a password.", kind: :success)
        on.close()
      }
    >
      <h2>"New invitation"</h2>
      <Field label="Their name" name="name" required autocomplete="off"/>
      <Field label="Their email" name="email" type="email" required autocomplete="off"/>
      <label>
        "Their role"
        <select name="role" value="stylist">
          for role in Role.all key role { <option value={role}>{role.name}</option> }
        </select>
      </label>
      <small class="muted">{about_owners}</small>
      <DialogButtons accept="Invite" on.cancel={on.close()}/>
    </form>
  </dialog.Dialog>
}
