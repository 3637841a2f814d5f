// The admins' list of accounts. For anyone else the query is refused, and they get the error page.
import icons { Icon }
import messages
import extra/data_table { DataTable, column }
import widgets/menus
import ../../src/people { Person }
import ../../src/roles { Role }
import ./labels
import ./layout { Field, Shell }

view PeopleScreen() at "/people" in Shell {
  live everyone = await Server.people.list()
  live role_options =
    Role.all.map(role => data_table.FilterOption { value: role.name, label: labels.role(role) })
  live columns = [
    column("name", say(:name_column)),
    column("email", say(:email)),
    column("role", say(:role), filter: true, options: @role_options),
    data_table.actions_column(say(:actions)),
  ]
  live table = data_table.table(@everyone, person => person.id, @columns, default_sort: "name")

  <title>{say(:title)}</title>
  <hgroup><h1>{say(:title)}</h1><p>{say(:subtitle)}</p></hgroup>
  <DataTable table={@table} label={say(:title)}>
    view cell(person, field) {
      match field {
        "name" => <NameCell person={person}/>
        "email" => "{person.email}"
        "role" => "{labels.role(person.role)}"
        else => if person.may_change { <PersonMenu person={person}/> }
      }
    }
  </DataTable>
  <InviteForm/>
}

view NameCell(person: Person) {
  <span class="row">
    {person.name}
    if person.is_invited { <span class="badge">{say(:invited)}</span> }
    if person.is_disabled { <span class="badge danger">{say(:disabled)}</span> }
  </span>
}

view PersonMenu(person: Person) {
  <menus.Menu class="ghost icon small" aria-label={say(:manage(person.email))}>
    view label() { <Icon name={icons.ellipsis}/> }
    for role in Role.all.filter(it => it != person.role) key role {
      <menus.MenuItem on.click={await Server.people.set_role(person.id, role)}>
        {say(:make(labels.role(role)))}
      </menus.MenuItem>
    }
    <menus.MenuItem on.click={await Server.people.set_disabled(person.id, not person.is_disabled)}>
      {say(if person.is_disabled { :enable } else { :disable })}
    </menus.MenuItem>
    if person.is_invited {
      <menus.MenuItem on.click={await Server.people.withdraw(person.id)}>
        {say(:withdraw)}
      </menus.MenuItem>
    }
  </menus.Menu>
}

view InviteForm() {
  <form
    class="card"
    on.submit={
      await Server.people.invite(form)
      form.reset()
    }
  >
    <h2>{say(:invite_someone)}</h2>
    <div class="field-row">
      <Field label={say(:their_name)} name="name" required autocomplete="off"/>
      <Field label={say(:their_email)} name="email" type="email" required autocomplete="off"/>
      <label>
        {say(:their_role)}
        <select name="role">
          for role in Role.all key role { <option value={role}>{labels.role(role)}</option> }
        </select>
      </label>
    </div>
    <p class="muted">{say(:admin_warning)}</p>
    <footer><button class="primary">{say(:invite)}</button></footer>
  </form>
}

table Say             | text: Literal? {
  title               | `People`
  subtitle            | `Everyone joins as a student. Tutors write exercises, and editors publish them.`
  name_column         | `Name`
  email               | `Email`
  role                | `Role`
  actions             | `Actions`
  invited             | `Invited`
  disabled            | `Disabled`
  manage(email: Text) | `Manage {email}`
  make(role: Text)    | `Change to {role}`
  enable              | `Enable`
  disable             | `Disable`
  withdraw            | `Withdraw invitation`
  invite_someone      | `Invite someone`
  their_name          | `Their name`
  their_email         | `Their email`
  their_role          | `Their role`
  admin_warning       | `An admin can demote or disable any other admin, including you.`
  invite              | `Invite`
}

Say is translated
