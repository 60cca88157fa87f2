// The admins' list of accounts. For anyone else the query is refused, and they get the error page.
import icons { Icon }
import extra/data_table
import widgets/menus
import ../../src/people { Person }
import ../../src/roles { Role }
import ./layout { Field, Shell }

table role_title(role: Role) -> Str {
  :reader    => "Reader"
  :writer    => "Writer"
  :technical => "Technical staff"
  :admin     => "Admin"
}

view PeopleScreen() at "/people" in Shell {
  live everyone = await Server.people.list()
  live columns = [
    data_table.column("name", "Name"),
    data_table.column("email", "Email"),
    data_table.column("role", "Role"),
    data_table.actions_column("Changes"),
  ]
  live table = data_table.table(@everyone, person => person.id, @columns, default_sort: "name")

  <title>"People"</title>
  <main class="flow">
    <hgroup>
      <h1>"People"</h1>
      <p>
        "Technical staff keep the rates, and writers keep the examples. Readers see what visitors do."
      </p>
    </hgroup>
    <data_table.DataTable table={@table} label="Accounts">
      view cell(person, field) {
        match field {
          "role" => <RoleCell person={person}/>
          "actions" => if person.may_change { <PersonMenu person={person}/> }
          else => "{@table.cell_text(person, field)}"
        }
      }
    </data_table.DataTable>
    <InviteForm/>
  </main>
}

view RoleCell(person: Person) {
  "{role_title(person.role)} "
  if person.is_invited { <span class="badge">"Invited"</span> }
  if person.is_disabled { <span class="badge danger">"Disabled"</span> }
}

view PersonMenu(person: Person) {
  <menus.Menu aria-label="Change {person.email}" class="ghost icon">
    view label() { <Icon name={icons.ellipsis}/> }
    for role in Role.all key role {
      <menus.RadioItem
        checked={role == person.role}
        on.click={await Server.people.set_role(person.id, role)}
      >
        {role_title(role)}
      </menus.RadioItem>
    }
    <hr/>
    <menus.MenuItem on.click={await Server.people.set_disabled(person.id, not person.is_disabled)}>
      if person.is_disabled { "Enable account" } else { "Disable account" }
    </menus.MenuItem>
    if person.is_invited {
      <menus.MenuItem on.click={await Server.people.withdraw(person.id)}>
        "Withdraw invitation"
      </menus.MenuItem>
    }
  </menus.Menu>
}

view InviteForm() {
  <section>
    <h2>"Invite someone"</h2>
    <form
      on.submit={
        await Server.people.invite(form)
        form.reset()
      }
    >
      <div class="columns">
        <Field label="Their name" name="name" required autocomplete="off"/>
        <Field label="Their email" name="email" type="email" required autocomplete="off"/>
        <label>
          "Their role"
          <select name="role" value="writer">
            for role in Role.all key role { <option value={role}>{role_title(role)}</option> }
          </select>
        </label>
      </div>
      <p class="muted">"An admin can demote or disable any other admin, including you."</p>
      <footer><button class="primary">"Invite"</button></footer>
    </form>
  </section>
}
