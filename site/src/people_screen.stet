// The manager's table of accounts. For anyone else the query is refused, and they get the error
// page.
import icons { Icon }
import extra/data_table { DataTable, FilterOption }
import widgets/dialog
import widgets/menus
import ../../src/people { Person }
import ../../src/roles { Role }
import ./layout { Field }
import ./shell { Shell }

table title(role: Role) -> Str {
  :driver  => "Driver"
  :clerk   => "Clerk"
  :manager => "Manager"
}

view PeopleScreen() at "/people" in Shell {
  live everyone = await Server.people.list()
  live role_options = Role.all.map(role => FilterOption { value: role.name, label: title(role) })
  live columns = [
    data_table.column("name", "Name"),
    data_table.column("email", "Email"),
    data_table.column("role", "Role", options: @role_options),
    data_table.column("status", "Status", has_data: false),
    data_table.actions_column("Actions"),
  ]
  live table = data_table.table(@everyone, person => person.id, @columns, default_sort: "-role")

  <title>"People"</title>
  <header>
    <hgroup>
      <h1>"People"</h1>
      <p>"Everyone who can sign in. A driver gets their sign-in from their record."</p>
    </hgroup>
    <InviteButton/>
  </header>
  <DataTable table={@table} label="People">
    view cell(person, field) {
      match field {
        "role" => "{title(person.role)}"
        "status" => <Status person={person}/>
        "actions" => if person.may_change { <Actions person={person}/> }
        else => "{@table.cell_text(person, field)}"
      }
    }
  </DataTable>
}

view Status(person: Person) {
  if person.is_disabled {
    <span class="status danger">"Disabled"</span>
  } else if person.is_invited {
    <span class="status warning">"Invited"</span>
  } else {
    <span class="status success">"Active"</span>
  }
}

view Actions(person: Person) {
  fn set_role(role: Role) {
    if await dialog.confirm(
      "Make {person.name} a {role.name}?",
      detail: powers(role),
      accept: "Change role",
    ) {
      await Server.people.set_role(person.id, role)
    }
  }

  <menus.Menu class="ghost icon" aria-label="Change {person.email}">
    view label() { <Icon name={icons.ellipsis}/> }
    for role in Role.all if role != person.role key role {
      <menus.MenuItem on.click={await set_role(role)}>"Make a {role.name}"</menus.MenuItem>
    }
    <menus.MenuItem on.click={await Server.people.set_disabled(person.id, not person.is_disabled)}>
      if person.is_disabled { "Enable" } else { "Disable" }
    </menus.MenuItem>
    if person.is_invited {
      <menus.MenuItem on.click={await Server.people.withdraw(person.id)}>
        "Withdraw the invitation"
      </menus.MenuItem>
    }
  </menus.Menu>
}

table powers(role: Role) -> Str {
  :driver  => "A driver sees only their own record."
  :clerk   => "A clerk sees every driver's record, and rates visits."
  :manager => "A manager also decides contests, and can demote or disable anyone, including you."
}

view InviteButton() {
  var is_open = false

  <button class="primary" on.click={@is_open = true}>
    <Icon name={icons.user_plus}/>"Invite staff"
  </button>
  if @is_open {
    <dialog.Dialog aria-label="Invite a clerk or a manager" on.close={@is_open = false}>
      <form
        on.submit={
          await Server.people.invite(form)
          @is_open = false
        }
      >
        <h2>"Invite a clerk or a manager"</h2>
        <Field label="Their name" name="name" required autocomplete="off" autofocus/>
        <Field label="Their email" name="email" type="email" required autocomplete="off"/>
        <label>
          "Their role"
          <select name="role">
            for role in [Role.clerk, Role.manager] key role {
              <option value={role}>{title(role)}</option>
            }
          </select>
        </label>
        <p class="muted">"{powers(:clerk)} {powers(:manager)}"</p>
        <footer>
          <button type="button" on.click={@is_open = false}>"Cancel"</button>
          <button class="primary">"Send invitation"</button>
        </footer>
      </form>
    </dialog.Dialog>
  }
}
