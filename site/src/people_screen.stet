// An admin's list of accounts. For anyone else the query is refused, and they get the error page.
import fields
import icons { Icon }
import extra/data_table
import widgets/dialog { Dialog }
import widgets/menus { Menu, MenuItem }
import ../../src/people { Person }
import ../../src/roles { Role }
import ./layout { Field, Shell }
import ./password_dialog { PasswordDialog }

data Row { id: Text, name: Text, login: Text, role: Text, status: Text }
Row is fields.Fields

fn row_of(person: Person) -> Row {
  status = if person.is_disabled {
    "disabled"
  } else if person.is_invited {
    "invited"
  } else {
    "active"
  }

  Row { id: person.id, name: person.name, login: person.login, role: person.role.name, status }
}

view PeopleScreen() at "/people" in Shell {
  live everyone = await Server.people.list()
  live columns = [
    data_table.column("name", "Name"),
    data_table.column("login", "Username or email"),
    data_table.column("role", "Role", filter: true, width: 120),
    data_table.column("status", "Status", filter: true, width: 120),
    data_table.actions_column("Actions"),
  ]
  live table = data_table.table(@everyone.map(row_of), row => row.id, @columns)
  var is_inviting = false
  var replacing_password_of: Person? = none

  <title>"People"</title>
  <header>
    <hgroup><h1>"People"</h1><p>"Pupils add themselves, with their class's code."</p></hgroup>
    <button class="primary" on.click={@is_inviting = true}>"Invite a teacher"</button>
  </header>
  <data_table.DataTable table={@table} label="People">
    view cell(row, field) {
      match field {
        "name" | "login" | "role" | "status" => "{@table.cell_text(row, field)}"
        else => if @everyone.first_where(it => it.id == row.id) is some(person)
            and person.may_change {
          <PersonMenu person={person} on.replace_password={@replacing_password_of = person}/>
        }
      }
    }
  </data_table.DataTable>
  if @is_inviting { <InviteDialog on.close={@is_inviting = false}/> }
  if @replacing_password_of is some(pupil) {
    <PasswordDialog
      class_id={none}
      pupil_id={pupil.id}
      name={pupil.name}
      on.close={@replacing_password_of = none}
    >
      {pupil.login}
    </PasswordDialog>
  }
}

view PersonMenu(person: Person, on.replace_password) {
  fn give(role: Role) {
    detail = if role is :admin {
      "An admin sees every class, and can demote or disable you."
    } else {
      ""
    }

    if await dialog.confirm(
      "Change {person.name}'s role to {role.name}?",
      detail,
      accept: "Change role",
    ) {
      await Server.people.set_role(person.id, role)
    }
  }

  <Menu aria-label="Manage {person.login}" class="ghost icon">
    view label() { <Icon name={icons.ellipsis}/> }
    if person.role is :pupil {
      <MenuItem on.click={on.replace_password()}>"Help with signing in"</MenuItem>
    }
    for role in Role.all.filter(it => it != person.role) key role {
      <MenuItem on.click={await give(role)}>"Make {role.name}"</MenuItem>
    }
    <MenuItem on.click={await Server.people.set_disabled(person.id, not person.is_disabled)}>
      if person.is_disabled { "Enable" } else { "Disable" }
    </MenuItem>
    if person.is_invited {
      <MenuItem on.click={await Server.people.withdraw(person.id)}>
        "Withdraw the invitation"
      </MenuItem>
    }
  </Menu>
}

view InviteDialog(on.close) {
  <Dialog aria-label="Invite a teacher" on.close={on.close()}>
    <form
      on.submit={
        await Server.people.invite(form)
        on.close()
      }
    >
      <h2>"Invite a teacher"</h2>
      <Field label="Their name" name="name" required autocomplete="off"/>
      <Field
        label="Their email"
        hint="They'll be sent a link for choosing a password."
        name="email"
        type="email"
        required
        autocomplete="off"
      />
      <footer>
        <button type="button" on.click={on.close()}>"Cancel"</button>
        <button class="primary">"Invite"</button>
      </footer>
    </form>
  </Dialog>
}
