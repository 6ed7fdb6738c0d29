// The admins' table of accounts. For anyone else the query is refused, and they get the error page.
import avatar { Avatar }
import icons { Icon }
import extra/data_table { DataTable, column }
import widgets/dialog
import widgets/menus
import widgets/toasts
import ../../src/people { Person }
import ../../src/roles { Role }
import ./layout { DialogButtons, Field, Shell }

table role_summary(role: Role) -> Literal {
  :waiting   => "sees nothing of the log"
  :reader    => "reads the log"
  :developer => "logs releases and their results"
  :architect => "defines cases and their answers"
  :admin     => "manages people, including other admins"
}

view PeopleScreen() at "/people" in Shell {
  live everyone = await Server.people.list()
  live columns = [
    column("name", "Name"),
    column("email", "Email"),
    column("role", "Role", filter: true),
    column("status", "Status", has_data: false),
    data_table.actions_column("Account"),
  ]
  live table = data_table.table(@everyone, person => person.id, @columns, default_sort: "role")
  var is_inviting = false

  <title>"People"</title>
  <header>
    <hgroup>
      <h1>"People"</h1>
      <p>"Everyone has one role, so whoever types the results can't move the answers."</p>
    </hgroup>
    <button class="primary" on.click={@is_inviting = true}>
      <Icon name={icons.plus}/>"Invite someone"
    </button>
  </header>
  <DataTable table={@table} label="People">
    view cell(person, field) {
      match field {
        "name" => <span class="person"><Avatar name={person.name}/>{person.name}</span>
        "email" => "{person.email}"
        "role" => if person.may_change {
          <RoleMenu person={person}/>
        } else {
          "{person.role.name} (you)"
        }
        "status" => <Status person={person}/>
        else => if person.may_change { <AccountMenu person={person}/> }
      }
    }
  </DataTable>
  if @is_inviting { <InviteDialog on.close={@is_inviting = false}/> }
}

view Status(person: Person) {
  if person.is_disabled {
    <span class="badge">"Disabled"</span>
  } else if person.is_invited {
    <span class="badge primary">"Invited"</span>
  } else if person.role is :waiting {
    <span class="badge warning">"Needs a role"</span>
  } else {
    <span class="badge success">"Active"</span>
  }
}

view RoleMenu(person: Person) {
  <menus.Menu aria-label="Role of {person.email}" class="small">
    view label() { {person.role.name} <Icon name={icons.chevron_down}/> }
    for role in Role.all if role != person.role {
      <menus.MenuItem
        aria-label="Make {role.name}"
        on.click={await Server.people.set_role(person.id, role)}
      >
        <span><strong>{role.name}</strong>" {role_summary(role)}"</span>
      </menus.MenuItem>
    }
  </menus.Menu>
}

view AccountMenu(person: Person) {
  <menus.Menu aria-label="Account of {person.email}" class="ghost icon small">
    view label() { <Icon name={icons.ellipsis}/> }
    <menus.MenuItem on.click={await Server.people.set_disabled(person.id, not person.is_disabled)}>
      if person.is_disabled { "Enable account" } else { "Disable account" }
    </menus.MenuItem>
    if person.is_invited {
      <menus.MenuItem on.click={await Server.people.withdraw(person.id)}>
        "Withdraw invitation"
      </menus.MenuItem>
    }
  </menus.Menu>
}

view InviteDialog(on.close) {
  <dialog.AlertDialog aria-label="Invite someone" class="form-dialog" on.close={on.close()}>
    <h2>"Invite someone"</h2>
    <form
      on.submit={
        await Server.people.invite(form)
        toasts.show("They'll get a link by email, to choose a password.", kind: :success)
        on.close()
      }
    >
      <Field label="Their name" name="name" required autocomplete="off" autofocus/>
      <Field label="Their email" name="email" type="email" required autocomplete="off"/>
      <label>
        "Their role"
        <select name="role">
          for role in Role.all if role is not :waiting {
            <option value={role}>"{role.name}: {role_summary(role)}"</option>
          }
        </select>
      </label>
      <DialogButtons save="Invite" on.cancel={on.close()}/>
    </form>
  </dialog.AlertDialog>
}
