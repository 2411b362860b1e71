// The admins' list of accounts. For anyone else the query is refused, and they get the error page.
import icons { Icon }
import extra/data_table { DataTable }
import widgets/dialog
import widgets/menus
import widgets/toasts
import ../../src/departments { Department }
import ../../src/people { Person }
import ../../src/roles { Role }
import ./layout { Field, FormButtons, Shell }

view PeopleScreen() at "/people" in Shell {
  live everyone = await Server.people.list()
  live departments = await Server.departments.list()
  live columns = [
    data_table.column("name", "Name"),
    data_table.column("email", "Email"),
    data_table.column("role", "Role"),
    data_table.column("heads", "Head of", has_data: false),
    data_table.actions_column("Account", width: 120),
  ]
  live table = data_table.table(@everyone, person => person.id, @columns, default_sort: "name")
  var is_inviting = false

  <title>"People"</title>
  <header>
    <hgroup>
      <h1>"People"</h1>
      <p>
        "Everyone can read the course. Heads plan their department's phrases, and the tutor teaches them."
      </p>
    </hgroup>
    <button class="primary" on.click={@is_inviting = true}>
      <Icon name={icons.user_plus}/>"Invite someone"
    </button>
  </header>
  <DataTable table={@table} label="People">
    view cell(person, field) {
      match field {
        "name" => <NameCell person={person}/>
        "role" => <RoleSelect person={person}/>
        "heads" => <DepartmentSelect person={person} departments={@departments}/>
        "actions" => if person.may_change { <AccountButton person={person}/> }
        else => "{@table.cell_text(person, field)}"
      }
    }
  </DataTable>
  if @is_inviting { <InviteDialog on.close={@is_inviting = false}/> }
}

view NameCell(person: Person) {
  "{person.name} "
  if person.is_invited { <span class="badge">"Invited"</span> }
  if person.is_disabled { <span class="badge warning">"Disabled"</span> }
}

view RoleSelect(person: Person) {
  <menus.Select aria-label="Role of {person.name}" disabled={not person.may_change}>
    view label() { {person.role.label} }
    for role in Role.all key role {
      <menus.Option
        selected={role == person.role}
        on.click={await Server.people.set_role(person.id, role)}
      >
        {role.label}
      </menus.Option>
    }
  </menus.Select>
}

view DepartmentSelect(person: Person, departments: [Department]) {
  live headed = departments.first_where(department => department.id == person.department_id)

  <menus.Select aria-label="Department that {person.name} heads" disabled={person.is_disabled}>
    view label() { "{@headed?.name else "None"}" }
    <menus.Option
      selected={@headed is none}
      on.click={await Server.people.set_department(person.id, none)}
    >
      "None"
    </menus.Option>
    for department in departments {
      <menus.Option
        selected={department.id == person.department_id}
        on.click={await Server.people.set_department(person.id, department.id)}
      >
        {department.name}
      </menus.Option>
    }
  </menus.Select>
}

view AccountButton(person: Person) {
  if person.is_invited {
    <button
      class="small"
      aria-label="Withdraw the invitation to {person.name}"
      on.click={await Server.people.withdraw(person.id)}
    >
      "Withdraw"
    </button>
  } else {
    verb = if person.is_disabled { "Enable" } else { "Disable" }
    <button
      class="small"
      aria-label="{verb} {person.name}"
      on.click={await Server.people.set_disabled(person.id, not person.is_disabled)}
    >
      {verb}
    </button>
  }
}

view InviteDialog(on.close) {
  <dialog.Dialog aria-label="Invitation" on.close={on.close()}>
    <form
      on.submit={
        await Server.people.invite(form)
        toasts.show("Their invitation is on its way.", kind: :success)
        on.close()
      }
    >
      <h2>"Send an invitation"</h2>
      <Field label="Their name" name="name" required autocomplete="off"/>
      <Field label="Their email" name="email" type="email" required autocomplete="off"/>
      <label>
        "Their role"
        <select name="role">
          for role in Role.all key role { <option value={role}>{role.label}</option> }
        </select>
      </label>
      <p class="muted">
        "Invite a department head as staff, and then choose their department in the list. An admin can demote or disable any other admin, including you."
      </p>
      <FormButtons label="Invite" on.cancel={on.close()}/>
    </form>
  </dialog.Dialog>
}
