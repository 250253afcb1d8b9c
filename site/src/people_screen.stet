// The chefs' list of accounts. For anyone else the query is refused, and they get the error page.
import fields
import icons { Icon }
import extra/data_table
import widgets/menus { Menu, MenuItem }
import widgets/toasts
import ../../src/people { Person }
import ../../src/roles { Role }
import ./layout { Field, Shell }

data Row { name: Text, email: Text, role: Text, status: Text, person: Person }

Row is fields.Fields

fn Row.new(person: Person) -> Row {
  Row {
    name: person.name,
    email: person.email,
    role: person.role.name,
    status: if person.is_disabled {
      "disabled"
    } else if person.is_invited {
      "invited"
    } else {
      "active"
    },
    person,
  }
}

view PeopleScreen() at "/people" in Shell {
  live everyone = await Server.people.list()
  live columns = [
    data_table.column("name", "Name"),
    data_table.column("email", "Email"),
    data_table.column("role", "Role"),
    data_table.column("status", "Status"),
    data_table.actions_column("Changes"),
  ]
  live table = data_table.table(
    @everyone.map(person => Row(person)),
    row => row.person.id,
    @columns,
    default_sort: "name",
    is_paged: false,
  )

  <title>"People"</title>
  <h1>"People"</h1>
  <data_table.Table table={@table} label="People">
    view cell(row, field) {
      match field {
        "actions" => if row.person.may_change { <PersonMenu person={row.person}/> }
        else => "{@table.cell_text(row, field)}"
      }
    }
  </data_table.Table>
  <section>
    <h2>"Invite someone"</h2>
    <InviteForm/>
  </section>
}

view PersonMenu(person: Person) {
  <Menu class="ghost icon small" aria-label="Change {person.email}">
    view label() { <Icon name={icons.ellipsis}/> }
    for role in Role.all if role != person.role key role {
      <MenuItem on.click={await Server.people.set_role(person.id, role)}>
        "Make {role.name}"
      </MenuItem>
    }
    <MenuItem on.click={await Server.people.set_disabled(person.id, not person.is_disabled)}>
      if person.is_disabled { "Enable" } else { "Disable" }
    </MenuItem>
    if person.is_invited {
      <MenuItem on.click={await Server.people.withdraw(person.id)}>"Withdraw invitation"</MenuItem>
    }
  </Menu>
}

view InviteForm() {
  var saves = 0  // Each one replaces the form, as counts.stet explains.

  <form
    class="short-form"
    key={@saves}
    on.submit={
      await Server.people.invite(form)
      form.reset()
      @saves += 1
      toasts.show("They'll get an email with a link to choose a password.", kind: :success)
    }
  >
    <Field label="Their name" name="name" required autocomplete="off"/>
    <Field label="Their email" name="email" type="email" required autocomplete="off"/>
    <label>
      "Their role"
      <select name="role">
        for role in Role.all key role { <option value={role}>{role.name}</option> }
      </select>
    </label>
    <p class="muted">
      "Cooks claim and make batches. Coordinators keep the menus and guest counts. Chefs list the "
      "preparations, can do all the rest, and can demote or disable each other. That withdraws any "
      "invitations from that chef that haven't been accepted."
    </p>
    <footer><button class="primary">"Invite"</button></footer>
  </form>
}
