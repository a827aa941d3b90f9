// A manager's list of accounts. For anyone else the query is refused, and they get the error page.
import fields
import icons { Icon }
import extra/data_table { DataTable }
import widgets/menus { Menu, MenuItem }
import widgets/toasts
import ../../src/account
import ../../src/people { Account }
import ../../src/roles { Role }
import ./last_day_form { LastDayDialog }
import ./layout { Field, Shell }
import ./warnings { Question }

data Listing { id: Text, name: Text, email: Text, role: Text, status: Text }

Listing is fields.Fields

fn Listing.new(person: Account) -> Listing {
  status = if person.has_left {
    "Has left"
  } else if person.is_invited {
    "Invited"
  } else {
    "Active"
  }

  Listing { id: person.id, name: person.name, email: person.email, role: person.role.name, status }
}

view PeopleScreen() at "/team/accounts" in Shell {
  live everyone = await Server.people.list()
  live is_admin = await Server.account.is_admin()
  live columns = [
    data_table.column("name", "Name"),
    data_table.column("email", "Email"),
    data_table.column("role", "Role"),
    data_table.column("status", "Status", filter: true),
    data_table.actions_column("Actions"),
  ]
  live listings = @everyone.map(person => Listing(person))
  live table = data_table.table(@listings, listing => listing.id, @columns, default_sort: "name")
  var leaver_id: Text? = none  // whose last day is being set

  <title>"Accounts"</title>
  <hgroup>
    <h1>"Accounts"</h1><p>"People join by invitation, and choose their own password."</p>
  </hgroup>
  <InviteForm is_admin={@is_admin}/>
  <DataTable table={@table} label="All accounts">
    view cell(listing, field) {
      if field != "actions" {
        "{@table.cell_text(listing, field)}"
      } else if @everyone.first_where(it => it.id == listing.id and it.may_change) is some(person) {
        <AccountMenu person={person} is_admin={@is_admin} on.last_day={@leaver_id = person.id}/>
      }
    }
  </DataTable>
  if @everyone.first_where(it => it.id == @leaver_id) is some(person) {
    <LastDayDialog key={person.id} person={person} on.close={@leaver_id = none}/>
  }
}

view InviteForm(is_admin: Bool) {
  <form
    class="card"
    on.submit={
      await Server.people.invite(form)
      form.reset()
      toasts.show("The invitation is on its way.", kind: :success)
    }
  >
    <div class="side-by-side">
      <Field label="Their name" name="name" required autocomplete="off"/>
      <Field label="Their email" name="email" type="email" required autocomplete="off"/>
      <label>
        "Their role"
        <select name="role">
          for role in Role.all.filter(it => is_admin or it is :engineer) key role {
            <option value={role}>{role.name}</option>
          }
        </select>
      </label>
    </div>
    <div class="row">
      <button class="primary">"Invite"</button>
      if is_admin {
        <small class="muted">
          "An admin can demote or lock out any other admin, including you."
        </small>
      }
    </div>
  </form>
}

view AccountMenu(person: Account, is_admin: Bool, on.last_day) {
  action mark_as_left() {
    skip if running

    question = Question {
      title: "Has {person.name} left?",
      detail: "They'll be signed out, and their claims will stop counting for everyone. This isn't a preview.",
      accept: "Yes, they've left",
    }

    if await warnings.always_ask(:mark_as_left(person.id), question) {
      await Server.people.set_has_left(person.id, true)
    }
  }

  action give_role(role: Role) {
    queue if running

    question = Question {
      title: "Change {person.name}'s role to {role.name}?",
      accept: "Change their role",
    }

    if await warnings.ask_if_losing(:give_role(person.id, role), question) {
      await Server.people.set_role(person.id, role)
    }
  }

  action withdraw() {
    skip if running

    question = Question { title: "Withdraw {person.name}'s invitation?", accept: "Withdraw" }
    if await warnings.ask_if_losing(:withdraw_invitation(person.id), question) {
      await Server.people.withdraw(person.id)
    }
  }

  <Menu class="ghost icon" aria-label="Manage {person.email}">
    view label() { <Icon name={icons.ellipsis}/> }
    for role in Role.all.filter(it => is_admin and it != person.role) key role {
      <MenuItem on.click={give_role(role)}>"Make {role.name}"</MenuItem>
    }
    if person.has_left {
      <MenuItem on.click={Server.people.set_has_left(person.id, false)}>"Mark as back"</MenuItem>
    } else if person.is_invited {
      <MenuItem on.click={withdraw()}>"Withdraw the invitation"</MenuItem>
    } else {
      <MenuItem on.click={on.last_day()}>
        if person.last_day is none { "Set a last day" } else { "Change the last day" }
      </MenuItem>
      <MenuItem on.click={mark_as_left()}>"Mark as having left"</MenuItem>
    }
  </Menu>
}
