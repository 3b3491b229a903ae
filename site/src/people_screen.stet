// The office's list of accounts. For anyone else the query is refused, and they get the error page.
import icons { Icon }
import extra/data_table
import widgets/dialog
import widgets/menus
import widgets/toasts
import ../../share/crew { Crew }
import ../../src/account
import ../../src/crews
import ../../src/people { Person }
import ../../src/roles { Role }
import ./forms { Field, FormButtons, FormDialog }
import ./layout { Shell }

view PeopleScreen() at "/people" in Shell {
  live everyone = await Server.people.list()
  live all_crews = await Server.crews.list()
  live me = await Server.account.me()
  live columns = [
    data_table.column("name", "Name"),
    data_table.column("email", "Email"),
    data_table.column("role", "Works as"),
    data_table.actions_column("Change"),
  ]
  live table = data_table.table(@everyone, person => person.id, @columns, default_sort: "name")
  var is_inviting = false

  <title>"People"</title>
  <header>
    <h1>"People"</h1>
    <button class="primary" on.click={@is_inviting = true}>"Invite someone"</button>
  </header>
  <data_table.Table table={@table} label="People">
    view cell(person, field) {
      match field {
        "role" => <Position person={person} all_crews={@all_crews}/>
        "actions" => if person.may_change {
          <PersonMenu person={person} all_crews={@all_crews} is_manager={@me.is_manager}/>
        }
        else => "{@table.cell_text(person, field)}"
      }
    }
  </data_table.Table>
  <data_table.Footer table={@table}/>
  if @is_inviting {
    <InviteDialog
      all_crews={@all_crews}
      is_manager={@me.is_manager}
      on.close={@is_inviting = false}
    />
  }
}

view Position(person: Person, all_crews: List<Crew>) {
  <span class="row">
    if person.role is not :crew {
      {person.role.label}
    } else if all_crews.first_where(it => it.id == person.crew_id) is some(theirs) {
      <span class="holder color-{theirs.profile.color.name}">{theirs.profile.name}</span>
    } else {
      <span class="badge warning">"No crew yet"</span>
    }
    if person.is_invited { <span class="badge">"Invited"</span> }
    if person.is_disabled { <span class="badge danger">"Disabled"</span> }
  </span>
}

view PersonMenu(person: Person, all_crews: List<Crew>, is_manager: Bool) {
  // A slip of the finger here could show a crew member the rents.
  fn change_role(role: Role) {
    if await dialog.confirm(
      "Change {person.name}'s role to {role.label}?",
      detail: explain(role),
      accept: "Change role",
    ) {
      await Server.people.set_role(person.id, role)
    }
  }

  <menus.Menu class="ghost icon" aria-label="Change {person.name}">
    view label() { <Icon name={icons.ellipsis}/> }
    if person.role is :crew and not all_crews.is_empty() {
      for choice in all_crews if not choice.profile.is_retired {
        <menus.RadioItem
          checked={choice.id == person.crew_id}
          on.click={await Server.people.set_crew(person.id, choice.id)}
        >
          {choice.profile.name}
        </menus.RadioItem>
      }
      <hr/>
    }
    if is_manager {
      for role in Role.all {
        <menus.RadioItem checked={role == person.role} on.click={await change_role(role)}>
          {role.label}
        </menus.RadioItem>
      }
      <hr/>
    }
    <menus.MenuItem on.click={await Server.people.set_disabled(person.id, not person.is_disabled)}>
      if person.is_disabled { "Enable account" } else { "Disable account" }
    </menus.MenuItem>
    if person.is_invited {
      <menus.MenuItem on.click={await Server.people.withdraw(person.id)}>
        "Cancel invitation"
      </menus.MenuItem>
    }
  </menus.Menu>
}

view InviteDialog(all_crews: List<Crew>, is_manager: Bool, on.close) {
  var role = Role.crew

  fn invite(name: account.UserName, email: Text, crew_id: Text?) {
    await Server.people.invite(name, email, @role, crew_id)
    toasts.show("{name} will get a link by email.", kind: :success)
    await on.close()
  }

  <FormDialog title="New invitation" on.close={on.close()}>
    <form on.submit={await invite(form)}>
      <Field label="Their name" name="name" required autocomplete="off"/>
      <Field label="Their email" name="email" type="email" required autocomplete="off"/>
      <label>
        "Their role"
        <select value={edit @role}>
          for choice in Role.all if is_manager or choice is :crew {
            <option value={choice}>{choice.label}</option>
          }
        </select>
      </label>
      <p class="muted">{explain(@role)}</p>
      if @role is :crew {
        <label>
          "Their crew"
          <select name="crew_id">
            <option value="">"Decide later"</option>
            for choice in all_crews if not choice.profile.is_retired {
              <option value={choice.id}>{choice.profile.name}</option>
            }
          </select>
        </label>
      }
      <FormButtons submit="Send invitation" on.cancel={on.close()}/>
    </form>
  </FormDialog>
}

table explain(role: Role) -> Str {
  :crew    => "Handles their crew's keys and contests its time. Never sees rents."
  :display => "An account for the screen on the wall. It sees rents, and can't change anything."
  :office  => "Records move-outs, move-ins and rents, and handles the office's keys."
  :manager => "Rules on time, sets allowances, and can demote any other manager, including you."
}
