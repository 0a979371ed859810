// The manager's list of accounts. For anyone else the query is refused, and they get the error
// page.
import avatar { Avatar }
import calls
import icons { Icon }
import widgets/dialog
import ../../src/people { Account, Person }
import ../../src/roles { Role }
import ./layout { Field, Shell }

view PeopleScreen() at "/people" in Shell {
  live everyone = await Server.people.list()
  var is_inviting = false

  <title>"People"</title>
  <header>
    <hgroup><h1>"People"</h1><p>"The forest’s staff who can sign in."</p></hgroup>
    <button class="primary" on.click={@is_inviting = true}>
      <Icon name={icons.plus}/>"Invite someone"
    </button>
  </header>
  <ul class="list">
    for person in @everyone { <PersonRow person={person}/> }
  </ul>
  if @is_inviting { <InviteDialog on.close={@is_inviting = false}/> }
}

view InviteDialog(on.close) {
  var role = Role.liaison

  <dialog.AlertDialog aria-label="Invitation" on.close={on.close()}>
    <h2>"Invitation"</h2>
    <form
      on.submit={
        await Server.people.invite(form)
        form.reset()
        await on.close()
      }
    >
      <Field label="Their name" name="name" required autocomplete="off"/>
      <Field label="Their email" name="email" type="email" required autocomplete="off"/>
      <label>
        "Their role"
        <select name="role" value={edit @role}>
          for choice in Role.all { <option value={choice}>{choice.label}</option> }
        </select>
      </label>
      <p class="muted">
        {@role.duties}
        if @role is :manager {
          " They can demote or disable any other manager, including you."
        }
      </p>
      <footer>
        <button type="button" on.click={on.close()}>"Cancel"</button>
        <button class="primary">"Send invitation"</button>
      </footer>
    </form>
  </dialog.AlertDialog>
}

view PersonRow(person: Person) {
  <li tabindex="-1">
    <Avatar name={person.name}/>
    <div>
      "{person.name} "
      <span class="badge">{person.role.label}</span>
      if person.is_invited { " " <span class="badge warning">"Invited"</span> }
      if person.is_disabled { " " <span class="badge danger">"Disabled"</span> }
      <small>{person.email}</small>
    </div>
    if person.may_change { <PersonButtons person={person}/> }
  </li>
}

view PersonButtons(person: Person) {
  live decision =
    calls.deciding_on(Account { id: person.id, role: person.role, is_disabled: person.is_disabled })

  for role in Role.all if role != person.role {
    <button
      class="ghost small"
      aria-label="Make {person.email} {role.name}"
      on.click={await Server.people.set_role(@decision.seen, role)}
    >
      "Make {role.name}"
    </button>
  }

  verb = if person.is_disabled { "Enable" } else { "Disable" }

  <button
    class="ghost small"
    aria-label="{verb} {person.email}"
    on.click={await Server.people.set_disabled(@decision.seen, not person.is_disabled)}
  >
    {verb}
  </button>
  if person.is_invited {
    <button
      class="ghost small"
      aria-label="Delete {person.email}"
      on.click={await Server.people.withdraw(@decision.seen)}
    >
      "Delete"
    </button>
  }
}
