// The coordinator's list of accounts. For anyone else the query is refused, and they get the error
// page.
import icons { Icon }
import widgets/dialog
import widgets/menus { Menu, MenuItem }
import widgets/toasts
import ../../src/people { Person }
import ../../src/roles { Role }
import ./forms { Field, FormButtons, FormDialog }
import ./layout { Shell }
import ./shown_name { PersonAvatar }

view PeopleScreen() at "/people" in Shell {
  live everyone = await Server.people.list()
  live inviter_ids = Set.of(@everyone.filter_map(person => person.invited_by?.id))
  var is_inviting = false

  <title>"People"</title>
  <header>
    <hgroup><h1>"People"</h1><p>"Only those who are invited can open the book."</p></hgroup>
    <button class="primary" on.click={@is_inviting = true}>
      <Icon name={icons.user_plus}/>"Invite someone"
    </button>
  </header>
  <div class="panel">
    <ul class="list">
      for person in @everyone {
        <PersonRow person={person} has_invitations={@inviter_ids.has(person.id)}/>
      }
    </ul>
  </div>
  if @is_inviting { <InviteDialog on.close={@is_inviting = false}/> }
}

view PersonRow(person: Person, has_invitations: Bool) {
  <li tabindex="-1">
    <PersonAvatar name={person.name}/>
    <div>
      {person.name}
      <small>{person.email}</small>
      if person.invited_by is some(inviter) { <small>"Invited by {inviter.name}"</small> }
    </div>
    if person.is_invited { <span class="badge warning">"Invited"</span> }
    if person.is_disabled { <span class="badge danger">"Disabled"</span> }
    if person.role is :coordinator { <span class="badge primary">"Coordinator"</span> }
    if person.may_change {
      <PersonMenu person={person} has_invitations={has_invitations}/>
    }
  </li>
}

view PersonMenu(person: Person, has_invitations: Bool) {
  action disable() {
    skip if running

    var detail = "They'll be signed out, and their owners will be left unassigned."
    if has_invitations {
      detail += " Their invitations that haven't been accepted will be canceled."
    }

    if await dialog.confirm(
      "Disable {person.name}?",
      detail: detail,
      accept: "Disable them",
      is_destructive: true,
    ) {
      await Server.people.set_disabled(person.id, true)
    }
  }

  <Menu class="ghost icon" aria-label="Manage {person.email}">
    view label() { <Icon name={icons.ellipsis}/> }

    for role in Role.all if role != person.role key role {
      <MenuItem on.click={await Server.people.set_role(person.id, role)}>
        "Make a {role.name}"
      </MenuItem>
    }
    if person.is_disabled {
      <MenuItem on.click={await Server.people.set_disabled(person.id, false)}>"Enable"</MenuItem>
    } else {
      <MenuItem on.click={disable()}>"Disable"</MenuItem>
    }
    if person.is_invited {
      <MenuItem on.click={await Server.people.withdraw(person.id)}>
        "Cancel the invitation"
      </MenuItem>
    }
  </Menu>
}

view InviteDialog(on.close) {
  <FormDialog title="New invitation" on.close={on.close()}>
    <form
      on.submit={
        await Server.people.invite(form)
        toasts.show("They'll get an email with a link to choose a password.", kind: :success)
        await on.close()
      }
    >
      <Field label="Their name" name="name" required autofocus autocomplete="off"/>
      <Field label="Their email" name="email" type="email" required autocomplete="off"/>
      <label>
        "Their role"
        <select name="role">
          for role in Role.all key role { <option value={role}>{role.name}</option> }
        </select>
      </label>
      <p class="muted">"A coordinator can demote or disable any other, including you."</p>
      <FormButtons submit="Invite" on.cancel={on.close()}/>
    </form>
  </FormDialog>
}
