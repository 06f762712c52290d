// Inviting someone, and changing their account.
import icons { Icon }
import widgets/dialog
import widgets/menus { Menu, MenuItem }
import widgets/toasts
import ../../src/people { Person }
import ../../src/roles { Role }
import ./counties_dialog { CountiesDialog }
import ./layout { Field }

pub table role_label(role: Role) -> Str {
  :tester      => "Tester"
  :coordinator => "Coordinator"
  :admin       => "Admin"
}

pub view InviteDialog(is_admin: Bool, on.close) {
  <dialog.Dialog aria-label="Invitation" on.close={on.close()}>
    <form
      on.submit={
        await Server.people.invite(form)
        toasts.show("Their invitation is on its way.", kind: :success)
        on.close()
      }
    >
      <h2>"Invite someone"</h2>
      <p class="muted">
        "Give each person just one account, since that's how the app knows their face."
      </p>
      <Field label="Their name" name="name" required autocomplete="off" autofocus/>
      <Field label="Their email" name="email" type="email" required autocomplete="off"/>
      <label>
        "Their role"
        <select name="role">
          for role in Role.all.filter(it => is_admin or it is :tester) key role {
            <option value={role}>{role_label(role)}</option>
          }
        </select>
      </label>
      if is_admin {
        <small class="muted">
          "An admin can demote or disable any other admin, including you."
        </small>
      }
      <footer>
        <button type="button" on.click={on.close()}>"Cancel"</button>
        <button class="primary">"Invite"</button>
      </footer>
    </form>
  </dialog.Dialog>
}

fn tell_of_withdrawn(sender: Str, count: Int) {
  if count == 0 { return }
  verb = if count == 1 { "was" } else { "were" }
  toasts.show("{count.with_noun("invitation", "invitations")} that {sender} sent {verb} withdrawn.")
}

pub view PersonMenu(person: Person, is_admin: Bool) {
  var is_choosing_counties = false

  action give_role(role: Role) {
    skip if running

    detail = "They'll be able to read every report, so they can never be a tester again."
    if person.role is not :tester
        or await dialog.confirm("Promote {person.name}?", detail: detail, accept: "Promote") {
      tell_of_withdrawn(person.name, await Server.people.set_role(person.id, role))
    }
  }

  action disable() {
    skip if running

    detail = if person.role is :tester {
      "They're signed out, and any assignment that they have is called off."
    } else {
      "They're signed out, and their unaccepted invitations are withdrawn."
    }

    if await dialog.confirm(
      "Disable {person.name}?",
      detail: detail,
      accept: "Disable them",
      is_destructive: true,
    ) {
      tell_of_withdrawn(person.name, await Server.people.set_disabled(person.id, true))
    }
  }

  <Menu class="ghost icon" aria-label="Change {person.email}">
    view label() { <Icon name={icons.ellipsis}/> }
    if person.role is :tester {
      <MenuItem on.click={@is_choosing_counties = true}>"Choose counties"</MenuItem>
    }
    for role in [Role.coordinator, :admin] if is_admin and role != person.role {
      <MenuItem on.click={give_role(role)}>"Make {role.name}"</MenuItem>
    }
    if person.is_disabled {
      <MenuItem on.click={_ = await Server.people.set_disabled(person.id, false)}>
        "Enable"
      </MenuItem>
    } else {
      <MenuItem on.click={disable()}>"Disable"</MenuItem>
    }
    if person.is_invited {
      <MenuItem on.click={await Server.people.withdraw(person.id)}>"Withdraw invitation"</MenuItem>
    }
  </Menu>
  if @is_choosing_counties {
    <CountiesDialog person={person} on.close={@is_choosing_counties = false}/>
  }
}
