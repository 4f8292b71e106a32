// Inviting someone, and changing their account.
import editing { Draft }
import icons { Icon }
import widgets/dialog
import widgets/menus
import widgets/toasts
import ../../src/people { Person }
import ../../src/roles { Role }
import ./layout { Field, FormButtons }

table powers_of(role: Role) -> Str {
  :client  => "A client reads the history of their own keys."
  :staff   => "Staff see every pouch, and lodge, open and hand back keys."
  :checker => "A checker sees every pouch, and records the seals on them."
  :manager => "A manager can do everything, and can even demote or disable you."
}

pub view InviteDialog(is_manager: Bool, on.close) {
  var role = Role.client

  <dialog.Dialog aria-label="Invitation" on.close={on.close()}>
    <form
      on.submit={
        await Server.people.invite(form)
        toasts.show("The invitation is on its way.", kind: :success)
        on.close()
      }
    >
      <hgroup>
        <h2>"Invite someone"</h2>
        <p>"They're mailed a link to choose a password. To send a new link, invite them again."</p>
      </hgroup>
      <Field label="Their name" name="name" required autocomplete="off"/>
      <Field label="Their email" name="email" type="email" required autocomplete="off"/>
      <label>
        "Their role"
        <select name="role" aria-label="Their role" value={edit @role}>
          for offered in Role.all if is_manager or offered is :client {
            <option value={offered.name}>{offered.name}</option>
          }
        </select>
        <small>{powers_of(@role)}</small>
      </label>
      <FormButtons submit="Invite" on.cancel={on.close()}/>
    </form>
  </dialog.Dialog>
}

pub view PersonMenu(person: Person, is_manager: Bool, on.rename) {
  action give(role: Role) {
    skip if running

    question = "Change {person.name}'s role to {role.name}?"
    if await dialog.confirm(question, detail: powers_of(role), accept: "Change role") {
      await Server.people.set_role(person.id, role)
    }
  }

  may_withdraw = person.may_change and person.is_invited and (is_manager or not person.is_disabled)

  if not is_manager and not may_withdraw { return }
  <menus.Menu class="ghost icon small" aria-label="Change {person.email}">
    view label() { <Icon name={icons.ellipsis}/> }
    if is_manager {
      <menus.MenuItem on.click={on.rename()}>"Correct name"</menus.MenuItem>
    }
    if is_manager and person.may_change {
      for role in Role.all if role != person.role {
        <menus.MenuItem on.click={give(role)}>"Make {role.name}"</menus.MenuItem>
      }
      <menus.MenuItem
        on.click={await Server.people.set_disabled(person.id, not person.is_disabled)}
      >
        if person.is_disabled { "Enable" } else { "Disable" }
      </menus.MenuItem>
    }
    if may_withdraw {
      <menus.MenuItem on.click={await Server.people.withdraw(person.id)}>
        "Withdraw invitation"
      </menus.MenuItem>
    }
  </menus.Menu>
}

pub view RenameDialog(person: Person, on.close) {
  var draft = Draft.of(person.name)

  <dialog.Dialog aria-label="Correct a name" on.close={on.close()}>
    <form
      edits={edit @draft}
      key={person.id}
      on.submit={
        await Server.people.rename(person.id, form)
        on.close()
      }
    >
      <hgroup>
        <h2>"Correct a name"</h2><p>"What they've already signed keeps the old name."</p>
      </hgroup>
      <Field label="Their name" value={edit @draft} required/>
      <FormButtons submit="Save" on.cancel={on.close()}/>
    </form>
  </dialog.Dialog>
}
