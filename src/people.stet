// What staff and managers do to other people's accounts. Staff only invite clients and withdraw
// invitations. Managers do the rest, and can demote or disable each other. Nobody can change their
// own account, so a manager is always left.
//
// Nothing here sets a password or an address, since whoever can do that can sign in as anyone, and
// read what's private to them. People choose their own passwords, by a link that's mailed to them.
import calls { Edit }
import fields
import server/backend { After, Staff, Tx, User }
import server/members
import server/password_reset
import ./access { Action }
import ./account { UserName }
import ./account_mail
import ./roles { Role }
import ./state { database, State }

// If the role went to whoever joined first, a stranger could take over a new server. If no manager
// can sign in, a new ADMIN_EMAIL adds another, who can then disable the old ones.
pub fn add_first_admin() {
  members.add_admin_from_env_with(
    "ADMIN_EMAIL",
    "ADMIN_PASSWORD",
    database,
    Role.manager.rank(),
    (draft, manager) => {
      if draft.tx.role != Role.manager.rank() { panic("this change is the new manager's own") }
      draft.state.names.insert(manager.id, "Office manager")
    },
  )
}

fn permit(staff: Staff, action: Action) { access.permit(User.of_staff(staff), action) }

pub data Person {
  key id: Text,
  name: UserName,
  email: Text,
  role: Role,
  is_invited: Bool,
  is_disabled: Bool,
  may_change: Bool,
}

pub Person is fields.Fields

export query list(staff: Staff) -> List<Person> {
  permit(staff, :manage_clients)
  database.members().list().items.map(member => Person {
    id: member.id,
    name: account.name_of(database.state(), member.id),
    email: member.name,
    role: roles.with_rank(member.role),
    is_invited: member.invited,
    is_disabled: member.disabled,
    may_change: member.role < staff.role
      or (member.role == staff.role
        and staff.role >= Role.manager.rank()
        and member.id != staff.id),
  })
}

// Adds a member, and mails them a link. Until they've used it, inviting them again sends a new one.
// Checking the mail settings needs a port, which a transaction can't use. So this returns `After`,
// and Invitation's `save` is the transaction.
export mutation invite(_: Staff, name: UserName, email: Text, role: Role) -> After<Invitation, ()> {
  account_mail.check_can_send()
  After(Invitation { name, email, role })
}

data Invitation { name: UserName, email: Text, role: Role }

Invitation is backend.Change {
  fn save(self, staff: Staff, edit db: State, edit tx: Tx) {
    access.permit_change(tx, :manage_clients)
    if @role is not :client { access.permit_change(tx, :manage_office) }
    member = password_reset.invite(edit tx, @email, members.as_staff(staff), database)
    members.set_role(edit tx, member.id, @role.rank(), members.as_staff(staff), database)
    if db.names.get(member.id) is some(known)
        and known != @name
        and not access.may_change(tx, :manage_office) {
      fail calls.invalid(
        "They were invited as “{known}”, and only a manager can correct a name.",
        field: "name",
      )
    }

    db.names.put(member.id, @name)
  }
}

// Removes someone who hasn't accepted, which ends their link and frees their address.
export mutation withdraw(staff: Staff, edit db: State, edit tx: Tx, id: Text) {
  claim if succeeds and (old tx).members.get(id)?.disabled == true {
    old tx.role == Role.manager.rank()
  }

  access.permit_change(tx, :manage_clients)
  may_disable = access.may_change(tx, :manage_office)
  if tx.members.get(id)?.disabled == true and not may_disable {
    fail calls.forbidden("Only a manager can withdraw an invitation that's been disabled.")
  }

  if db.pouches.count_by(it => it.client, id) > 0 {
    advice = if may_disable { "disable" } else { "ask a manager to disable" }
    fail calls.invalid("A key has been lodged for them, so {advice} their account instead.")
  }

  members.withdraw_invitation(edit tx, id, members.as_staff(staff), database)
  db.names.remove(id)
}

// Nobody but a manager can change a name, or staff could sign an entry as a colleague.
export mutation rename(
  _: Staff,
  edit db: State,
  edit tx: Tx,
  id: Text,
  change: Edit<UserName>,
) -> UserName {
  access.permit_change(tx, :manage_office)
  name = change.over(db.names.get(id) else fail calls.not_found("There's no such person."))
  db.names.put(id, name)
  name
}

export mutation set_role(staff: Staff, edit _db: State, edit tx: Tx, id: Text, role: Role) {
  permit(staff, :manage_office)
  members.set_role(edit tx, id, role.rank(), members.as_staff(staff), database)
}

// For someone who has left. They're signed out and can't sign in, and their rows stay.
export mutation set_disabled(
  staff: Staff,
  edit _db: State,
  edit tx: Tx,
  id: Text,
  is_disabled: Bool,
) {
  claim if succeeds { staff.role == Role.manager.rank() }

  permit(staff, :manage_office)
  if is_disabled {
    members.disable(edit tx, id, members.as_staff(staff), database)
  } else {
    members.enable(edit tx, id, members.as_staff(staff), database)
  }
}
