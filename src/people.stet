// What coordinators do to other people's accounts, including each other's. Nobody can change their
// own, so a coordinator is always left.
//
// Nothing here sets a password or an address, since whoever can do that can sign in as anyone, and
// read what's private to them. People choose their own passwords, by a link that's mailed to them.
import server/backend { After, Staff, Tx }
import server/members
import server/password_reset
import ./account
import ./account_mail
import ./named { Named }
import ./owners
import ./roles
import ./roles { Role }
import ./rows { Name }
import ./state { database, State }
import ./unique_names

// Nobody is there to invite the first coordinator, so the settings name them. If no coordinator can
// sign in, a new ADMIN_EMAIL adds another, who can then disable the old ones.
pub fn add_first_coordinator() {
  members.add_admin_from_env_with(
    "ADMIN_EMAIL",
    "ADMIN_PASSWORD",
    database,
    Role.coordinator.rank(),
    (draft, member) => {
      draft.state.names.insert(member.id, free_coordinator_name(draft.state))
    },
  )
}

fn free_coordinator_name(db: State) -> Name {
  var name: Name = "Coordinator", number = 1
  while not unique_names.holders(db, :person, name).is_empty() {
    number += 1
    name = "Coordinator {number}"
  }

  name
}

// `invited_by` is none once they've accepted, or if an earlier release sent their invitation.
pub data Person {
  key id: Text,
  name: Text,
  email: Text,
  role: Role,
  is_invited: Bool,
  invited_by: Named?,
  is_disabled: Bool,
  may_change: Bool,
}

export query list(staff: Staff) -> List<Person> {
  database.members().list().items.map(member => Person {
    id: member.id,
    name: account.name_of(database.state(), member.id),
    email: member.name,
    role: roles.with_rank(member.role),
    is_invited: member.invited,
    invited_by: if member.invited { inviter_of(database.state(), member.id) } else { none },
    is_disabled: member.disabled,
    may_change: member.id != staff.id,
  })
}

fn inviter_of(db: State, id: Str) -> Named? {
  db.inviters.get(id).map(it => Named { id: it, name: account.name_of(db, it) })
}

// Adds a member, and mails them a link. Until they've used it, inviting them again sends a new one.
// Checking the mail settings needs a port, which a transaction can't use. So this returns `After`,
// and Invitation's `save` is the transaction.
export mutation invite(_: Staff, name: Name, email: Text, role: Role) -> After<Invitation, ()> {
  account_mail.check_can_send()
  After(Invitation { name, email, role })
}

data Invitation { name: Name, email: Text, role: Role }

Invitation is backend.Change {
  fn save(self, staff: Staff, edit db: State, edit tx: Tx) {
    member = password_reset.invite(edit tx, @email, members.as_staff(staff), database)
    members.set_role(edit tx, member.id, @role.rank(), members.as_staff(staff), database)
    unique_names.check(db, :person, member.id, @name)
    db.names.put(member.id, @name)
    db.inviters.put(member.id, tx.user_id)
  }
}

// Removes someone who hasn't accepted, which ends their link and frees their address.
export mutation withdraw(staff: Staff, edit db: State, edit tx: Tx, id: Text) {
  members.withdraw_invitation(edit tx, id, members.as_staff(staff), database)
  db.names.remove(id)
  db.inviters.remove(id)
  owners.unassign_all(edit db, id)
}

// For someone who can no longer invite anyone. A link of theirs could be to their own address.
fn withdraw_all_from(staff: Staff, edit db: State, edit tx: Tx, inviter_id: Str) {
  spec before = db.owners
  for (id, sent_by) in db.inviters.all().to_list() {
    // Owners are unassigned, and none is removed.
    invariant every owner: Text {
      (db.owners.row(owner) is none) == (before.row(owner) is none)
    }

    if sent_by == inviter_id and tx.members.get(id)?.invited == true {
      withdraw(staff, edit db, edit tx, id)
    }
  }
}

export mutation set_role(staff: Staff, edit db: State, edit tx: Tx, id: Text, role: Role) {
  members.set_role(edit tx, id, role.rank(), members.as_staff(staff), database)
  if role is not :coordinator { withdraw_all_from(staff, edit db, edit tx, id) }
}

// For someone who has left. They're signed out and can't sign in, and their rows stay.
export mutation set_disabled(
  staff: Staff,
  edit db: State,
  edit tx: Tx,
  id: Text,
  is_disabled: Bool,
) {
  if is_disabled {
    members.disable(edit tx, id, members.as_staff(staff), database)
    owners.unassign_all(edit db, id)
    withdraw_all_from(staff, edit db, edit tx, id)
  } else {
    members.enable(edit tx, id, members.as_staff(staff), database)
  }
}
