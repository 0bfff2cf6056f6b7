// What the server saves, and the rules that it follows. Rows are held in memory, and each change is
// synced to a log on disk before the reply is sent.
import server/members
import server/private_rows { Private }
import server/saved_state
import server/store
import ./roles { Role }
import ./rows {
  Contact, Entry, Name, Note, Owner, OwnerIndexes, Place, PlaceIndexes, headquarters_id,
}

pub type State {
  // By user id. Show these to others, and not email addresses.
  pub names: store.Table<Text, Name> = store.Table(),
  pub places: store.Table<Text, Place, store.InMemory, PlaceIndexes> = store.Table(),  // by id
  pub owners: store.Table<Text, Owner, store.InMemory, OwnerIndexes> = store.Table(),  // by id

  // By the owner's id, which is also what each row is private to.
  pub contacts: store.Table<Text, Private<Contact>> = store.Table(),

  // Both are by the owner's id and the entry's, so each owner's are together and in order.
  pub log: store.Table<(Text, Text), Entry> = store.Table(),
  pub notes: store.Table<(Text, Text), Private<Note>> = store.Table(),
}

pub fn State.is_assigned(self, user_id: Str, owner_id: Str) -> Bool {
  // The rules and the code both call this, so only this claim would notice a mistake in it.
  claim result
    == (@owners.row(owner_id) is some(owner) and owner.volunteer_id is some(id) and id == user_id)

  @owners.get(owner_id)?.volunteer_id == user_id
}

pub State is store.Tables

pub const database = saved_state.Database<State>.new()

// Users sign in with an email address that they've shown is theirs. Their session is in a cookie.
pub const store_options: saved_state.Options = saved_state.Options {
  members: members.Options {
    token_transport: :cookie,
    names: :confirmed_emails,
    // So that a coordinator who leaves can be removed by another.
    top_role: Role.coordinator.rank(),
  },
}

pub State is saved_state.Stored {
  keeps_members = true
  keeps_jobs = true
  staff_role = Role.coordinator.rank()

  // This runs after every change, whichever mutation made it. If a rule is broken, nothing is
  // saved.
  fn rules(before: State, after: State, edit tx: saved_state.Tx) {
    // A new table won't compile until it's listed here.
    State { names, places, owners, contacts, log: _, notes: _ } = after
    is_coordinator = roles.is_coordinator(tx.role)

    only_own_name = names.all_changes(before.names, (member_id, _, _) => member_id == tx.user_id)
    tx.guard_rule("only a coordinator can set someone else's name", only_own_name or is_coordinator)

    none_removed = places.all_changes(before.places, (_, _, place) => place is not none)
    tx.guard_rule("only a coordinator can remove a place", none_removed or is_coordinator)

    same_headquarters = places.get(headquarters_id) == before.places.get(headquarters_id)
    tx.guard_rule("only a coordinator can change headquarters", same_headquarters or is_coordinator)

    only_own_owners = owners.all_changes(before.owners, (id, old_owner, _) => {
      (old_owner is none or before.is_assigned(tx.user_id, id))
        and after.is_assigned(tx.user_id, id)
    })

    tx.guard_rule(
      "a volunteer can only add or correct their own owners, and can't reassign or remove them",
      only_own_owners or is_coordinator,
    )

    only_own_contacts =
      contacts.all_changes(before.contacts, (id, _, _) => after.is_assigned(tx.user_id, id))
    tx.guard_rule(
      "only an owner's volunteer or a coordinator can change their contact details",
      only_own_contacts or is_coordinator,
    )
  }
}
