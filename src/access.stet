// Who may do what. An export that takes `Staff` is for coordinators, and one that takes `User` and
// asks nothing here is for every volunteer. The page is sent these answers, so that it offers only
// what the server would allow.
import calls
import server/backend { User }
import server/private_rows { Private }
import ./roles
import ./rows { LinkTest, Owner, Pair, Place }
import ./state { State }

pub fn is_coordinator(user: User) -> Bool { roles.is_coordinator(user.role) }

// ## Owners

// Whether `user` may change this owner's answer and details, and read what's confidential.
pub fn speaks_for(db: State, user: User, owner_id: Str) -> Bool {
  is_coordinator(user) or db.is_assigned(user.id, owner_id)
}

pub fn owner(db: State, id: Str) -> Owner {
  db.owners.get(id) else fail calls.not_found("That owner isn't in the book.")
}

pub fn owner_to_change(db: State, user: User, id: Str) -> Owner {
  saved = owner(db, id)
  if not speaks_for(db, user, id) { fail calls.forbidden(not_your_owner) }
  saved
}

// A new name could make them someone who has never said yes.
pub fn is_owner_name_locked(db: State, user: User, id: Str) -> Bool {
  not is_coordinator(user) and db.has_yes_from(id)
}

const not_your_owner = "Only the volunteer assigned to this owner, or a coordinator, can do that."

// Opens a row that's private to an owner, or returns none if `user` may not read it.
pub fn confidential<T: Copy + Owned>(db: State, user: User, stored: Private<T>) -> T? {
  claim if result is not none {
    user.role >= roles.Role.coordinator.rank() or db.is_assigned(user.id, stored.owner)
  }

  if not speaks_for(db, user, stored.owner) { return none }
  stored.read(private_rows.read_as(stored.owner))
}

// ## Places

pub fn place(db: State, id: Str) -> Place {
  db.places.get(id) else fail calls.not_found("That place isn't in the book.")
}

// Returns why `user` may not correct this place, or none if they may.
pub fn edit_refusal(db: State, user: User, saved: Place) -> Str? {
  if is_coordinator(user) { return none }
  match saved.kind {
    :headquarters => "Only a coordinator can change headquarters."
    :shelter => none
    // A new name or address could make it a building that nobody has confirmed.
    :site(_, :confirmed) => "Only a coordinator can change a confirmed site."
    :site(owner_id, _) => if speaks_for(db, user, owner_id) { none } else { not_your_owner }
  }
}

pub fn place_to_edit(db: State, user: User, id: Str) -> Place {
  saved = place(db, id)
  if edit_refusal(db, user, saved) is some(reason) { fail calls.forbidden(reason) }
  saved
}

// The parts of a place that someone who may otherwise correct it has to leave as they are.
pub data Locks { name: Bool, address: Bool }

// A new name or address could make it a building that nobody has tested or offered.
pub fn place_locks(db: State, user: User, id: Str, saved: Place) -> Locks {
  is_locked = not is_coordinator(user) and db.has_test_or_yes(id)
  Locks { name: is_locked, address: is_locked and not saved.address.is_blank() }
}

// ## Links

pub fn may_remove_test(user: User, saved: LinkTest) -> Bool {
  is_coordinator(user) or saved.recorder_id == user.id
}

pub fn test_to_remove(db: State, user: User, pair: Pair) -> LinkTest {
  saved = db.links.get(pair) else fail calls.not_found("That test has already been removed.")
  if not may_remove_test(user, saved) {
    fail calls.forbidden("Only whoever recorded a test, or a coordinator, can remove it.")
  }

  saved
}
