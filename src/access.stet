// Who may do what. An export that takes `Staff` is for coordinators, and one that takes `User` and
// asks nothing here is for every volunteer. The page is sent these answers, so that it offers only
// what the server would allow.
import calls
import server/backend { User }
import ./roles
import ./rows { Place }
import ./state { State }

pub fn is_coordinator(user: User) -> Bool { roles.is_coordinator(user.role) }

// ## Places

pub fn place(db: State, id: Str) -> Place {
  db.places.get(id) else fail calls.not_found("That place isn't in the book.")
}

// Returns why `user` may not correct this place, or none if they may.
pub fn edit_refusal(user: User, saved: Place) -> Str? {
  if is_coordinator(user) { return none }
  match saved.kind {
    :headquarters => "Only a coordinator can change headquarters."
    :shelter => none
  }
}

pub fn place_to_edit(db: State, user: User, id: Str) -> Place {
  saved = place(db, id)
  if edit_refusal(user, saved) is some(reason) { fail calls.forbidden(reason) }
  saved
}
