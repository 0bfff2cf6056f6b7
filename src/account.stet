// Signing in, and a user's own account.
import calls { Edit }
import server/backend { Password, Session, User }
import ./roles
import ./rows { Name }
import ./state { database, State }
import ./unique_names

pub fn name_of(db: State, user_id: Str) -> Text { db.names.get(user_id) else "" }

pub data Me { id: Text, name: Name, is_coordinator: Bool }

export query me(user: User, db: State) -> Me {
  Me { id: user.id, name: name_of(db, user.id), is_coordinator: roles.is_coordinator(user.role) }
}

export mutation rename(user: User, edit db: State, change: Edit<Name>) -> Name {
  name = change.over(db.names.get(user.id) else panic("every account has a name"))
  unique_names.check(db, :person, user.id, name)
  db.names.put(user.id, name)
  name
}

// Whether anyone has an account, so that a new server can say why nobody can sign in.
export query is_set_up(_user: User?, db: State) -> Bool by anyone { db.names.size() > 0 }

// Nobody can join by themselves, since the book says where emergency relays stand. The only way in
// is `people.invite`. The page never calls this, and it's here to tell any other caller so.
export mutation join(
  edit session: Session,
  name: Name,
  email: Text,
  password: Password,
  code: Text?,
) by anyone {
  safe to repeat

  _ = (session, name, email, password, code)  // A request to join has these, so they're accepted.
  fail calls.forbidden("You need an invitation to join.")
}

export mutation sign_in(edit session: Session, email: Text, password: Password) by anyone {
  safe to repeat

  backend.sign_in(edit session, email, password, database)
}

export mutation change_password(
  edit session: Session,
  user: User,
  old_password: Password,
  new_password: Password,
) {
  backend.change_password(edit session, user, old_password, new_password, database, (_, _) => {})
}
