// Adding, correcting and removing places.
import calls { Edit, Seen }
import server/backend { Staff, Tx, User }
import ./access
import ./links
import ./rows { Kind, Line, Name, Notes, Pair, Place, headquarters_id }
import ./state { State }
import ./unique_names

pub data Details { name: Name, address: Line = "", notes: Notes = "" }

fn Details.new(place: Place) -> Details {
  Details { name: place.name, address: place.address, notes: place.notes }
}

// A place as the coordinator saw it when they chose to remove it. Its tests would go too, so
// `test_ids` has the one that stands for each of its pairs.
pub data Profile { key id: Text, details: Details, kind: Kind, test_ids: List<(Pair, Text)> }

pub fn Profile.new(db: State, id: Str) -> Profile {
  place = access.place(db, id)
  test_ids = db.links.all_with_key(it => it.end, id).map(row => (row.key(), row.value().id))
  Profile { id, details: Details(place), kind: place.kind, test_ids }
}

export mutation add_headquarters(_: Staff, edit db: State, details: Details) {
  if db.places.has(headquarters_id) { fail calls.invalid("Headquarters has already been set up.") }
  db.places.insert(headquarters_id, checked(db, headquarters_id, details, :headquarters))
}

export mutation add_shelter(_user: User, edit db: State, edit tx: Tx, details: Details) -> Text {
  id = tx.new_id()
  db.places.insert(id, checked(db, id, details, :shelter))
  id
}

export mutation add_site(
  _user: User,
  edit db: State,
  edit tx: Tx,
  owner_id: Text,
  details: Details,
) -> Text {
  _ = access.owner(db, owner_id)
  id = tx.new_id()
  db.places.insert(id, checked(db, id, details, :site(owner_id, :not_asked)))
  id
}

export mutation update(user: User, edit db: State, id: Text, change: Edit<Details>) -> Details {
  saved = access.place_to_edit(db, user, id)
  details = change.over(Details(saved))
  locks = access.place_locks(db, user, id, saved)
  if locks.name and details.name != saved.name { fail locked("name", saved.name) }
  if locks.address and details.address != saved.address { fail locked("address", saved.address) }
  db.places.put(id, checked(db, id, details, saved.kind))
  details
}

fn locked(part: Str, saved: Str) -> calls.CallError {
  calls.forbidden(
    "This place has a test or a yes, so only a coordinator can change its {part} from “{saved}”."
  )
}

export mutation remove(_: Staff, edit db: State, seen: Seen<Profile>) {
  id = seen.value.id
  if id == headquarters_id {
    fail calls.invalid("Headquarters can be edited, but not removed.")
  }

  seen.check_unchanged(Profile(db, id))
  links.remove_all_at(edit db, id)
  db.places.remove(id)
}

// Makes the row to save under `id`, unless another place has its name.
fn checked(db: State, id: Str, details: Details, kind: Kind) -> Place {
  Details { name, address, notes } = details
  unique_names.check(db, :place, id, name)
  Place { name, address, notes, kind }
}
