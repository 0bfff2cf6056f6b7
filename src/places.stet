// Listing and adding places.
import calls
import unicode
import extra/text_order
import server/backend { Tx, User }
import ./rows { Kind, Line, Name, Notes, Place }
import ./state { State }

pub data Details { name: Name, address: Line = "", notes: Notes = "" }

pub data ListedPlace { key id: Text, name: Text, address: Text }

export query shelters(_user: User, db: State) -> List<ListedPlace> {
  var listed = db.places.all()
    .to_list()
    .map(((id, place)) => { ListedPlace { id, name: place.name, address: place.address } })

  text_order.sort_by(edit listed, place => place.name)
  listed
}

export mutation add_shelter(_user: User, edit db: State, edit tx: Tx, details: Details) -> Text {
  id = tx.new_id()
  save(edit db, id, details, :shelter)
  id
}

fn save(edit db: State, id: Str, details: Details, kind: Kind) {
  Details { name, address, notes } = details
  if db.places.find(it => it.name, unicode.name_key(name)) is some((other_id, other))
      and other_id != id {
    fail calls.invalid("“{other.name}” is already in the book.", field: "name")
  }

  db.places.put(id, Place { name, address, notes, kind })
}
