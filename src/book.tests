// A book for a scene to work in, whose places and owners are found by name. town.tests and
// valley.tests each fill one.
import server/scenarios { TestClient }
import ./helpers { add_headquarters, add_site, coordinator, joined, record_test }
import ./rows { headquarters_id }

// Cora is the coordinator, and Ann and Bo are volunteers. `ids` has each place and owner by name.
pub data Book { cora: TestClient, ann: TestClient, bo: TestClient, ids: Map<Text, Text> = Map() }

// It starts with just those three, and a headquarters of this name.
pub fn Book.new(headquarters: Str) -> Book {
  var book = Book { cora: coordinator(), ann: joined("Ann"), bo: joined("Bo") }
  add_headquarters(book.cora, headquarters)
  book.ids[headquarters] = headquarters_id
  book
}

pub fn Book.id(self, name: Str) -> Text { @ids[name] }

// Ann does each of these, so the owners are hers.

pub fn Book.add_shelter(edit self, name: Str) { @ids[name] = helpers.add_shelter(@ann, name) }

pub fn Book.add_owner(edit self, name: Str, sites: [Str]) {
  @ids[name] = helpers.add_owner(@ann, name)
  for site in sites { @ids[site] = add_site(@ann, @id(name), site) }
}

// Records that each of these places worked to the next.
pub fn Book.link(self, names: [Str]) {
  for i in 1..names.size { record_test(@ann, @id(names[i - 1]), @id(names[i])) }
}
