// A town for scenes to work in. Its links are drawn here, with hosts in capitals, and the answers
// that the tests expect were worked out from this drawing.
//
//   Town Hall ─┬─ Civic Center*
//              ├─ WATER TOWER ─┬─ Elm School*
//              │               ├─ Mill silo ─┬─ Riverside Gym*
//              │               │             └─ FIRE LOOKOUT ─┬─ Pine Camp*
//              │               │                              └─ Ridge Chapel*
//              │               └─ Clinic roof ── Senior Center*
//              ├─ Spire ─┬─ Riverside Gym*
//              │         └─ Ferry mast ── Island Hall*
//              └─ Hotel roof ── Fairgrounds*
//
// Shelters have a star. Quarry Lodge* has only a failed test, and Mill office has none.
import server/scenarios { TestClient }
import ./book { Book }
import ./helpers { add_site, answer, confirm, record_test }
import ./owners
import ./places { Details }

pub fn build() -> Book {
  var town = Book("Town Hall")
  for i, name in shelter_names {
    details = Details { name, address: "{12 + i * 7} Valley Road" }
    town.ids[name] = town.ann.send(Server.places.add_shelter(details))
  }

  add_owners(edit town)
  for (from, others) in links {
    for to in others.split(',') { record_test(town.bo, town.id(from), town.id(to)) }
  }

  record_test(town.bo, town.id("Water tower"), town.id("Quarry Lodge"), worked: false)
  add_answers(town)
  town
}

const shelter_names: List<Text> = [
  "Civic Center", "Elm School", "Riverside Gym", "Pine Camp", "Ridge Chapel", "Senior Center",
  "Island Hall", "Fairgrounds", "Quarry Lodge",
]

const links: List<(Text, Text)> = [
  ("Town Hall", "Civic Center,Water tower,Spire,Hotel roof"),
  ("Water tower", "Elm School,Mill silo,Clinic roof"),
  ("Mill silo", "Riverside Gym,Fire lookout"),
  ("Fire lookout", "Pine Camp,Ridge Chapel"),
  ("Clinic roof", "Senior Center"),
  ("Spire", "Riverside Gym,Ferry mast"),
  ("Ferry mast", "Island Hall"),
  ("Hotel roof", "Fairgrounds"),
]

fn add_owners(edit town: Book) {
  (cora, ann, bo) = (copy town.cora, copy town.ann, copy town.bo)
  add_with_contact(edit town, ann, "Water District", "Water tower")
  add_with_contact(edit town, ann, "Valley Mill", "Mill silo,Mill office")
  add_with_contact(edit town, ann, "County Clinic", "Clinic roof")
  add_with_contact(edit town, bo, "Forest Service", "Fire lookout")
  add_with_contact(edit town, bo, "St Anne's", "Spire")
  add_with_contact(edit town, bo, "Grand Hotel", "Hotel roof")
  add_with_contact(edit town, cora, "Ferry Company", "Ferry mast")
}

fn add_with_contact(edit town: Book, by: TestClient, name: Str, sites: Str) {
  details = owners.Details {
    name,
    person: "Pat Okafor",
    phone: "555-0142",
    email: "pat@example.org",
  }

  town.ids[name] = by.send(Server.owners.add(details))
  for site in sites.split(',') { town.ids[site] = add_site(by, town.id(name), site) }
}

fn add_answers(town: Book) {
  for host in ["Water District", "Forest Service"] {
    answer(town.cora, town.id(host), :yes)
    confirm(town.cora, town.id(host))
  }

  answer(town.bo, town.id("Grand Hotel"), :no, note: "They're rebuilding the roof.")
  answer(town.ann, town.id("Valley Mill"), :considering, note: "The board meets on the 12th.")
  answer(town.ann, town.id("County Clinic"), :yes)
}
