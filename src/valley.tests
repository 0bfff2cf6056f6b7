// A book in which most shelters need several owners. Only Tower is a host, and no other site has
// an answer. Shelters have a star.
//
//   HQ ─┬─ Spire ─┬─ School*
//       │         └─ Bank Roof ─┬─ Gym*
//       │                       ├─ Hall*
//       │                       └─ Silo ── Camp*
//       └─ Barn ── TOWER ── Lodge ── Tank ── Clinic*
import ./book { Book }
import ./helpers { answer, confirm }

pub fn build() -> Book {
  var v = Book("HQ")

  // These go in backward, so that the order of their ids isn't that of their names.
  for name in ["School", "Hall", "Gym", "Clinic", "Camp"] { v.add_shelter(name) }
  v.add_owner("Water", ["Tower"])
  v.add_owner("Estate", ["Lodge"])
  v.add_owner("Dairy", ["Barn", "Tank"])
  v.add_owner("Co-op", ["Silo"])
  v.add_owner("Bank", ["Bank Roof"])
  v.add_owner("Abbey", ["Spire"])

  v.link(["HQ", "Spire", "Bank Roof", "Silo", "Camp"])
  v.link(["Spire", "School"])
  v.link(["Gym", "Bank Roof", "Hall"])
  v.link(["HQ", "Barn", "Tower", "Lodge", "Tank", "Clinic"])
  answer(v.ann, v.id("Water"), :yes)
  confirm(v.cora, v.id("Water"))
  v
}

// Adds a shelter that needs four owners.
pub fn add_island(edit v: Book) {
  v.add_owner("Ferry", ["Mast"])
  v.add_shelter("Island")
  v.link(["Silo", "Mast", "Island"])
}

// Adds Farm 01 and so on, each with a site between Spire and Gym.
pub fn add_farms(edit v: Book, count: Int) {
  for n in reverse 1..count + 1 {
    v.add_owner("Farm {n.zero_pad(2)}", ["Field {n}"])
    v.link(["Spire", "Field {n}", "Gym"])
  }
}
