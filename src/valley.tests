// A book in which most shelters need several owners. Only Tower is a host, and no other site has
// an answer. Shelters have a star.
//
//   HQ ─┬─ Spire ─┬─ School*
//       │         └─ Bank Roof ─┬─ Gym*
//       │                       ├─ Hall*
//       │                       └─ Silo ── Camp*
//       └─ Barn ── TOWER ── Lodge ── Tank ── Clinic*
import server/scenarios { TestClient }
import ./helpers {
  add_headquarters, add_shelter, add_site, answer, confirm, coordinator, joined, record_test,
}
import ./rows { headquarters_id }

// `ids` has each place and owner by name.
pub data Valley { cora: TestClient, ann: TestClient, bo: TestClient, ids: Map<Text, Text> = Map() }

pub fn Valley.new() -> Valley {
  var v = Valley { cora: coordinator(), ann: joined("Ann"), bo: joined("Bo") }
  add_headquarters(v.cora)
  v.ids["HQ"] = headquarters_id

  // These go in backward, so that the order of their ids isn't that of their names.
  for name in ["School", "Hall", "Gym", "Clinic", "Camp"] { v.ids[name] = add_shelter(v.ann, name) }
  v.add_owner("Water", ["Tower"])
  v.add_owner("Estate", ["Lodge"])
  v.add_owner("Dairy", ["Barn", "Tank"])
  v.add_owner("Co-op", ["Silo"])
  v.add_owner("Bank", ["Bank Roof"])
  v.add_owner("Abbey", ["Spire"])

  v.link(["HQ", "Spire", "Bank Roof", "Silo", "Camp"])
  v.link(["Spire", "School"])
  v.link(["Gym", "Bank Roof", "Hall"])
  v.link(["HQ", "Barn", "Tower", "Lodge", "Tank", "Clinic"])
  answer(v.ann, v.id("Water"), :yes)
  confirm(v.cora, v.id("Water"))
  v
}

pub fn Valley.id(self, name: Str) -> Text { @ids[name] }

// Every owner is Ann's.
pub fn Valley.add_owner(edit self, name: Str, sites: [Str]) {
  @ids[name] = helpers.add_owner(@ann, name)
  for site in sites { @ids[site] = add_site(@ann, @id(name), site) }
}

// Records that each of these places worked to the next.
pub fn Valley.link(self, names: [Str]) {
  for i in 1..names.size { record_test(@ann, @id(names[i - 1]), @id(names[i])) }
}

// Adds a shelter that needs four owners.
pub fn Valley.add_island(edit self) {
  @add_owner("Ferry", ["Mast"])
  @ids["Island"] = add_shelter(@ann, "Island")
  @link(["Silo", "Mast", "Island"])
}

// Adds Farm 01 and so on, each with a site between Spire and Gym.
pub fn Valley.add_farms(edit self, count: Int) {
  for n in reverse 1..count + 1 {
    @add_owner("Farm {n.zero_pad(2)}", ["Field {n}"])
    @link(["Spire", "Field {n}", "Gym"])
  }
}
