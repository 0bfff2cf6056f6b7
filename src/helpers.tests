// Short ways for a scene to fill the book.
import calls { Seen }
import server/scenarios { TestClient }
import ./account { signed_in }
import ./owners { OwnerPage }
import ./places { Details, PlacePage }

pub fn coordinator() -> TestClient { signed_in("admin") }

pub fn add_headquarters(cora: TestClient, name: Str = "HQ") {
  cora.send(Server.places.add_headquarters(Details { name }))
}

pub fn add_shelter(by: TestClient, name: Str) -> Text {
  by.send(Server.places.add_shelter(Details { name }))
}

pub fn place_page(by: TestClient, id: Str) -> PlacePage { by.send(Server.places.page(id)) }

pub fn remove_place(by: TestClient, id: Str) {
  by.send(Server.places.remove(Seen.of(place_page(by, id).profile)))
}

pub fn add_owner(by: TestClient, name: Str, phone: Str = "") -> Text {
  by.send(Server.owners.add(owners.Details { name, phone }))
}

pub fn owner_page(by: TestClient, id: Str) -> OwnerPage { by.send(Server.owners.page(id)) }

pub fn assign(by: TestClient, owner_id: Str, volunteer_id: Str) {
  by.send(Server.owners.assign(Seen.of(owner_page(by, owner_id).profile), volunteer_id))
}
