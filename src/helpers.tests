// Short ways for a scene to fill the book.
import calls { Seen }
import time
import server/scenarios { TestClient }
import ../share/stages { Answer, Stage }
import ./account { signed_in }
import ./answers { Reply, Standing }
import ./links { ListedLink, Report }
import ./owners { OwnerPage }
import ./directory { PlacePage }
import ./places { Details }

pub fn coordinator() -> TestClient { signed_in("admin") }

pub fn add_headquarters(cora: TestClient, name: Str = "HQ") {
  cora.send(Server.places.add_headquarters(Details { name }))
}

pub fn add_shelter(by: TestClient, name: Str) -> Text {
  by.send(Server.places.add_shelter(Details { name }))
}

pub fn place_page(by: TestClient, id: Str) -> PlacePage { by.send(Server.directory.page(id)) }

pub fn remove_place(by: TestClient, id: Str) {
  by.send(Server.places.remove(Seen.of(place_page(by, id).profile)))
}

pub fn add_owner(by: TestClient, name: Str, phone: Str = "") -> Text {
  by.send(Server.owners.add(owners.Details { name, phone }))
}

pub fn owner_page(by: TestClient, id: Str) -> OwnerPage { by.send(Server.owners.page(id)) }

pub fn assign(by: TestClient, owner_id: Str, volunteer_id: Str) {
  by.send(Server.owners.assign(Seen.of(owner_page(by, owner_id).profile), volunteer_id))
}

pub fn add_site(by: TestClient, owner_id: Str, name: Str) -> Text {
  by.send(Server.places.add_site(owner_id, Details { name }))
}

pub fn standing(by: TestClient, owner_id: Str) -> Standing { owner_page(by, owner_id).standing }

// The stages of an owner's sites, in the order of their names.
pub fn stages_of(by: TestClient, owner_id: Str) -> List<Stage> {
  standing(by, owner_id).sites.map(site => site.stage)
}

// Gives one answer for all of an owner's sites.
pub fn answer(by: TestClient, owner_id: Str, given: Answer, note: Str = "") {
  seen = standing(by, owner_id)
  reply = Reply { answer: given, site_ids: seen.sites.map(site => site.id), note }
  by.send(Server.answers.record(Seen.of(seen), reply))
}

pub fn answer_for(by: TestClient, owner_id: Str, given: Answer, site_ids: [Text], note: Str = "") {
  reply = Reply { answer: given, site_ids, note }
  by.send(Server.answers.record(Seen.of(standing(by, owner_id)), reply))
}

pub fn confirm(by: TestClient, owner_id: Str) {
  by.send(Server.answers.confirm(Seen.of(standing(by, owner_id))))
}

// A scene starts on 2027-03-01.
pub fn record_test(
  by: TestClient,
  from: Str,
  to: Str,
  worked: Bool = true,
  on: Str = "2027-02-27",
  note: Str = "",
) {
  tested_on = time.Date.parse(on) else panic("that isn't a date")
  by.send(Server.links.record(Report { from, to, worked, tested_on, note }))
}

// The test that's listed for two places, whichever way round they're given.
pub fn listed_test(by: TestClient, a: Str, b: Str) -> ListedLink? {
  by.send(Server.links.list(a)).first_where(it => it.link.from.id == b or it.link.to.id == b)
}

pub fn remove_test(by: TestClient, a: Str, b: Str) {
  listed = listed_test(by, a, b) else panic("that pair has no test")
  by.send(Server.links.remove(Seen.of(listed.link)))
}
