// What scenes share. Look here before you write a helper, and move one here once two files need it.
//
// `Server.FILE.NAME(…)` makes the call that the page would. A client's `send` sends it and returns
// the result, or fails as it would on the page. `post_call` returns the whole reply.
import calls { Edit, Seen }
import test_tabs { BrowserTab, css }
import time
import server/scenarios {
  Checkpoint, TestClient, anonymous, as_user, becomes_true, checkpoint, last_as_reply,
}
import ../share/stages { Answer, Stage }
import ./account
import ./answers { Reply, Standing }
import ./directory { PlacePage }
import ./links { ListedLink, Report }
import ./overview
import ./owners { OwnerPage }
import ./people
import ./places { Details }
import ./reset
import ./roles { Role }

// ## People

// The coordinator whom the settings in `play` add. Scenes call her Cora.
pub fn coordinator() -> TestClient { signed_in("admin") }

// Someone new, who has accepted the coordinator's invitation and signed in.
pub fn joined(name: Str, role: Role = :volunteer) -> TestClient {
  code = invite(coordinator(), name, role)
  anonymous().send(Server.reset.set_password(code, "a-password"))
  signed_in(name)
}

// Returns the code in the link that's mailed.
pub fn invite(by: TestClient, name: Str, role: Role = :volunteer) -> Text {
  since = checkpoint()
  by.send(Server.people.invite(name, email_of(name), role))
  mailed_code(name, since)
}

// Returns the code in the newest mail to them, which starts with a link that ends in it.
pub fn mailed_code(name: Str, since: Checkpoint) -> Text {
  to_them: Text = "MAIL {email_of(name)}"
  expect becomes_true(20s, () => not since.outgoing_calls(to_them).is_empty())
  link = copy last_as_reply(since.outgoing_calls(to_them)).body.lines()[0]
  Text(link.cut('#').1 else panic("that mail has no link"))
}

// A new session for someone who already has an account.
pub fn signed_in(name: Str) -> TestClient {
  signing_in = Server.account.sign_in(email_of(name), "a-password")
  as_user(name.lower_ascii()).with_login(anonymous().post_call(signing_in))
}

pub fn sign_in_by_form(tab: BrowserTab, name: Str, password: Str) {
  tab.type("Email", email_of(name))
  tab.type("Password", password)
  tab.click(test_tabs.role(:button, "Sign in"))
}

pub fn email_of(name: Str) -> Text { "{name.lower_ascii()}@example.com" }

pub fn id_of(person: TestClient) -> Text { person.send(Server.account.me()).id }

pub fn rename_self(person: TestClient, name: Str) {
  was = person.send(Server.account.me()).name
  _ = person.send(Server.account.rename(Edit.of(was, name)))
}

// ## Places and owners
// A correction is sent from a form that's up to date, and what's left out stays as it is.

pub fn add_headquarters(cora: TestClient, name: Str = "HQ") {
  cora.send(Server.places.add_headquarters(Details { name }))
}

pub fn add_shelter(by: TestClient, name: Str) -> Text {
  by.send(Server.places.add_shelter(Details { name }))
}

pub fn place_page(by: TestClient, id: Str) -> PlacePage { by.send(Server.directory.page(id)) }

pub fn correct_place(
  by: TestClient,
  id: Str,
  name: Str? = none,
  address: Str? = none,
  notes: Str? = none,
) {
  was = place_page(by, id).profile.details
  now = Details {
    name: name else was.name,
    address: address else was.address,
    notes: notes else was.notes,
  }

  _ = by.send(Server.places.update(id, Edit.of(was, now)))
}

pub fn remove_place(by: TestClient, id: Str) {
  by.send(Server.places.remove(Seen.of(place_page(by, id).profile)))
}

pub fn add_owner(by: TestClient, name: Str, phone: Str = "") -> Text {
  by.send(Server.owners.add(owners.Details { name, phone }))
}

pub fn owner_page(by: TestClient, id: Str) -> OwnerPage { by.send(Server.owners.page(id)) }

pub fn correct_owner(
  by: TestClient,
  id: Str,
  name: Str? = none,
  person: Str? = none,
  phone: Str? = none,
  email: Str? = none,
) {
  was = owner_page(by, id).details else panic("they may not see this owner's details")
  now = owners.Details {
    name: name else was.name,
    person: person else was.person,
    phone: phone else was.phone,
    email: email else was.email,
  }

  _ = by.send(Server.owners.update(id, Edit.of(was, now)))
}

pub fn remove_owner(by: TestClient, id: Str) {
  dossier = owner_page(by, id).dossier else panic("only a coordinator gets one")
  by.send(Server.owners.remove(Seen.of(dossier)))
}

pub fn assign(by: TestClient, owner_id: Str, volunteer_id: Str) {
  by.send(Server.owners.assign(Seen.of(owner_page(by, owner_id).profile), volunteer_id))
}

pub fn add_site(by: TestClient, owner_id: Str, name: Str) -> Text {
  by.send(Server.places.add_site(owner_id, Details { name }))
}

// ## Answers

pub fn standing(by: TestClient, owner_id: Str) -> Standing { owner_page(by, owner_id).standing }

// The stages of an owner's sites, in the order of their names.
pub fn stages_of(by: TestClient, owner_id: Str) -> List<Stage> {
  standing(by, owner_id).sites.map(site => site.stage)
}

// Gives one answer for all of an owner's sites.
pub fn answer(by: TestClient, owner_id: Str, given: Answer, note: Str = "") {
  seen = standing(by, owner_id)
  reply = Reply { answer: given, site_ids: seen.sites.map(site => site.id), note }
  by.send(Server.answers.record(Seen.of(seen), reply))
}

pub fn answer_for(by: TestClient, owner_id: Str, given: Answer, site_ids: [Text], note: Str = "") {
  reply = Reply { answer: given, site_ids, note }
  by.send(Server.answers.record(Seen.of(standing(by, owner_id)), reply))
}

pub fn confirm(by: TestClient, owner_id: Str) {
  by.send(Server.answers.confirm(Seen.of(standing(by, owner_id))))
}

// ## Radio tests

// A scene starts on 2027-03-01.
pub fn record_test(
  by: TestClient,
  from: Str,
  to: Str,
  worked: Bool = true,
  on: Str = "2027-02-27",
  note: Str = "",
) {
  tested_on = time.Date.parse(on) else panic("that isn't a date")
  by.send(Server.links.record(Report { from, to, worked, tested_on, note }))
}

// The test that's listed for two places, whichever way round they're given.
pub fn listed_test(by: TestClient, a: Str, b: Str) -> ListedLink? {
  by.send(Server.links.list(a)).first_where(it => it.link.from.id == b or it.link.to.id == b)
}

pub fn remove_test(by: TestClient, a: Str, b: Str) {
  listed = listed_test(by, a, b) else panic("that pair has no test")
  by.send(Server.links.remove(Seen.of(listed.link)))
}

// ## The Network screen

pub fn connected_count(by: TestClient) -> Int { by.send(Server.overview.get()).connected_count }

pub fn add_to_plan(tab: BrowserTab, owner_name: Str) {
  tab.type("Try a yes from", owner_name)
  tab.click(css("[role=option]", text: owner_name))
}
