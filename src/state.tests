// These tests break each rule on purpose. The mutations never do, so nothing else would notice if a
// rule were weakened or removed.

import time
import tzdata
import ../share/stages { Stage }
import ./rows { Event, Kind, headquarters_id }

pub fn empty_state() -> State { State {} }

// Ann looks after the mill's owner, who has a site at each stage, under that stage's name. Bo looks
// after the abbey, which has declined its spire, and the zoo has no sites left. Bo tested the
// withdrawn site with the hall, and then Ann did.
fn sample_state(zone_name: Str = "UTC") -> State {
  var db = empty_state()
  db.set_time_zone(tzdata.load(zone_name) else never)
  put_place(edit db, headquarters_id, :headquarters)
  put_place(edit db, "hall", :shelter)
  put_owner(edit db, "mill", "ann")
  for stage in Stage.all { put_place(edit db, stage.name, :site("mill", stage)) }
  db.log.put(("mill", "1"), entry_by("ann"))
  db.links.put(("agreed", "hall"), test_by("ann"))
  db.links.put(retested, test_by("ann"))
  db.earlier_tests.put(behind("ann"), test_by("bo"))
  put_owner(edit db, "abbey", "bo")
  put_place(edit db, "spire", :site("abbey", :declined))
  put_owner(edit db, "zoo", none)
  db.log.put(("zoo", "1"), entry_by("ann"))
  db.notes.put(("zoo", "1"), Private("zoo", Note { text: "Never ring again." }))
  db
}

// It's 09:00 UTC on 31 January 1970.
const now: Moment = Moment.epoch() + 24h * 30 + 9h

// Its id is its recorder's.
fn test_by(recorder_id: Str, days_ago: Int = 5) -> LinkTest {
  tested_on = time.date(now - 24h * days_ago)
  LinkTest { id: recorder_id, worked: true, tested_on, note: "", recorder_id }
}

const retested: Pair = ("hall", "withdrawn")

fn behind(test_id: Str) -> (Text, Text, Text) { (retested.0, retested.1, test_id) }

// By default it tells of a repeated yes, which changes no site.
fn entry_by(author_id: Str, event: Event = :yes, site_names: [Text] = ["agreed"]) -> Entry {
  Entry { at: now, author_id, event, site_names, shelter_change: 0 }
}

// The events as which `user_id` may log a move of one of the mill's sites.
fn events_for(user_id: Str, from: Stage, to: Stage) -> List<Event> {
  Event.all.filter(event => is_allowed(user_id, db => {
    put_place(edit db, from.name, :site("mill", to))
    db.log.put(("mill", "2"), entry_by(user_id, event: event, site_names: [from.name]))
  }))
}

fn may_move(user_id: Str, from: Stage, to: Stage) -> Bool {
  not events_for(user_id, from, to).is_empty()
}

fn put_owner(edit db: State, id: Str, volunteer_id: Text?, phone: Str = "") {
  db.owners.put(id, Owner { name: id, volunteer_id })
  db.contacts.put(id, Private(id, Contact { phone }))
}

fn put_place(edit db: State, id: Str, kind: Kind, address: Str = "") {
  db.places.put(id, Place { name: id, address, notes: "", kind })
}

// Returns whether the rules let `user_id` make this edit. Cora is the coordinator.
fn is_allowed(user_id: Str, make_edit: fn(edit State), before: State = sample_state()) -> Bool {
  role: Role = if user_id == "cora" { :coordinator } else { :volunteer }
  var after = copy before, tx = saved_state.fake_tx(user_id, now, role.rank())
  make_edit(edit after)
  saved_state.run_rules(before, after, edit tx)
  tx.broken_rule is none
}

test "only a coordinator can set someone else's name" {
  expect is_allowed(each("ann", "cora"), db => db.names.put("ann", "Ann"))
  expect not is_allowed("bo", db => db.names.put("ann", "Ann"))
}

test "an invitation is recorded as the coordinator's who sent it" {
  var before = sample_state()
  before.inviters.put("finn", "eve")
  (user_id, inviter_id) = (each("ann", "cora"), each("ann", "cora"))
  expect is_allowed(user_id, before: before, db => db.inviters.put(each("finn", "gus"), inviter_id))
    == (user_id == "cora" and inviter_id == "cora")
  expect is_allowed(user_id, before: before, db => db.inviters.remove("finn"))
    == (user_id == "cora")
}

type Bearer = person | place | owner

fn put_name(edit db: State, bearer: Bearer, id: Str, name: Name, address: Str = "") {
  match bearer {
    :person => db.names.put(id, name)
    :place => db.places.put(id, Place { name, address, notes: "", kind: :shelter })
    :owner => db.owners.put(id, Owner { name, volunteer_id: none })
  }
}

test "a new name shows, and doesn't read the same as another of its kind" {
  (bearer, name) = (each(Bearer.all), each("Elm  Lodge", "Elm Lodge\u{200b}", "\u{200b}", "Elm"))
  var before = sample_state()
  put_name(edit before, bearer, "first", "Elm Lodge")
  put_name(edit before, bearer, "second", "Oak Lodge")
  expect is_allowed(
    "cora",
    before: before,
    db => put_name(edit db, bearer, each("second", "new"), name),
  ) == (name == "Elm")
  expect is_allowed("cora", before: before, db => put_name(edit db, bearer, "first", "ELM LODGE"))
}

test "no route can save a name that differs from another only in an apostrophe" {
  (bearer, saved, typed) = (each(Bearer.all), each("'", "’", "‘"), each("'", "’", "‘"))
  var before = sample_state()
  put_name(edit before, bearer, "first", "O{saved}Neil")
  expect not is_allowed(
    "cora",
    before: before,
    db => put_name(edit db, bearer, "new", "O{typed}Neil"),
  )
}

test "only a coordinator can remove a place" {
  expect is_allowed("cora", db => db.places.remove("declined"))
  expect not is_allowed("ann", db => db.places.remove("declined"))
}

test "only a coordinator can change headquarters" {
  expect is_allowed("cora", db => put_place(edit db, headquarters_id, :headquarters, "1 High St"))
  expect not is_allowed(
    "ann",
    db => put_place(edit db, headquarters_id, :headquarters, "1 High St"),
  )
}

test "a volunteer can only add or correct their own owners, and can't reassign or remove them" {
  expect is_allowed("bo", db => put_owner(edit db, "depot", "bo"))
  expect not is_allowed("ann", db => put_owner(edit db, "depot", "bo"))
  expect is_allowed("cora", db => put_owner(edit db, "mill", "bo"))
  expect not is_allowed(each("ann", "bo"), db => put_owner(edit db, "mill", "bo"))
  expect not is_allowed("ann", db => db.owners.remove("mill"))

  renamed = Owner { name: "Old Abbey", volunteer_id: "bo" }
  expect is_allowed("bo", db => db.owners.put("abbey", renamed))
  expect not is_allowed("ann", db => db.owners.put("abbey", renamed))
}

test "only a coordinator can rename or move a place that has a test or a yes" {
  (kind, tested_with) = (
    each(Kind.shelter, Kind.site("mill", :considering), Kind.site("mill", :agreed)),
    each("nothing", "agreed", "hall"),
  )

  var before = sample_state()
  put_place(edit before, "barn", kind, each("", " ", "1 High St"))
  pair: Pair = if tested_with < "barn" { (tested_with, "barn") } else { ("barn", tested_with) }
  if tested_with != "nothing" {
    before.links.put(pair, LinkTest { ..test_by("bo"), worked: each(true, false) })
  }

  was = before.places.get("barn") else never
  is_free = tested_with == "nothing" and kind != :site("mill", :agreed)
  for (place, is_open_to_ann) in [
    (Place { ..was, name: "Barn" }, is_free),
    (Place { ..was, address: "2 High St" }, is_free or was.address != "1 High St"),
    (Place { ..was, address: "" }, is_free or was.address != "1 High St"),
    (Place { ..was, notes: "Side door." }, true),
  ] {
    expect is_allowed("ann", before: before, db => db.places.put("barn", place)) == is_open_to_ann
    expect is_allowed("cora", before: before, db => db.places.put("barn", place))
  }
}

test "only a coordinator can rename an owner who has a yes standing" {
  (stage, user_id) = (each(Stage.all), each("bo", "cora"))
  var before = sample_state()
  put_place(edit before, "tower", :site("abbey", stage))
  renamed = Owner { name: "Old Abbey", volunteer_id: "bo" }
  expect is_allowed(user_id, before: before, db => db.owners.put("abbey", renamed))
    == (user_id == "cora" or stage is not (:agreed | :confirmed))
}

test "only an owner's volunteer or a coordinator can change their contact details" {
  expect is_allowed(each("ann", "cora"), db => put_owner(edit db, "mill", "ann", "555-0100"))
  expect not is_allowed("bo", db => put_owner(edit db, "mill", "ann", "555-0100"))
}

test "only an owner's volunteer or a coordinator can change their answer or their sites" {
  expect may_move(each("ann", "cora"), :confirmed, :withdrawn)
  expect not may_move("bo", :confirmed, :withdrawn)
  expect is_allowed("ann", db => put_place(edit db, "agreed", :site("mill", :agreed), "1 High St"))
  expect not is_allowed(
    "bo",
    db => put_place(edit db, "agreed", :site("mill", :agreed), "1 High St"),
  )
}

// Another rule refuses most of these too, so this asks just the one.
test "nobody can answer for someone else's owner by adding a site, or by handing them one" {
  (id, stage) = (each("new", "hall", "spire"), each(Stage.all))
  before = sample_state()
  var after = copy before
  put_place(edit after, id, :site("mill", stage))
  expect rules.changes_only_own_sites(before, after, "bo") == (id == "new" and stage is :not_asked)
  expect rules.changes_only_own_sites(before, after, "ann") == (id != "spire")
}

test "only a coordinator can confirm a site, or change one that stays confirmed" {
  expect may_move("cora", :agreed, :confirmed) and not may_move("ann", :agreed, :confirmed)
  host = Kind.site("mill", :confirmed)
  expect is_allowed("cora", db => put_place(edit db, "confirmed", host, "1 High St"))
  expect not is_allowed("ann", db => put_place(edit db, "confirmed", host, "1 High St"))
}

test "a site starts with no answer, keeps its owner, and is only confirmed after a yes" {
  stage = each(Stage.all)
  expect is_allowed("cora", db => put_place(edit db, "new", :site("mill", stage)))
    == (stage is :not_asked)
  expect may_move("cora", stage, :confirmed) == (stage is :agreed | :confirmed)
  expect not is_allowed("cora", db => put_place(edit db, "hall", :site("mill", stage)))
  expect not is_allowed("cora", db => put_place(edit db, stage.name, :site("abbey", stage)))
}

test "every answer is logged" {
  expect not is_allowed("cora", db => put_place(edit db, "not_asked", :site("mill", :agreed)))
}

test "an entry has the event that happened" {
  from = each(Stage.all)
  allowed = Stage.all.flat_map(to => events_for("cora", from, to).map(it => "{it.name}: {to.name}"))
  expect allowed.join(", ")
    == "considering: considering, " + match from {
      :not_asked | :considering | :declined => "yes: agreed, no: declined"
      :agreed => "yes: agreed, confirmation: confirmed, withdrawal: withdrawn"
      :confirmed => "yes: confirmed, withdrawal: withdrawn"
      :withdrawn => "yes: agreed, no: withdrawn"
    }
}

// The mill takes back its yes for one site, and declines another. The log gets an entry for each of
// these lists of names, unless it's empty.
fn may_log_no(withdrew: Str, said_no: Str, owner_id: Str = "mill") -> Bool {
  is_allowed("cora", db => {
    put_place(edit db, "agreed", :site("mill", :withdrawn))
    put_place(edit db, "not_asked", :site("mill", :declined))
    for (event, site_names) in [(Event.withdrawal, withdrew), (Event.no, said_no)] {
      names = site_names.words().map(name => Text(name))
      if names.is_empty() { continue }
      db.log.put((owner_id, event.name), entry_by("cora", event: event, site_names: names))
    }
  })
}

test "entries name every site that changed, and none that their event isn't true of" {
  expect may_log_no("agreed", each("not_asked", "not_asked declined withdrawn"))
  expect not may_log_no("", each("", "not_asked", "agreed not_asked"))
  expect not may_log_no(each("agreed", "agreed not_asked"), "")
  expect not may_log_no(
    "agreed",
    "not_asked {each("agreed", "confirmed", "hall", "spire", "gone")}",
  )
  expect not may_log_no("agreed", "not_asked", owner_id: each("zoo", "abbey"))
}

test "a withdrawal names no site but those whose yes it took back" {
  other = each("not_asked", "declined", "withdrawn", "confirmed", "hall", "spire", "gone")
  expect not may_log_no("agreed {other}", "not_asked")
}

test "nothing is logged that didn't happen" {
  entry = each(entry_by("cora", site_names: []), entry_by("cora", site_names: ["not_asked"]))
  expect not is_allowed("cora", db => db.log.put(("mill", "2"), entry))
  expect not is_allowed("cora", db => db.log.put(("zoo", "2"), entry_by("cora")))
}

test "the log says truly who wrote each entry and when, and can't be edited" {
  expect not is_allowed("cora", db => db.log.put(("mill", "2"), entry_by("ann")))
  postdated = Entry { ..entry_by("cora"), at: now + 1h }
  expect not is_allowed("cora", db => db.log.put(("mill", "2"), postdated))
  expect not is_allowed("cora", db => db.log.put(("mill", "1"), entry_by("cora")))
  expect not is_allowed("cora", db => db.log.remove(("mill", "1")))
}

test "only an owner's volunteer or a coordinator can write in their log" {
  writer = each("ann", "bo")
  expect is_allowed(writer, db => db.log.put(("mill", "2"), entry_by(writer))) == (writer == "ann")

  // A note needs an entry, so this asks just the one rule about a note by itself.
  before = sample_state()
  var after = copy before
  after.notes.put(("mill", "1"), Private("mill", Note { text: "Keen." }))
  expect rules.logs_only_for_own_owners(before, after, writer) == (writer == "ann")
}

fn log_with_note(edit db: State, private_to: Str) {
  db.log.put(("mill", "2"), entry_by("cora"))
  db.notes.put(("mill", "2"), Private(private_to, Note { text: "Keen." }))
}

test "a note is written with its entry, and can't be edited" {
  expect is_allowed("cora", db => log_with_note(edit db, "mill"))
  key: (Text, Text) = each(("mill", "1"), ("mill", "2"), ("zoo", "1"))
  expect not is_allowed("cora", db => db.notes.put(key, Private(key.0, Note { text: "Keen." })))
  expect not is_allowed("cora", db => db.notes.remove(("zoo", "1")))
}

test "contact details and notes are private to the owner that they're about" {
  id = each("mill", "abbey")
  expect is_allowed("cora", db => db.contacts.put("mill", Private(id, Contact { phone: "555" })))
    == (id == "mill")
  expect is_allowed("cora", db => log_with_note(edit db, id)) == (id == "mill")
}

test "there's at most one headquarters" {
  expect not is_allowed("cora", db => put_place(edit db, "annex", :headquarters))
}

test "every site's owner is in the book" {
  expect not is_allowed("cora", db => put_place(edit db, "shed", :site("depot", :not_asked)))
  expect not is_allowed("cora", db => {
    db.owners.remove("mill")
    db.contacts.remove("mill")
    db.log.remove(("mill", "1"))
  })
}

test "a test is recorded in its recorder's name" {
  expect is_allowed("bo", db => db.links.put(("confirmed", "hall"), test_by("bo")))
  expect not is_allowed("cora", db => db.links.put(("confirmed", "hall"), test_by("bo")))
  expect not is_allowed("cora", db => db.earlier_tests.put(behind("bo"), test_by("dee")))

  recorder_id = each("cora", "dee")
  is_recorded = is_allowed("cora", db => {
    db.earlier_tests.put(behind(recorder_id), test_by("ann"))
    db.links.put(retested, test_by(recorder_id))
  })

  expect is_recorded == (recorder_id == "cora")
}

test "nobody can alter a test, or lose it by recording another" {
  user_id = each("ann", "bo", "cora")
  failure = LinkTest { ..test_by(user_id), worked: false }
  expect not is_allowed(user_id, db => db.links.put(("agreed", "hall"), failure))
  expect not is_allowed(user_id, db => db.earlier_tests.put(behind("ann"), test_by("ann")))
  expect not is_allowed(user_id, db => db.earlier_tests.remove(behind("ann")))
}

test "a new test isn't dated in the future, or before the one that it replaces" {
  days_ago = each(-1, 0, 4, 5, 6)
  test = test_by("cora", days_ago: days_ago)
  expect is_allowed("cora", db => db.links.put(("confirmed", "hall"), test)) == (days_ago >= 0)

  before = sample_state()
  var after = copy before
  after.earlier_tests.put(behind("cora"), test_by("ann"))
  after.links.put(retested, test)
  expect rules.tests_are_dated_in_order(before, after, now) == (0 <= days_ago <= 5)
  expect rules.latest_tests_stand(before, after) == (days_ago <= 5)
}

test "the future begins with tomorrow in the network's zone" {
  (zone_name, today) = each(("Pacific/Honolulu", 1), ("UTC", 0), ("Asia/Tokyo", 0))
  days_ago = each(-1, 0, 1, 2)
  is_recorded = is_allowed("cora", before: sample_state(zone_name: zone_name), db => {
    db.links.put(("confirmed", "hall"), test_by("cora", days_ago: days_ago))
  })

  expect is_recorded == (days_ago >= today)
}

test "a test that's already saved with tomorrow's date can stand again" {
  var before = sample_state()
  before.earlier_tests.put(behind("ann"), test_by("bo", days_ago: -1))
  before.links.put(retested, test_by("ann", days_ago: -1))
  expect is_allowed("ann", before: before, db => {
    db.earlier_tests.remove(behind("ann"))
    db.links.put(retested, test_by("bo", days_ago: -1))
  })
}

test "a removal can't leave a test standing while a later one waits" {
  days_ago = each(6, 7, 8)
  var before = sample_state()
  before.earlier_tests.put(behind("ann"), test_by("bo", days_ago: 7))
  before.earlier_tests.put(behind("bo"), test_by("dee", days_ago: days_ago))
  is_removed = is_allowed("ann", before: before, db => {
    db.earlier_tests.remove(behind("ann"))
    db.links.put(retested, test_by("bo", days_ago: 7))
  })

  expect is_removed == (days_ago >= 7)
}

test "only its recorder or a coordinator can remove a test" {
  expect is_allowed(each("ann", "cora"), db => db.links.remove(("agreed", "hall")))
  expect not is_allowed("bo", db => db.links.remove(("agreed", "hall")))
}

test "a removal leaves the test before it standing, just as it was" {
  user_id = each("ann", "bo", "cora")
  left = each(some(test_by("bo")), some(LinkTest { ..test_by("bo"), note: "Faint." }), none)
  is_removed = is_allowed(user_id, db => {
    db.earlier_tests.remove(behind("ann"))
    if left is some(test) { db.links.put(retested, test) } else { db.links.remove(retested) }
  })

  expect is_removed == (user_id != "bo" and left == test_by("bo"))
}

test "a place's earlier tests go with it" {
  is_forgotten = each(true, false)
  is_removed = is_allowed("cora", db => {
    db.places.remove("withdrawn")
    db.links.remove(retested)
    if is_forgotten { db.earlier_tests.remove(behind("ann")) }
  })

  expect is_removed == is_forgotten
}

// The rule on the latest test now refuses this too, so this asks just the one.
test "earlier tests are only kept for a pair that has one standing" {
  (before, is_forgotten) = (sample_state(), each(true, false))
  var after = copy before
  after.links.remove(retested)
  if is_forgotten { after.earlier_tests.remove(behind("ann")) }
  expect rules.earlier_tests_have_links(before, after) == is_forgotten
}

test "every link joins two different places that are in the book" {
  pair: (Text, Text) =
    each(("hall", "hall"), ("hall", "agreed"), ("gone", "hall"), ("hall", "lost"))
  expect not is_allowed("cora", db => db.links.put(pair, test_by("cora")))
  expect not is_allowed("cora", db => db.places.remove(each("agreed", "hall")))
}

test "nothing is kept about an owner who is removed" {
  kept = each("nothing", "contact", "log", "note")
  is_removed = is_allowed("cora", db => {
    db.owners.remove("zoo")
    if kept != "contact" { db.contacts.remove("zoo") }
    if kept != "log" { db.log.remove(("zoo", "1")) }
    if kept != "note" { db.notes.remove(("zoo", "1")) }
  })

  expect is_removed == (kept == "nothing")
}
