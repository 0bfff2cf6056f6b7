// Pairs that are tested more than once, and what stands as their tests are removed.
import calls { Seen }
import random
import test_tabs { BrowserTab, css }
import server/scenarios { TestClient, kill, start, stored_rows }
import ./helpers {
  add_headquarters, add_owner, add_shelter, add_site, answer, confirm, connected_count, coordinator,
  joined, listed_test, record_test, remove_place, remove_test,
}
import ./main { play }
import ./overview
import ./rows { headquarters_id }
import ./town
import ./links

with scenarios

// Town Hall ── WATER TOWER ── Elm School. "The pair" is Town Hall and the tower.
data Village { cora: TestClient, ann: TestClient, bo: TestClient, tower: Text, school: Text }

fn Village.new() -> Village {
  (cora, ann, bo) = (coordinator(), joined("Ann"), joined("Bo"))
  add_headquarters(cora, "Town Hall")
  district = add_owner(cora, "Water District")
  (tower, school) = (add_site(cora, district, "Water tower"), add_shelter(cora, "Elm School"))
  answer(cora, district, :yes)
  confirm(cora, district)
  record_test(bo, headquarters_id, tower, on: "2027-02-20", note: "2 m, full quieting")
  record_test(bo, tower, school, on: "2027-02-20")
  Village { cora, ann, bo, tower, school }
}

fn Village.record(self, by: TestClient, worked: Bool, on: Str) {
  record_test(by, headquarters_id, @tower, worked: worked, on: on)
}

fn Village.remove(self, by: TestClient) { remove_test(by, headquarters_id, @tower) }

// The pair's test, as the lists give it.
fn Village.standing(self) -> Text? {
  link = (try listed_test(@cora, headquarters_id, @tower)).link
  "{if link.worked { "Worked" } else { "Failed" }} {link.tested_on} {link.recorder}: {link.note}"
}

const first_test = "Worked 2027-02-20 Bo: 2 m, full quieting"

test "when a mistaken test is removed, the one before it stands, and is still its recorder's" {
  play(() => {
    v = Village()
    v.record(v.ann, false, "2027-02-28")
    expect connected_count(v.cora) == 0
    v.remove(v.ann)
    expect v.standing() == first_test and connected_count(v.cora) == 1

    expect listed_test(v.ann, headquarters_id, v.tower)?.may_remove == false
    expect v.remove(v.ann) fails e and e.kind is :forbidden
    expect v.standing() == first_test
  })
}

test "a pair is listed and counted once, however many tests it has from either end" {
  play(() => {
    v = Village()
    v.record(v.bo, false, "2027-02-25")
    record_test(v.ann, v.tower, headquarters_id, on: "2027-02-28")
    expect v.ann.send(Server.links.list(none)).size == 2
    expect connected_count(v.cora) == 1 and v.ann.send(Server.overview.get()).link_count == 2
    v.remove(v.ann)
    expect connected_count(v.cora) == 0 and v.ann.send(Server.overview.get()).link_count == 1
    expect v.standing() == "Failed 2027-02-25 Bo: "
  })
}

test "a new test can't be dated before the one that stands, and a removed one holds nothing back" {
  play(() => {
    v = Village()
    v.record(v.ann, false, "2027-02-28")
    expect v.record(v.bo, true, "2027-02-22") fails e
      and e.message == "A later test of this pair, on 2027-02-28, is already on record."
    v.remove(v.ann)
    expect v.record(v.bo, true, "2027-02-19") fails e
      and e.message == "A later test of this pair, on 2027-02-20, is already on record."
    v.record(v.bo, true, "2027-02-22")
    expect v.record(v.bo, true, "2027-02-19") fails e and e.kind is :invalid
    expect v.standing() == "Worked 2027-02-22 Bo: "
  })
}

test "a test isn't removed from a screen that shows one just like it" {
  play(() => {
    v = Village()
    for _ in 0..3 { v.record(v.ann, false, "2027-02-28") }
    listed = listed_test(v.cora, headquarters_id, v.tower) else panic("the pair has a test")
    v.remove(v.ann)
    if each(false, true) { v.record(v.ann, false, "2027-02-28") }
    expect v.cora.send(Server.links.remove(Seen.of(listed.link))) fails e
      and e.code == "changed_elsewhere"
  })
}

test "an earlier test stands again after a restart" {
  play(() => {
    v = Village()
    v.record(v.ann, false, "2027-02-28")
    kill()
    start([])
    v.remove(v.ann)
    expect v.standing() == first_test and connected_count(v.cora) == 1
  })
}

test "removing a place leaves nothing of its tests, and all of the others" {
  play(() => {
    v = Village()
    v.record(v.ann, false, "2027-02-28")
    expect stored_rows("links").size == 2 and stored_rows("earlier_tests").size == 1
    remove_place(v.cora, v.tower)
    expect v.ann.send(Server.links.list(none)).is_empty()
    expect stored_rows("links").is_empty() and stored_rows("earlier_tests").is_empty()

    gym = add_shelter(v.bo, "Gym")
    for place in [gym, v.school] {
      record_test(v.bo, headquarters_id, place, note: "First")
      record_test(v.ann, headquarters_id, place, worked: false)
    }

    remove_place(v.cora, gym)
    expect stored_rows("earlier_tests").size == 1
    remove_test(v.ann, headquarters_id, v.school)
    expect v.ann.send(Server.links.list(none)).map(it => it.link.note) == ["First"]
  })
}

test "recording a test and removing it leaves the links, the shelters and the ranking as they were" {
  set_time_limit(2m)
  play(() => {
    t = town.build()
    before = whole_network(t.ann)
    for (other, worked) in [
      ("Town Hall", false),    // a link that most shelters depend on
      ("Mill silo", false),    // one that the ranking depends on
      ("Quarry Lodge", true),  // a pair that had failed
      ("Island Hall", true),   // an untested pair
    ] {
      record_test(t.ann, t.id("Water tower"), t.id(other), worked: worked)
      expect whole_network(t.ann).1 != before.1
      remove_test(t.ann, t.id("Water tower"), t.id(other))
      expect whole_network(t.ann) == before
    }
  })
}

fn whole_network(by: TestClient) -> (List<links.ListedLink>, overview.Overview) {
  (by.send(Server.links.list(none)), by.send(Server.overview.get()))
}

// ## Through the page

const remove_button = "Remove the test between Water tower and Town Hall"

const opening = "Do this if it was entered by mistake. If the link has stopped working, record a failed test. After this removal,"

// Presses the pair's button, and returns what the question then says.
fn ask_to_remove(tab: BrowserTab) -> List<Text> {
  tab.click(remove_button)
  tab.texts(css("dialog p"))
}

// The cells of each row on the Links screen, apart from its button.
fn link_rows(tab: BrowserTab) -> List<Text> {
  tab.texts(css("tbody td:not(:last-child)")).chunks(6).map(cells => cells.join("|"))
}

const school_row = "Water tower|Elm School|Worked|Feb 20, 2027|Bo|"
const first_row = "Water tower|Town Hall|Worked|Feb 20, 2027|Bo|2 m, full quieting"

test "the question says which test would stand, and the lists then show that one" with test_tabs {
  play(() => {
    v = Village()
    v.record(v.ann, false, "2027-02-28")
    tab = v.ann.open_tab(each("/links", "/places/headquarters"))
    expect ask_to_remove(tab) == ["{opening} Bo's test of Feb 20, 2027, which worked, would stand."]
    tab.click("Remove it")
    expect not tab.is_visible(remove_button)

    tab.visit("/links")
    expect link_rows(tab) == [school_row, first_row]
    tab.visit("/places/headquarters")
    expect tab.texts(css("#tests small, #tests .badge"))
      == ["Feb 20, 2027, by Bo. 2 m, full quieting", "Worked"]
  })
}

test "a coordinator removes a pair's tests one by one, until none remains" with test_tabs {
  play(() => {
    v = Village()
    v.record(v.ann, false, "2027-02-25")
    v.record(v.bo, true, "2027-02-25")
    tab = v.cora.open_tab("/links")
    expect ask_to_remove(tab)
      == ["{opening} Ann's test of Feb 25, 2027, which failed, would stand."]
    tab.click("Remove it")
    expect link_rows(tab) == ["Water tower|Town Hall|Failed|Feb 25, 2027|Ann|", school_row]
    expect connected_count(v.cora) == 0

    expect ask_to_remove(tab) == ["{opening} Bo's test of Feb 20, 2027, which worked, would stand."]
    tab.click("Remove it")
    expect link_rows(tab) == [school_row, first_row] and connected_count(v.cora) == 1

    expect ask_to_remove(tab) == ["{opening} no test would remain for this pair."]
    tab.click("Remove it")
    expect link_rows(tab) == [school_row] and connected_count(v.cora) == 0
  })
}

test "of two people who remove the same test, the second is told that it changed" with test_tabs {
  play(() => {
    v = Village()
    for _ in 0..2 { v.record(v.ann, false, "2027-02-28") }
    tabs = [v.ann.open_tab("/links"), v.cora.open_tab("/links")]
    (first, second) = each((0, 1), (1, 0))
    for tab in tabs { tab.click(remove_button) }
    tabs[first].click("Remove it")
    tabs[second].click("Remove it")
    expect tabs[second].screen().contains("this has changed since you saw it")
    expect link_rows(tabs[second]) == ["Water tower|Town Hall|Failed|Feb 28, 2027|Ann|", school_row]
    v.remove(v.ann)
    expect v.standing() == first_test
  })
}

// ## Against a plain list of every test that hasn't been removed

table Person | label: Str {
  cora       | "Coordinator"
  ann        | "Ann"
  bo         | "Bo"
}

// The far end of a pair, whose near end is the tower.
type End = hall | school
data Trial { by: Person, end: End, worked: Bool, day: Int }
type Step = record(Trial, is_reversed: Bool) | remove(Person, End) | restart

// A scene only runs a few times, so each takes many steps. The days creep forward, and often tie.
fn draw_steps(seed: Int) -> List<Step> {
  var dice = random.new(seed), steps = List<Step>()
  for i in 0..60 {
    (by, end) = (Person.all[dice.below(3)], End.all[dice.below(2)])
    trial = Trial { by, end, worked: dice.below(2) == 0, day: 10 + i / 5 + dice.below(3) }
    steps.push(match dice.below(20) {
      0 => :restart
      1..=8 => :remove(by, end)
      else => :record(trial, dice.below(2) == 0)
    })
  }

  steps
}

// `order` is when it was recorded, and is also its note.
data Kept { trial: Trial, order: Int }

fn latest(kept: [Kept], end: End) -> Kept? {
  kept.filter(it => it.trial.end == end).max_by(it => (it.trial.day, it.order))
}

fn Village.client(self, person: Person) -> TestClient {
  match person {
    :cora => @cora
    :ann => @ann
    :bo => @bo
  }
}

fn Village.id(self, end: End) -> Text {
  if end is :hall { headquarters_id } else { @school }
}

// Takes a step in both the book and the list, and expects them to refuse the same ones.
fn Village.take_step(self, step: Step, order: Int, edit kept: List<Kept>) {
  match step {
    :record(trial, is_reversed) => {
      (a, b) = if is_reversed { (@id(trial.end), @tower) } else { (@tower, @id(trial.end)) }
      (by, on) = (@client(trial.by), "2027-02-{trial.day}")
      if latest(kept, trial.end) is some(standing) and trial.day < standing.trial.day {
        expect record_test(by, a, b, worked: trial.worked, on: on) fails e and e.kind is :invalid
      } else {
        record_test(by, a, b, worked: trial.worked, on: on, note: "{order}")
        kept.push(Kept { trial, order })
      }
    }
    :remove(person, end) => if latest(kept, end) is some(standing) {
      if person is :cora or person == standing.trial.by {
        remove_test(@client(person), @tower, @id(end))
        kept.retain(it => it != standing)
      } else {
        expect remove_test(@client(person), @tower, @id(end)) fails e and e.kind is :forbidden
      }
    }
    :restart => {
      kill()
      start([])
    }
  }
}

fn Village.expect_to_match(self, kept: [Kept]) {
  standing = End.all.filter_map(end => latest(kept, end))
  listed = @ann.send(Server.links.list(none)).map(it => {
    "{it.link.worked} {it.link.tested_on} {it.link.recorder} {it.link.note} {it.may_remove}"
  })

  expected = standing.map(it => {
    Trial { by, worked, day, .. } = it.trial
    "{worked} 2027-02-{day} {by.label} {it.order} {by is :ann}"
  })

  expect listed.sorted() == expected.sorted()
  overview = @ann.send(Server.overview.get())
  expect overview.link_count == standing.count(it => it.trial.worked)
  expect overview.connected_count == if overview.link_count == 2 { 1 } else { 0 }
}

test "whatever is recorded and removed, each pair's latest remaining test stands" (seed: Int) {
  set_time_limit(5m)
  play(() => {
    v = Village()
    for end in End.all { remove_test(v.bo, v.tower, v.id(end)) }
    var kept = List<Kept>()
    for order, step in draw_steps(seed) {
      v.take_step(step, order, edit kept)
      v.expect_to_match(kept)
    }

    // Removing all that's left brings each earlier test back into view.
    while kept.last() is some(last) {
      v.take_step(:remove(last.trial.by, last.trial.end), 0, edit kept)
      v.expect_to_match(kept)
    }
  })
}
