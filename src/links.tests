import test_tabs { css }
import server/scenarios { TestClient }
import ./helpers { add_shelter, coordinator, joined, record_test, remove_place }
import ./main { play }

with scenarios

fn summary(by: TestClient) -> List<Text> {
  by.send(Server.links.list(none)).map(it => {
    "{it.link.from.name}-{it.link.to.name} {it.link.worked} {it.link.tested_on} {it.link.recorder}"
  })
}

test "a pair's latest test stands, whichever end it's recorded from" {
  play(() => {
    (ann, bo) = (joined("ann"), joined("bo"))
    (hall, gym) = (add_shelter(ann, "Hall"), add_shelter(ann, "Gym"))
    record_test(ann, hall, gym, on: "2027-02-10")
    record_test(bo, gym, hall, worked: false, on: each("2027-02-10", "2027-02-20"))
    expect summary(ann).size == 1 and not ann.send(Server.links.list(gym))[0].link.worked

    record_test(bo, gym, hall, worked: false, on: "2027-02-20")
    expect record_test(ann, hall, gym, on: "2027-02-19") fails e
      and e.message == "A later test of this pair, on 2027-02-20, is already on record."
    expect summary(ann) == ["Hall-Gym false 2027-02-20 bo"]
  })
}

test "a test needs two different places that are in the book, and a day that has come" {
  play(() => {
    ann = joined("ann")
    (hall, gym) = (add_shelter(ann, "Hall"), add_shelter(ann, "Gym"))
    expect record_test(ann, hall, hall) fails e and e.message == "Choose two different places."
    expect record_test(ann, hall, "gone") fails e and e.message == "That place isn't in the book."
    expect record_test(ann, hall, gym, on: each("2027-03-02", "9999-12-31")) fails e
      and e.message == "A test can't be dated after today, which is 2027-03-01."

    // It's noon in UTC, which is this server's zone, though it's already tomorrow in New Zealand.
    scenarios.wait(3h)
    expect record_test(ann, hall, gym, on: "2027-03-02") fails e and e.kind is :invalid
    record_test(ann, hall, gym, on: "2027-03-01")
  })
}

test "a test can be removed by its recorder or a coordinator, and only they are offered that" {
  play(() => {
    (cora, ann, bo) = (coordinator(), joined("ann"), joined("bo"))
    (hall, gym) = (add_shelter(ann, "Hall"), add_shelter(ann, "Gym"))
    (person, is_allowed) = [(copy bo, false), (copy ann, true), (copy cora, true)][each(0..3)]
    record_test(ann, hall, gym)
    listed = copy person.send(Server.links.list(none))[0]
    reply = person.post_call(Server.links.remove(Seen.of(listed.link)))
    expect listed.may_remove == is_allowed and reply.status() == if is_allowed { 200 } else { 403 }
    expect summary(ann).is_empty() == is_allowed
  })
}

test "a newer test isn't removed from a screen that shows the one before it" {
  play(() => {
    cora = coordinator()
    (hall, gym) = (add_shelter(cora, "Hall"), add_shelter(cora, "Gym"))
    record_test(cora, hall, gym, worked: false)
    seen = Seen.of(cora.send(Server.links.list(none))[0].link)
    record_test(cora, hall, gym)
    expect cora.send(Server.links.remove(seen)) fails e and e.code == "changed_elsewhere"
  })
}

test "removing a place removes its tests, and no others" {
  play(() => {
    cora = coordinator()
    ids = ["Hall", "Gym", "Church"].map(name => add_shelter(cora, name))
    for (a, b) in [(0, 1), (1, 2), (0, 2)] { record_test(cora, ids[a], ids[b]) }
    remove_place(cora, ids[1])
    expect summary(cora) == ["Hall-Church true 2027-02-27 Coordinator"]
  })
}

// ## Through the page

test "tests are recorded from the list and from a place, and shown at both ends" with test_tabs {
  play(() => {
    ann = joined("ann")
    ids = ["Hall", "Gym", "Church"].map(name => add_shelter(ann, name))
    tab = ann.open_tab("/links")
    expect tab.is_visible("No tests have been recorded yet.")
    tab.click("Record a test")
    tab.type("From", "Hall")
    tab.type("To", "Gym")
    tab.type("Tested on", "2027-02-20")
    tab.type("Note", "Loud and clear")
    tab.click("Save the test")

    tab.visit("/places/{ids[1]}")
    tab.click("Record a test")
    tab.type("To", "Church")
    tab.click("It failed")
    tab.click("Save the test")
    expect tab.texts(css("#tests li a, #tests li .badge")) == ["Hall", "Worked", "Church", "Failed"]
    expect tab.texts(css("#tests small"))
      == ["Feb 20, 2027, by ann. Loud and clear", "Mar 1, 2027, by ann"]

    tab.click("Links")
    expect tab.texts(css("tbody a, tbody .badge"))
      == ["Gym", "Church", "Failed", "Hall", "Gym", "Worked"]
    tab.click("Remove the test between Gym and Church")
    tab.click("Remove it")
    expect tab.texts(css("tbody a")) == ["Hall", "Gym"]
  })
}

test "a test with a place that isn't listed is explained, and what was typed stays" with test_tabs {
  play(() => {
    ann = joined("ann")
    tab = ann.open_tab("/places/{add_shelter(ann, "Hall")}")
    tab.click("Record a test")
    tab.type("To", "The moon")
    tab.click("Save the test")
    expect tab.is_visible("Choose a place that's in the book.") and tab.value("To") == "The moon"
  })
}

test "a place can be chosen by its name, though a hundred others have that in theirs"
    with test_tabs {
  set_time_limit(2m)
  play(() => {
    ann = joined("ann")
    for i in 0..100 { _ = add_shelter(ann, "District {i} School") }
    (school, gym) = (add_shelter(ann, "School"), add_shelter(ann, "Gym"))
    tab = ann.open_tab("/places/{gym}")
    tab.click("Record a test")
    tab.type("To", "School")
    tab.press("tab")
    tab.click("Save the test")
    expect ann.send(Server.links.list(school)).size == 1
  })
}
