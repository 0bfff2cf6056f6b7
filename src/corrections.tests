// What a volunteer can still correct once a test or a yes rests on a place or an owner.
import calls { Edit }
import test_tabs { BrowserTab, css }
import server/scenarios { TestClient, wait }
import ./helpers {
  add_shelter, add_site, answer, connected_count, correct_owner, correct_place, owner_page,
  place_page, record_test, remove_test, rename_self,
}
import ./main { play }
import ./mill { Mill }
import ./places { Details }
import ./rows { headquarters_id }
import ./owners
import ./valley

with scenarios

fn details_of(by: TestClient, id: Str) -> Details { place_page(by, id).profile.details }

test "only a coordinator can rename or move a shelter that has been tested" {
  play(() => {
    m = Mill()
    expect correct_place(m.bo, m.school, address: "90 Oak Rd", notes: "Side door.") fails e
      and e.kind is :forbidden
    expect correct_place(m.bo, m.school, name: "Oak Church") fails e and e.kind is :forbidden
    expect correct_place(m.bo, m.school, address: "") fails e and e.kind is :forbidden
    expect details_of(m.bo, m.school) == Details { name: "Elm School", address: "4 Elm St" }

    correct_place(m.bo, m.school, notes: "Side door.")
    correct_place(m.cora, m.school, address: "4 Elm Street")
    expect details_of(m.bo, m.school)
      == Details { name: "Elm School", address: "4 Elm Street", notes: "Side door." }
    expect connected_count(m.bo) == 1
  })
}

test "a failed test holds a shelter's name and address too, for as long as it's on record" {
  play(() => {
    m = Mill()
    gym = add_shelter(m.bo, "Gym")
    correct_place(m.bo, gym, name: "Town Gym")
    opened = details_of(m.bo, gym)
    record_test(m.ann, gym, headquarters_id, worked: false)
    renaming = Edit.of(opened, Details { ..opened, name: "Old Gym" })
    expect m.bo.send(Server.places.update(gym, renaming)) fails e and e.kind is :forbidden

    correct_place(m.bo, gym, address: "2 Park Rd")
    expect correct_place(m.bo, gym, address: "3 Park Rd") fails e and e.kind is :forbidden
    remove_test(m.ann, gym, headquarters_id)
    correct_place(m.bo, gym, address: "3 Park Rd")
    expect details_of(m.bo, gym) == Details { name: "Town Gym", address: "3 Park Rd" }
  })
}

test "a yes holds its site's address and its owner's name, until it's withdrawn" {
  play(() => {
    m = Mill()
    correct_place(m.ann, m.shed, address: "2 Mill St")
    m.answer(:yes, [m.shed])
    expect correct_place(m.ann, m.shed, address: "3 Mill St") fails e and e.kind is :forbidden
    correct_place(m.ann, m.shed, notes: "Tin roof.")
    expect details_of(m.ann, m.shed)
      == Details { name: "Mill Shed", address: "2 Mill St", notes: "Tin roof." }

    expect correct_owner(m.ann, m.owner, name: "Acme Ltd", phone: "555-0199") fails e
      and e.kind is :forbidden
    expect owner_page(m.ann, m.owner).details == owners.Details { name: "Mill Co" }
    correct_owner(m.ann, m.owner, phone: "555-0100")
    m.answer(:no, [m.roof, m.shed])
    correct_owner(m.ann, m.owner, name: "Acme Ltd")
    expect owner_page(m.ann, m.owner).details
      == owners.Details { name: "Acme Ltd", phone: "555-0100" }
  })
}

test "only a coordinator can rename the owner of a confirmed host" {
  play(() => {
    m = Mill()
    expect correct_owner(m.ann, m.owner, name: "Acme Ltd") fails e and e.kind is :forbidden
    correct_owner(m.cora, m.owner, name: "Mill Ltd")
    expect owner_page(m.bo, m.owner).profile.name == "Mill Ltd" and connected_count(m.bo) == 1
  })
}

// ## Through the page

fn caution(tab: BrowserTab) -> List<Text> { tab.texts(css("dialog .alert")) }

fn locked_fields(tab: BrowserTab) -> List<Text> { tab.texts(css("dialog label:has([readonly])")) }

const place_is_held = "This place has a test or a yes, so"

test "a volunteer's form shows what's locked, and still saves the notes" with test_tabs {
  play(() => {
    m = Mill()
    m.answer(:yes, [m.shed])
    tab = m.ann.open_tab("/places/{each(m.school, m.shed)}")
    tab.click("Edit")
    expect caution(tab)
      == ["{place_is_held} you can't change its name or address. Ask a coordinator."]
    expect locked_fields(tab) == ["Name", "Address"]
    tab.type("Notes for every volunteer", "Side door.")
    tab.click("Save")
    expect tab.texts(css("aside .notes")) == ["Side door."]
  })
}

test "a coordinator's form says that the tests will stay, if there are any" with test_tabs {
  play(() => {
    m = Mill()
    tab = m.cora.open_tab("/places/{m.shed}")
    tab.click("Edit")
    expect caution(tab).is_empty()
    tab.click("Cancel")

    tab.visit("/places/{m.school}")
    tab.click("Edit")
    expect caution(tab) == [
      "This place's tests and answers will stay. If it's a different building, add it as a new place.",
    ]
    expect locked_fields(tab).is_empty()
    tab.type("Address", "4 Elm Street")
    tab.click("Save")
    expect tab.is_visible("Shelter at 4 Elm Street") and connected_count(m.bo) == 1
  })
}

test "a new name is refused if a test came while the form was open, and the rest can still be saved"
    with test_tabs {
  play(() => {
    m = Mill()
    gym = add_shelter(m.bo, "Town Gym")
    tab = m.bo.open_tab("/places/{gym}")
    tab.click("Edit")
    expect caution(tab).is_empty() and locked_fields(tab).is_empty()
    tab.type("Name", "Old Gym")
    tab.type("Address", "2 Park Rd")
    record_test(m.ann, gym, headquarters_id, worked: false)
    wait(each(0s, 15s))
    tab.click("Save")
    expect tab.is_visible("{place_is_held} only a coordinator can change its name from “Town Gym”.")
    expect details_of(m.bo, gym) == Details { name: "Town Gym" }

    wait(15s)
    expect caution(tab) == [
      "{place_is_held} you can't change its name, or its address once that's saved. Ask a coordinator.",
    ]
    if each(true, false) {
      tab.type("Name", "Town Gym")
    } else {
      tab.click("Cancel")
      tab.click("Edit")
      tab.type("Address", "2 Park Rd")
    }

    expect locked_fields(tab) == ["Name"]
    tab.click("Save")
    expect details_of(m.bo, gym) == Details { name: "Town Gym", address: "2 Park Rd" }

    tab.click("Edit")
    expect locked_fields(tab) == ["Name", "Address"]
    remove_test(m.ann, gym, headquarters_id)
    wait(15s)
    expect caution(tab).is_empty() and locked_fields(tab).is_empty()
  })
}

test "an owner's form locks the name for their volunteer, and warns a coordinator, while a yes stands"
    with test_tabs {
  play(() => {
    m = Mill()
    (tab, office) = (m.ann.open_tab("/owners/{m.owner}"), m.cora.open_tab("/owners/{m.owner}"))
    tab.click("Edit")
    expect caution(tab)
      == ["This owner has said yes, so you can't change their name. Ask a coordinator."]
    expect locked_fields(tab) == ["Name"]
    tab.type("Phone", "555-0100")
    tab.click("Save")
    expect tab.is_visible("555-0100")

    wait(15s)
    office.click("Edit")
    expect caution(office) == [
      "This owner's answers and their sites' tests will stay. If it's a different owner, add them as a new one.",
    ]
    expect locked_fields(office).is_empty()

    m.answer(:no, [m.roof])
    wait(15s)
    tab.click("Edit")
    expect caution(tab).is_empty() and caution(office).is_empty()
    tab.type("Name", "Acme Ltd")
    tab.click("Save")
    expect tab.texts(css("h1")) == ["Acme Ltd"]
  })
}

test "the log keeps a site's old name, and the rest of the book follows a new one" with test_tabs {
  play(() => {
    v = valley.build()
    dairy = v.id("Dairy")
    _ = add_site(v.ann, dairy, "Shed")
    answer(v.ann, dairy, :yes)
    tab = v.cora.open_tab("/owners/{dairy}")
    tab.click("Confirm Dairy")
    expect tab.is_visible("Shelters will then count as connected through Barn, Shed, and Tank.")
    tab.click("Confirm it")

    correct_place(v.cora, v.id("Tank"), name: "Cistern")
    rename_self(v.ann, "Ann W1AW")
    tab.reload()
    expect tab.texts(css("#sites li a")) == ["Barn", "Cistern", "Shed"]
    expect tab.texts(css(".log .what"))
      == ["Agreement confirmed for Barn, Shed, and Tank", "Said yes to Barn, Shed, and Tank"]
    expect tab.texts(css(".log small"))[1].starts_with("Ann W1AW, ")

    tab.click("Links")
    expect tab.texts(css("tbody td:nth-child(5)")) == List.filled(12, Text("Ann W1AW"))
    pairs = tab.texts(css("tbody a")).chunks(2).map(pair => pair.sorted().join(" and "))
    expect pairs.filter(pair => pair.contains("Clinic")) == ["Cistern and Clinic"]
  })
}
