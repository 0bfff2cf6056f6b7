import test_tabs { css, role }
import server/scenarios
import ./helpers {
  add_headquarters, add_owner, answer, confirm, coordinator, correct_place, joined, place_page,
  remove_place,
}
import ./main { play }
import ./directory

with scenarios

test "a volunteer adds shelters, which are listed by name" with test_tabs {
  play(() => {
    tab = joined("ann").open_tab("/shelters")
    expect tab.is_visible("No shelters are listed yet.")
    for name in ["Town Hall", "Elm School"] {
      tab.click("Add a shelter")
      tab.type("Name", name)
      tab.click("Add")
    }

    expect tab.texts(css("tbody .place-cell a")) == ["Elm School", "Town Hall"]
  })
}

test "a place needs a name, and one that no other place has" with test_tabs {
  play(() => {
    ann = joined("ann")
    _ = ann.send(Server.places.add_shelter(Details { name: "Town Hall" }))
    tab = ann.open_tab("/shelters")
    tab.click("Add a shelter")
    tab.type("Name", " ")
    tab.click("Add")
    expect tab.is_visible("Enter a name of up to 80 characters.")
    tab.type("Name", "town hall ")
    tab.click("Add")
    expect tab.is_visible("“Town Hall” is already in the book.")
    expect ann.send(Server.directory.shelters()).size == 1
  })
}

test "a correction doesn't overwrite someone else's until the person says so" with test_tabs {
  play(() => {
    (ann, bo) = (joined("ann"), joined("bo"))
    id = helpers.add_shelter(ann, "Town Hall")
    tab = ann.open_tab("/places/{id}")
    tab.click("Edit")
    tab.type("Address", "1 High St")
    correct_place(bo, id, address: "2 High St")
    tab.click("Save")
    expect place_page(bo, id).profile.details.address == "2 High St"
    tab.click("Keep mine")
    tab.click("Save")
    expect tab.is_visible("Shelter at 1 High St")
  })
}

test "only a coordinator removes a place" with test_tabs {
  play(() => {
    ann = joined("ann")
    id = helpers.add_shelter(ann, "Town Hall")
    expect not ann.open_tab("/places/{id}").is_visible("Remove")
    expect remove_place(ann, id) fails e and e.kind is :forbidden

    tab = coordinator().open_tab("/places/{id}")
    tab.click("Remove")
    tab.click("Remove it")
    expect tab.is_visible("No shelters are listed yet.")
    expect place_page(ann, id) fails e and e.message == "That place isn't in the book."
  })
}

test "there's one headquarters, which only a coordinator sets up or edits, and nobody removes" {
  play(() => {
    (cora, ann) = (coordinator(), joined("ann"))
    expect add_headquarters(ann) fails e and e.kind is :forbidden
    add_headquarters(cora)
    expect add_headquarters(cora, "Annex") fails e and e.message.contains("already been set up")

    renaming = Edit.of(Details { name: "HQ" }, Details { name: "Annex" })
    expect not place_page(ann, headquarters_id).may_edit
    expect ann.send(Server.places.update(headquarters_id, renaming)) fails e
      and e.kind is :forbidden
    expect cora.send(Server.places.update(headquarters_id, renaming)).name == "Annex"
    expect remove_place(cora, headquarters_id) fails e and e.message.contains("not removed")
  })
}

test "a site is corrected by its owner's volunteer until it's confirmed, and then by a coordinator" {
  play(() => {
    (cora, ann, bo) = (coordinator(), joined("ann"), joined("bo"))
    mill = add_owner(ann, "Mill Co")
    roof = helpers.add_site(bo, mill, "Roof")
    saving = Server.places.update(roof, Edit.of(Details { name: "Roof" }, Details { name: "Roof" }))
    expect not place_page(bo, roof).may_edit and (bo.send(saving) fails e and e.kind is :forbidden)
    expect place_page(ann, roof).may_edit and ann.send(saving).name == "Roof"

    answer(ann, mill, :yes)
    confirm(cora, mill)
    expect not place_page(ann, roof).may_edit
    expect ann.send(saving) fails e
      and e.message == "Only a coordinator can change a confirmed site."
    expect cora.send(saving).name == "Roof"
  })
}

test "any volunteer can add a site from the list, and it starts with no answer" with test_tabs {
  play(() => {
    (cora, ann) = (coordinator(), joined("ann"))
    _ = (add_owner(cora, "Abbey"), add_owner(cora, "Mill Co"))
    tab = ann.open_tab("/sites")
    expect tab.is_visible("No sites are listed yet.")
    tab.click("Add a site")
    tab.type(role(:field, "Owner"), "Mill Co")
    tab.type("Name", "Silo")
    tab.click("Add")
    expect tab.texts(css("tbody td")) == ["Silo", "Mill Co", "Not asked", "0", "0"]
  })
}

test "a site isn't removed from a screen that hasn't seen its owner's yes" {
  play(() => {
    cora = coordinator()
    mill = add_owner(cora, "Mill Co")
    seen = Seen.of(place_page(cora, helpers.add_site(cora, mill, "Roof")).profile)
    answer(cora, mill, :yes)
    expect cora.send(Server.places.remove(seen)) fails e and e.code == "changed_elsewhere"
  })
}

test "a place isn't removed with a test that came while the coordinator was being asked"
    with test_tabs {
  play(() => {
    (cora, ann) = (coordinator(), joined("ann"))
    add_headquarters(cora)
    hall = helpers.add_shelter(ann, "Town Hall")
    tab = cora.open_tab("/places/{hall}")
    tab.click("Remove")
    helpers.record_test(ann, hall, headquarters_id)
    scenarios.wait(each(0s, 15s))
    tab.click("Remove it")
    expect ann.send(Server.links.list(none)).size == 1
    expect tab.has_text(css("body"), "has changed since")

    tab.click("Remove")
    tab.click("Remove it")
    expect tab.is_visible("No shelters are listed yet.")
  })
}

test "a doubled space doesn't make a second place or owner, and a name has to show" {
  play(() => {
    ann = joined("ann")
    _ = (helpers.add_shelter(ann, "Town Hall"), add_owner(ann, "Town Hall"))
    (name, refusal) = each(
      ("Town  Hall", "“Town Hall” is already in the book."),
      ("\u{200b}", "Enter a name of up to 80 characters."),
    )

    expect helpers.add_shelter(ann, name) fails e and e.message == refusal
    expect add_owner(ann, name) fails e and e.message == refusal
  })
}
