import test_tabs { css }
import server/scenarios { becomes_true }
import ./helpers {
  add_owner, add_site, answer, coordinator, correct_owner, id_of, joined, owner_page, remove_place,
}
import ./main { play }
import ./people

with scenarios

test "a volunteer is assigned to an owner whom they add, and a coordinator isn't" {
  play(() => {
    ann = joined("ann")
    _ = (add_owner(ann, "Mill Co"), add_owner(coordinator(), "Abbey"))
    listed = ann.send(Server.owners.list())
      .map(owner => owner.profile)
      .map(it => "{it.name}: {it.volunteer?.name else "-"}")
    expect listed == ["Abbey: -", "Mill Co: ann"]
    expect add_owner(ann, "ABBEY") fails e and e.message == "“Abbey” is already in the book."
  })
}

test "the right to read and correct an owner's details follows the assignment" {
  play(() => {
    (cora, ann, bo) = (coordinator(), joined("ann"), joined("bo"))
    mill = add_owner(ann, "Mill Co", phone: "555-0100")
    details = copy (owner_page(ann, mill).details else never)
    renaming = Server.owners.update(mill, Edit.of(details, Details { ..details, name: "Mill Ltd" }))
    expect details.phone == "555-0100" and owner_page(cora, mill).details == details
    expect owner_page(bo, mill).details is none
    expect bo.send(renaming) fails e and e.kind is :forbidden

    expect helpers.assign(bo, mill, id_of(bo)) fails e and e.kind is :forbidden
    helpers.assign(cora, mill, id_of(bo))
    expect owner_page(ann, mill).details is none
    expect ann.send(renaming) fails e and e.kind is :forbidden
    expect bo.send(renaming).name == "Mill Ltd"
    expect owner_page(ann, mill).profile.volunteer?.name == "bo"
  })
}

test "someone who has left loses their owners, and can't be given another" {
  play(() => {
    (cora, ann) = (coordinator(), joined("ann"))
    (mill, abbey, ann_id) = (add_owner(ann, "Mill Co"), add_owner(cora, "Abbey"), id_of(ann))
    cora.send(Server.people.set_disabled(ann_id, true))
    expect owner_page(cora, mill).profile.volunteer is none
    expect helpers.assign(cora, abbey, each(ann_id, "nobody")) fails e
      and e.message == "That person no longer has an account."
  })
}

test "canceling an invitation frees the owners that were assigned to that person" {
  play(() => {
    cora = coordinator()
    abbey = add_owner(cora, "Abbey")
    cora.send(Server.people.invite("cy", "cy@example.com", :volunteer))
    cy = copy (cora.send(Server.people.list()).first_where(it => it.is_invited) else never)
    helpers.assign(cora, abbey, cy.id)
    cora.send(Server.people.withdraw(cy.id))
    expect owner_page(cora, abbey).profile.volunteer is none
  })
}

test "a coordinator whose screen is behind doesn't undo a newer assignment" {
  play(() => {
    (cora, ann) = (coordinator(), joined("ann"))
    abbey = add_owner(cora, "Abbey")
    shown = owner_page(cora, abbey)
    helpers.assign(cora, abbey, id_of(ann))
    expect cora.send(Server.owners.assign(Seen.of(shown.profile), none)) fails e
      and e.code == "changed_elsewhere"
    expect cora.send(Server.owners.remove(Seen.of(shown.dossier else never))) fails e
      and e.code == "changed_elsewhere"
    expect owner_page(ann, abbey).details is not none
  })
}

test "an owner can be removed once they have no sites, and can't then be given one" {
  play(() => {
    cora = coordinator()
    mill = add_owner(cora, "Mill Co")
    roof = add_site(cora, mill, "Mill roof")
    answer(cora, mill, :no, note: "Never ring again.")
    removing = Server.owners.remove(Seen.of(owner_page(cora, mill).dossier else never))
    expect cora.send(removing) fails e and e.message == "Remove this owner's sites first."
    remove_place(cora, roof)
    cora.send(removing)
    expect add_site(cora, mill, "Silo") fails e and e.message == "That owner isn't in the book."
  })
}

// ## Through the page

test "a volunteer adds an owner and a site, and corrects the phone number" with test_tabs {
  play(() => {
    tab = joined("ann").open_tab("/owners")
    expect tab.is_visible("No owners are listed yet.")
    tab.click("Add an owner")
    tab.type("Name", "Mill Co")
    tab.type("Phone", "555-0100")
    tab.click("Add")
    tab.click("Add a site")
    tab.type("Name", "Mill roof")
    tab.click("Add")
    expect tab.texts(css("#sites li a, #sites li .badge")) == ["Mill roof", "Not asked"]
    expect tab.texts(css("#volunteer p")) == ["ann"] and not tab.is_visible("Change")

    tab.click("Edit")
    tab.type("Phone", "555-0199")
    tab.click("Save")
    expect tab.attribute("555-0199", "href") == "tel:555-0199"
  })
}

test "a coordinator assigns an owner, whose details then reach that volunteer" with test_tabs {
  play(() => {
    (cora, ann) = (coordinator(), joined("ann"))
    (mill, _) = (add_owner(cora, "Mill Co", phone: "555-0100"), add_owner(cora, "Abbey"))
    (office, tab) = (cora.open_tab("/owners/{mill}"), ann.open_tab("/owners/{mill}"))
    expect not tab.is_visible("555-0100") and not tab.is_visible("Edit")
    office.click("Change")
    office.type("Volunteer", "ann (ann@example.com)")
    office.click("Assign")
    expect becomes_true(15s, () => tab.is_visible("555-0100"))

    tab.click("Owners")
    tab.click("Only mine")
    expect tab.texts(css("tbody a")) == ["Mill Co"]
    office.click("Remove this owner")
    office.click("Remove them")
    expect office.texts(css("tbody a")) == ["Abbey"]
  })
}

test "an owner isn't removed with a phone number that came while the coordinator was being asked"
    with test_tabs {
  play(() => {
    (cora, ann) = (coordinator(), joined("ann"))
    mill = add_owner(ann, "Mill Co")
    tab = cora.open_tab("/owners/{mill}")
    tab.click("Remove this owner")
    correct_owner(ann, mill, phone: "555-0100")
    scenarios.wait(each(0s, 15s))
    tab.click("Remove them")
    expect owner_page(ann, mill).details?.phone == "555-0100"
    expect tab.has_text(css("body"), "has changed since")

    tab.click("Remove this owner")
    tab.click("Remove them")
    expect tab.is_visible("No owners are listed yet.")
  })
}
