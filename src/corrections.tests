// What a volunteer can still correct once a test or a yes rests on a place or an owner.
import calls { Edit }
import server/scenarios { TestClient }
import ./helpers { add_shelter, owner_page, place_page, record_test, remove_test }
import ./main { play }
import ./mill { Mill, correct_owner, correct_place }
import ./places { Details }
import ./rows { headquarters_id }
import ./owners

with scenarios

fn details_of(by: TestClient, id: Str) -> Details { place_page(by, id).profile.details }

test "only a coordinator can rename or move a shelter that has been tested" {
  play(() => {
    m = Mill()
    expect correct_place(m.bo, m.school, address: "90 Oak Rd", notes: "Side door.") fails e
      and e.kind is :forbidden
    expect correct_place(m.bo, m.school, name: "Oak Church") fails e and e.kind is :forbidden
    expect correct_place(m.bo, m.school, address: "") fails e and e.kind is :forbidden
    expect details_of(m.bo, m.school) == Details { name: "Elm School", address: "4 Elm St" }

    correct_place(m.bo, m.school, notes: "Side door.")
    correct_place(m.cora, m.school, address: "4 Elm Street")
    expect details_of(m.bo, m.school)
      == Details { name: "Elm School", address: "4 Elm Street", notes: "Side door." }
    expect m.connected_count() == 1
  })
}

test "a failed test holds a shelter's name and address too, for as long as it's on record" {
  play(() => {
    m = Mill()
    gym = add_shelter(m.bo, "Gym")
    correct_place(m.bo, gym, name: "Town Gym")
    opened = details_of(m.bo, gym)
    record_test(m.ann, gym, headquarters_id, worked: false)
    renaming = Edit.of(opened, Details { ..opened, name: "Old Gym" })
    expect m.bo.send(Server.places.update(gym, renaming)) fails e and e.kind is :forbidden

    correct_place(m.bo, gym, address: "2 Park Rd")
    expect correct_place(m.bo, gym, address: "3 Park Rd") fails e and e.kind is :forbidden
    remove_test(m.ann, gym, headquarters_id)
    correct_place(m.bo, gym, address: "3 Park Rd")
    expect details_of(m.bo, gym) == Details { name: "Town Gym", address: "3 Park Rd" }
  })
}

test "a yes holds its site's address and its owner's name, until it's withdrawn" {
  play(() => {
    m = Mill()
    correct_place(m.ann, m.shed, address: "2 Mill St")
    m.answer(:yes, [m.shed])
    expect correct_place(m.ann, m.shed, address: "3 Mill St") fails e and e.kind is :forbidden
    correct_place(m.ann, m.shed, notes: "Tin roof.")
    expect details_of(m.ann, m.shed)
      == Details { name: "Mill Shed", address: "2 Mill St", notes: "Tin roof." }

    expect correct_owner(m.ann, m.owner, name: "Acme Ltd", phone: "555-0199") fails e
      and e.kind is :forbidden
    expect owner_page(m.ann, m.owner).details == owners.Details { name: "Mill Co" }
    correct_owner(m.ann, m.owner, phone: "555-0100")
    m.answer(:no, [m.roof, m.shed])
    correct_owner(m.ann, m.owner, name: "Acme Ltd")
    expect owner_page(m.ann, m.owner).details
      == owners.Details { name: "Acme Ltd", phone: "555-0100" }
  })
}

test "only a coordinator can rename the owner of a confirmed host" {
  play(() => {
    m = Mill()
    expect correct_owner(m.ann, m.owner, name: "Acme Ltd") fails e and e.kind is :forbidden
    correct_owner(m.cora, m.owner, name: "Mill Ltd")
    expect owner_page(m.bo, m.owner).profile.name == "Mill Ltd" and m.connected_count() == 1
  })
}
